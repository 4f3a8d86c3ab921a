{"workshops": [
  {"name": "mill", "parts": [
    {"name": "tube", "minutes_per_bin": 5, "travel_minutes": 15, "changeover_minutes": 30, "cards": 30, "batch": 20},
    {"name": "rim", "minutes_per_bin": 4, "travel_minutes": 15, "changeover_minutes": 30, "cards": 30, "batch": 20}]},
  {"name": "machining", "parts": [
    {"name": "hub", "minutes_per_bin": 5, "travel_minutes": 10, "changeover_minutes": 20, "cards": 16, "batch": 12},
    {"name": "crank", "minutes_per_bin": 5, "travel_minutes": 10, "changeover_minutes": 20, "cards": 16, "batch": 12}]},
  {"name": "welding", "parts": [
    {"name": "city-frame", "minutes_per_bin": 10, "changeover_minutes": 15, "needs": {"tube": 1}, "cards": 10, "batch": 8, "stock_price": 2},
    {"name": "trail-frame", "minutes_per_bin": 12, "changeover_minutes": 15, "needs": {"tube": 1}, "cards": 10, "batch": 8, "stock_price": 2}]},
  {"name": "paint", "parts": [
    {"name": "black-frame", "minutes_per_bin": 9, "changeover_minutes": 5, "needs": {"trail-frame": 1}, "cards": 5, "batch": 4, "stock_price": 3},
    {"name": "red-frame", "minutes_per_bin": 9, "changeover_minutes": 30, "changeover_from": {"white-frame": 5}, "needs": {"city-frame": 1}, "cards": 5, "batch": 4, "stock_price": 3},
    {"name": "white-frame", "minutes_per_bin": 9, "changeover_minutes": 40, "needs": {"city-frame": 1}, "cards": 5, "batch": 4, "stock_price": 3}]},
  {"name": "wheels", "parts": [
    {"name": "city-wheels", "minutes_per_bin": 10, "changeover_minutes": 10, "needs": {"rim": 1, "hub": 1}, "cards": 8, "batch": 4, "stock_price": 3},
    {"name": "trail-wheels", "minutes_per_bin": 11, "changeover_minutes": 10, "needs": {"rim": 1, "hub": 1}, "cards": 8, "batch": 4, "stock_price": 3}]},
  {"name": "assembly", "parts": [
    {"name": "white-bike", "minutes_per_bin": 10, "changeover_minutes": 4, "needs": {"white-frame": 1, "city-wheels": 1, "crank": 1}, "cards": 4, "batch": 2, "stock_price": 8,
     "sales": [10, 10, 10, 10, 11, 11, 11, 11, 11, 11, 10, 10, 10, 10, 10, 11]},
    {"name": "red-bike", "minutes_per_bin": 10, "changeover_minutes": 4, "needs": {"red-frame": 1, "city-wheels": 1, "crank": 1}, "cards": 4, "batch": 2, "stock_price": 8,
     "sales": [10, 10, 10, 10, 11, 11, 11, 11, 11, 11, 10, 10, 10, 10, 10, 10]},
    {"name": "black-bike", "minutes_per_bin": 10, "changeover_minutes": 4, "needs": {"black-frame": 1, "trail-wheels": 1, "crank": 1}, "cards": 4, "batch": 2, "stock_price": 8,
     "sales": [10, 10, 10, 10, 11, 11, 11, 11, 11, 11, 10, 10, 10, 10, 10, 12]}]}
]}
