fn night(time_zone: TimeZone, day: Str) -> Text {
  "{night_after(time_zone, Date.read(day) else panic("that's a date"))}"
}

test "Friday's shift runs that night, and the next one is Monday's" {
  expect night("UTC", "2027-03-05") == "2027-03-06T02:00:00.000Z"
  expect night("UTC", each("2027-03-06", "2027-03-07", "2027-03-08")) == "2027-03-09T02:00:00.000Z"
}

test "the night is by the game's own clocks" {
  expect night("Asia/Tokyo", "2027-03-01") == "2027-03-01T17:00:00.000Z"
  expect night("Europe/London", "2027-03-26") == "2027-03-27T02:00:00.000Z"
  expect night("Europe/London", "2027-03-27") == "2027-03-30T01:00:00.000Z"
}
