fn night(time_zone: TimeZone, day: Str) -> Text {
  "{night_after(time_zone, Date.read(day) else panic("that's a date"))}"
}

test "Friday's shift runs that night, and the next one is Monday's" {
  expect night("UTC", "2027-03-05") == "2027-03-06T02:00:00.000Z"
  expect night("UTC", each("2027-03-06", "2027-03-07", "2027-03-08")) == "2027-03-09T02:00:00.000Z"
}

test "the night is by the game's own clocks" {
  expect night("Asia/Tokyo", "2027-03-01") == "2027-03-01T17:00:00.000Z"
  expect night("Europe/London", "2027-03-26") == "2027-03-27T02:00:00.000Z"
  expect night("Europe/London", "2027-03-27") == "2027-03-30T01:00:00.000Z"
}

fn next_after(ran_at: Str) -> Text {
  "{next_night("UTC", time.parse(ran_at) else panic("that's a time"))}"
}

test "a shift that runs from noon on leaves the next working day to plan in" {
  expect next_after("2027-03-05T11:59:59Z") == "2027-03-06T02:00:00.000Z"
  expect next_after("2027-03-05T12:00:00Z") == "2027-03-09T02:00:00.000Z"
}
