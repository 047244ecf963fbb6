fn utc(text: Str) -> Moment { time.parse(text) else panic("that's a timestamp") }

test "days are counted on the team's calendar, across a change of the clocks" {
  new_york = Calendar("America/New_York")
  friday_evening = new_york.time(utc("2027-03-13T02:00:00Z"))
  expect "{friday_evening.date()}" == "2027-03-12"
  expect new_york.moment(friday_evening.days_later(3)) == utc("2027-03-15T04:00:00Z")
}

// Santiago and Havana change their clocks at midnight, and Lord Howe by half an hour.
test "a year's times keep their order, and convert back" {
  calendar = Calendar(
    each("America/Santiago", "America/Havana", "Australia/Lord_Howe", "Pacific/Kiritimati")
  )
  for half_hours in 0..365 * 48 {
    moment = utc("2027-01-01T00:00:00Z") + 30m * half_hours
    expect calendar.moment(calendar.time(moment)) == moment
    expect calendar.time(moment - 1ms) < calendar.time(moment)
  }
}
