fn on(text: Str) -> ProjectDate { parse_date(text) else panic("it's no date in range") }

test "day 1 is the start, or else the Monday after it" {
  starts = ["2027-01-08", "2027-01-09", "2027-01-10", "2027-01-11"]
  expect starts.map(start => date_text(date_of(on(start), 1)))
    == ["8 Jan 2027", "11 Jan 2027", "11 Jan 2027", "11 Jan 2027"]
}

test "working days are those of a calendar that's gone through a day at a time" {
  // These are each day of a week, and the two ends of the range.
  start = on(
    each(
      "2000-01-01",
      "2028-02-27",
      "2028-02-28",
      "2028-02-29",
      "2028-03-01",
      "2099-12-31",
      "2099-12-25",
    )
  )
  var date = start.monday(), day = 1
  while day <= 600 {
    if date >= start and date.weekday() <= 5 {
      expect date_of(start, day) == date
      day += 1
    }

    date = date.plus_days(1) else panic("it's long before the year 9999")
  }
}

test "a date on a weekend has the Monday's day, and one before day 1 has none of the project's" {
  start = on(each("2027-01-09", "2027-01-10", "2027-01-11"))
  dates = [1, 8, 9, 10, 11, 15, 16, 17, 18].map(day => on("2027-01-{day.zero_pad(2)}"))
  expect dates.map(date => day_of(start, date)) == [-5, 0, 1, 1, 1, 5, 6, 6, 6]
}

expect date_text(date_of(on("2000-01-01"), day_of(on("2000-01-01"), on("2099-12-31"))))
  == "31 Dec 2099"

expect date_text(date_of(on("2027-01-11"), 79_920)) == "12 May 2333"
expect date_text(date_of(on("2027-08-31"), 2)) == "1 Sep 2027"
