test "--before goes by each entry's time, even if the clock was put back" {
  times = [
    "2020-01-01T00:00:00Z", "2019-12-31T23:59:59.999999Z", "9999-01-01T00:00:00Z",
    "1969-01-01T00:00:00Z",
  ]
  rows = times.map(text => listing.Row { archived_at: time.parse(text) else panic("it's a time") })
  expect choose(rows, :before(time.Date { year: 2020, month: 1, day: 1 })) == [2, 4]
}
