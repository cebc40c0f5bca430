test "a watch is over from 15 minutes before its end" {
  watch = Watch { start: 2_451_544, end: 2_451_545 }  // This ends at noon on 1 January 2000.
  noon = Moment.from_seconds(946_728_000)
  expect watch.is_over(noon - 15m) and not watch.is_over(noon - 15m - 1s)
  expect not Watch { start: 2_400_000, end: 2_500_000 }.is_over(noon)
  expect Watch { start: 2_400_000, end: 2_400_001 }.is_over(noon)
}
