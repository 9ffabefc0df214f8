import ./samples

expect samples.terms().day_of(samples.date(-1)) is none
expect samples.terms().day_of(samples.date(40)) == 40
expect "{samples.terms().date_of(40)}" == "2024-02-10"

test "a day ends at midnight in the ad account's time zone" {
  (offset, hours) = each((0, 24), (-480, 32), (600, 14))
  zoned = Terms { ..samples.terms(), utc_offset_minutes: offset }
  midnight = samples.date(0).start_of_day() + 1h * hours
  expect zoned.has_ended(samples.date(0), midnight)
  expect not zoned.has_ended(samples.date(0), midnight - 1s)
}
