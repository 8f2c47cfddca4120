import ./figures { setting }

// Averages this many days, all of whose referrals and frauds came on the first.
fn mean_of(days: Int, referrals: Referrals, frauds: Referrals) -> Text {
  quiet = List.filled(days - 1, Outcome { referrals: 0, frauds: 0 })
  mean = average(1, [Outcome { referrals, frauds }] + quiet) else return "none"
  "{mean.referrals}/{mean.frauds}"
}

expect mean_of(6, 60, 6) == "none"
expect mean_of(7, 0, 0) == "0/0.00"
expect mean_of(7, 70, 7) == "10/1.00"
expect mean_of(7, 71, 1) == "11/0.14"
expect mean_of(7, 76, 2) == "11/0.29"
expect mean_of(8, 1, 1) == "1/0.13"

test "a setting is off estimate when it's more than 20% out, either way" {
  (estimate, referrals, is_off) = each(
    (30, 36, false),
    (30, 37, true),
    (30, 24, false),
    (30, 23, true),
    (0, 0, false),
    (0, 1, true),
  )
  mean = Measured { setting_id: 1, referrals, frauds: 0, day_count: 7 }
  expect mean.is_off_estimate(setting(1, "Far", estimate, 0)) == is_off
}
