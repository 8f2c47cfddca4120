pub fn setting(id: Int, name: SettingName, referrals: Referrals, frauds: FraudsCaught) -> Setting {
  Setting { id, name, referrals, frauds }
}

test "a rule's settings have names and ids of their own" {
  low = setting(1, "Low", 10, 1)
  expect Settings.of([low, setting(2, "High", 20, 2)]) is not none
  expect Settings.of([low, setting(2, each("Low", "LOW", " low "), 20, 2)]) is none
  expect Settings.of([low, setting(1, "High", 20, 2)]) is none
}

test "a rule has one to eight settings" {
  count = each(0, 1, 8, 9)
  settings = List.filled_by(count, i => setting(i, "Level {i}", 10, 1))
  expect (Settings.of(settings) is not none) == (count is 1 | 8)
}
