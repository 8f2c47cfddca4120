// A setting's measured figures, which are the averages of what it really sent and caught.
import ./figures { Frauds, FraudsCaught, Outcome, Referrals, Setting, Totals }

pub const fewest_days = 7
pub const most_days = 28

pub data Measured { setting_id: Int, referrals: Referrals, frauds: FraudsCaught, day_count: Int }
  where frauds.units <= referrals * 100

pub fn average(setting_id: Int, outcomes: [Outcome]) -> Measured? {
  spec days = outcomes.size
  claim (result is none) == (days < 7)
  claim if result is some(mean) { mean.setting_id == setting_id and mean.day_count == days }

  // Referrals round up, so the workload is never understated.
  claim if result is some(mean) {
    (mean.referrals - 1) * days < outcomes.sum(it => it.referrals) <= mean.referrals * days
  }

  // Frauds go to the nearest hundredth, and a half goes up.
  claim if result is some(mean) {
    halves = 2 * mean.frauds.units
    (halves - 1) * days <= 200 * outcomes.sum(it => it.frauds) < (halves + 1) * days
  }

  count = outcomes.size
  if count < fewest_days { return none }
  Measured {
    setting_id,
    referrals: outcomes.sum(it => Int(it.referrals)).ceil_div(count),
    frauds: Frauds.units((200 * outcomes.sum(it => Int(it.frauds)) + count) / (2 * count)),
    day_count: count,
  }
}

pub fn measured_for(setting: Setting, all: [Measured]) -> Measured? {
  all.first_where(it => it.setting_id == setting.id)
}

// The setting with these figures in place of its engineer's.
pub fn Measured.applied_to(self, setting: Setting) -> Setting {
  Setting { ..setting, referrals: @referrals, frauds: @frauds }
}

// Adds up a plan's settings by their measured figures, unless none has any. One that has none
// counts by its engineer's.
pub fn measured_totals(settings: [(Setting, Measured?)]) -> Totals? {
  if settings.all(it => it.1 is none) { return none }
  Totals(settings.map(((setting, mean)) => mean?.applied_to(setting) else setting))
}

pub fn Measured.is_off_estimate(self, setting: Setting) -> Bool {
  claim result == not (80 * setting.referrals <= 100 * @referrals <= 120 * setting.referrals)

  5 * (Int(@referrals) - setting.referrals).abs() > setting.referrals
}
