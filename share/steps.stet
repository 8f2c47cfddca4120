// What it costs and catches to move a rule from one of its settings to another.
import ./figures { Frauds, Setting }

pub data Step { from: Setting, to: Setting }

pub fn Step.extra_referrals(self) -> Int { Int(@to.referrals) - @from.referrals }

pub fn Step.extra_frauds(self) -> Frauds { Frauds.units(@to.frauds.units - @from.frauds.units) }

// The extra frauds for every 100 extra referrals, or none if there are no extra referrals.
pub fn Step.frauds_per_100(self) -> F64? {
  if @extra_referrals() <= 0 { return none }
  F64(@extra_frauds().units) / F64(@extra_referrals())
}

// The step up to a setting from whichever before it catches most, or the earlier of two such. The
// lightest setting has none.
pub fn step_up_to(settings: [Setting], position: Int) -> Step? {
  claim (result is none) == not (0 < position < settings.size)
  claim if result is some(step) {
    step.to == settings[position] and any best in 0..position {
      step.from == settings[best]
        and (every other in settings[..position] { other.frauds <= step.from.frauds })
        and every other in settings[..best] { other.frauds < step.from.frauds }
    }
  }

  // It's a gain just if no setting before it catches as much.
  claim if result is some(step) {
    (step.extra_frauds().units > 0)
      == every other in settings[..position] { other.frauds < step.to.frauds }
  }

  to = try settings.get(position)
  Step { from: try settings[..position].max_by(setting => setting.frauds.units), to }
}
