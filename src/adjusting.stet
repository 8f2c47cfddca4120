// Combines the settings that a manager holds with the suggestion.
import ../share/figures { Setting, Settings, find_setting }
import ./suggestion { is_plan, load, suggest }

// `holds` has the id of the setting that each rule is held at, if any. With `refits`, the
// other rules share out the capacity that those leave. Otherwise they stay as first suggested.
pub fn adjust(rules: [Settings], holds: [Int?], capacity: Int, refits: Bool) -> List<Setting> {
  proved require holds.size == rules.size
  claim is_plan(rules, result)

  // A hold is never overruled, even if it doesn't fit.
  claim keeps_held_settings(rules, holds, result)

  // A refitted plan fits if any that keeps the holds would.
  claim every other: List<Setting> {
    if refits and is_plan(rules, other) and keeps_held_settings(rules, holds, other) {
      load(result) <= max(capacity, load(other))
    }
  }

  // It doesn't get there by leaving the other rules lighter than they need be.
  claim every rule in 0..rules.size {
    if refits and not is_held(rules[rule], holds[rule]) {
      every other in rules[rule] {
        extra = other.referrals - result[rule].referrals
        if other.frauds > result[rule].frauds { extra > 0 and load(result) + extra > capacity }
      }
    }
  }

  // Without refitting, a hold moves no other rule.
  claim every rule in 0..rules.size {
    if not refits and not is_held(rules[rule], holds[rule]) {
      result[rule] == suggest(rules, capacity).settings[rule]
    }
  }

  narrowed = List.filled_by(rules.size, rule => narrow(rules[rule], holds[rule]))
  if refits { return suggest(narrowed, capacity).settings }
  suggested = suggest(rules, capacity).settings
  List.filled_by(rules.size, rule => find_setting(rules[rule], holds[rule]) else suggested[rule])
}

fn narrow(settings: Settings, hold: Int?) -> Settings {
  if find_setting(settings, hold) is some(held) { [held] } else { settings }
}

// ## What the claims mean

// A rule isn't held at a setting that has since been removed.
pub spec fn is_held(settings: [Setting], hold: Int?) -> Bool {
  any setting in settings { hold == setting.id }
}

pub spec fn keeps_held_settings(rules: [Settings], holds: [Int?], settings: [Setting]) -> Bool {
  holds.size == rules.size and settings.size == rules.size and every rule in 0..rules.size {
    if is_held(rules[rule], holds[rule]) { holds[rule] == settings[rule].id }
  }
}
