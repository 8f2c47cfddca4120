// Combines the settings that a manager has chosen by hand with the suggestion.
import ../share/figures { Setting, Settings, find_setting }
import ./suggestion { is_plan, load, suggest }

// `choices` has the id of the setting that was chosen for each rule, if any. With `refits`, the
// other rules share out the capacity that those leave. Otherwise they stay as first suggested.
pub fn adjust(rules: [Settings], choices: [Int?], capacity: Int, refits: Bool) -> List<Setting> {
  proved require choices.size == rules.size
  claim is_plan(rules, result)

  // A choice is never overruled, even if it doesn't fit.
  claim keeps_choices(rules, choices, result)

  // A refitted plan fits if any that keeps the choices would.
  claim every other: List<Setting> {
    if refits and is_plan(rules, other) and keeps_choices(rules, choices, other) {
      load(result) <= max(capacity, load(other))
    }
  }

  // It doesn't get there by leaving the other rules lighter than they need be.
  claim every rule in 0..rules.size {
    if refits and not is_held(rules[rule], choices[rule]) {
      every other in rules[rule] {
        extra = other.referrals - result[rule].referrals
        if other.frauds > result[rule].frauds { extra > 0 and load(result) + extra > capacity }
      }
    }
  }

  // Without refitting, a choice moves no other rule.
  claim every rule in 0..rules.size {
    if not refits and not is_held(rules[rule], choices[rule]) {
      result[rule] == suggest(rules, capacity).settings[rule]
    }
  }

  narrowed = List.filled_by(rules.size, rule => narrow(rules[rule], choices[rule]))
  if refits { return suggest(narrowed, capacity).settings }
  suggested = suggest(rules, capacity).settings
  List.filled_by(rules.size, rule => find_setting(rules[rule], choices[rule]) else suggested[rule])
}

fn narrow(settings: Settings, choice: Int?) -> Settings {
  if find_setting(settings, choice) is some(chosen) { [chosen] } else { settings }
}

// ## What the claims mean

// A choice of a setting that has since been removed doesn't hold its rule.
pub spec fn is_held(settings: [Setting], choice: Int?) -> Bool {
  any setting in settings { choice == setting.id }
}

pub spec fn keeps_choices(rules: [Settings], choices: [Int?], settings: [Setting]) -> Bool {
  choices.size == rules.size and settings.size == rules.size and every rule in 0..rules.size {
    if is_held(rules[rule], choices[rule]) { choices[rule] == settings[rule].id }
  }
}
