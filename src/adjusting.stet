// Combines the settings that a manager has chosen by hand with the suggestion.
import ../share/figures { Setting, Settings }
import ./suggestion { is_plan, suggest }

// `choices` has the id of the setting that was chosen for each rule, if any. With `refits`, the
// other rules share out the capacity that those leave. Otherwise they stay as first suggested.
pub fn adjust(rules: [Settings], choices: [Int?], capacity: Int, refits: Bool) -> List<Setting> {
  proved require choices.size == rules.size
  claim is_plan(rules, result)

  // A choice is never overruled, even if it doesn't fit.
  claim every rule in 0..rules.size {
    every setting in rules[rule] {
      if choices[rule] == setting.id { result[rule].id == setting.id }
    }
  }

  narrowed = List.filled_by(rules.size, rule => narrow(rules[rule], choices[rule]))
  if refits { return suggest(narrowed, capacity).settings }
  suggested = suggest(rules, capacity).settings
  List.filled_by(rules.size, rule => find(rules[rule], choices[rule]) else suggested[rule])
}

pub fn find(settings: [Setting], id: Int?) -> Setting? {
  settings.first_where(setting => setting.id == id)
}

fn narrow(settings: Settings, choice: Int?) -> Settings {
  if find(settings, choice) is some(chosen) { [chosen] } else { settings }
}
