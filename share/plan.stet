// A plan is a list of lines. Each has its own copy of its names and figures, so that no later
// change to a rule can reach it.
import ./figures { Setting, Totals }

pub data Line { key rule_id: Text, rule_name: Text, engineer: Text, setting: Setting }

pub fn settings_of(lines: [Line]) -> List<Setting> { lines.map(line => line.setting) }

pub fn totals_of(lines: [Line]) -> Totals { Totals(settings_of(lines)) }

pub fn setting_for(lines: [Line], rule_id: Str) -> Setting? {
  lines.first_where(line => line.rule_id == rule_id)?.setting
}

// How a rule's line differs from the one in an earlier plan.
pub type Change = unchanged | added | moved(was: Setting) | new_figures(was: Setting)

pub fn change_in(line: Line, earlier: [Line]) -> Change {
  was = setting_for(earlier, line.rule_id) else return :added

  // A name often gives the threshold, so a new one may be a real change.
  if was.id != line.setting.id or was.name != line.setting.name { return :moved(was) }
  if was.has_same_figures(line.setting) { :unchanged } else { :new_figures(was) }
}

// The later plan's lines for the rules that the earlier one doesn't have.
pub fn added(earlier: [Line], later: [Line]) -> List<Line> {
  later.filter(line => setting_for(earlier, line.rule_id) is none)
}

// The earlier plan's lines for the rules that the later one doesn't have.
pub fn dropped(earlier: [Line], later: [Line]) -> List<Line> {
  earlier.filter(line => setting_for(later, line.rule_id) is none)
}
