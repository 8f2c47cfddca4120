// A plan is a list of lines. Each has its own copy of its names and figures, so that no later
// change to a rule can reach it.
import ./figures { Setting }

pub data Line { key rule_id: Text, rule_name: Text, engineer: Text, setting: Setting }

pub fn settings_of(lines: [Line]) -> List<Setting> { lines.map(line => line.setting) }
