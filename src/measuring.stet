// Finds the results that each setting's measured figures come from. Nothing is saved, so they can't
// fall behind a correction.
import server/backend { User }
import ../share/figures { Setting }
import ../share/measure { Measured, average, most_days }
import ./access
import ./state { State }

export query of_rule(user: User, db: State, id: Text) -> List<Measured> {
  row = access.rule(db, id)
  of_settings(db, user, id, access.open(user, row).details.settings)
}

// Leaves out the settings that have too few results.
pub fn of_settings(db: State, user: User, rule_id: Str, settings: [Setting]) -> List<Measured> {
  settings.filter_map(setting => of_setting(db, user, rule_id, setting.id))
}

pub fn of_setting(db: State, user: User, rule_id: Str, setting_id: Int) -> Measured? {
  counted = db.results.all_with_key(it => it.by_setting, (rule_id, setting_id))
  latest = counted.reversed().limit(most_days).values()
  average(setting_id, latest.map(row => copy access.open(user, row).outcome))
}
