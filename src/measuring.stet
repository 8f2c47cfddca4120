// Finds the results that each setting's measured figures come from. Nothing is saved, so they can't
// fall behind a correction.
import time { Date }
import server/backend { User }
import ../share/figures { Outcome, Setting, Totals }
import ../share/measure { Measured, average, measured_for, measured_totals, most_days }
import ../share/plan { Line }
import ./access
import ./state { State }

export query of_rule(user: User, db: State, id: Text) -> List<Measured> {
  row = access.rule(db, id)
  of_settings(db, user, id, access.open(user, row).details.settings)
}

pub fn of_plan(db: State, user: User, lines: [Line]) -> Totals? {
  measured_totals(
    lines.map(line => (line.setting, of_setting(db, user, line.rule_id, line.setting.id)))
  )
}

// Leaves out the settings that have too few results.
pub fn of_settings(db: State, user: User, rule_id: Str, settings: [Setting]) -> List<Measured> {
  claim every setting in settings {
    measured_for(setting, result) == of_setting(db, user, rule_id, setting.id)
  }

  settings.filter_map(setting => of_setting(db, user, rule_id, setting.id))
}

pub fn of_setting(db: State, user: User, rule_id: Str, setting_id: Int) -> Measured? {
  average(setting_id, latest_outcomes(db, user, rule_id, setting_id))
}

fn latest_outcomes(db: State, user: User, rule_id: Str, setting_id: Int) -> List<Outcome> {
  claim result.size <= 28

  // Each is a result that was recorded, and that counts toward this setting of this rule.
  claim every outcome in result {
    any key: (Date, Text) {
      key.1 == rule_id
        and db.results.row(key) is some(row)
        and state.inside(row).setting_id == setting_id
        and state.inside(row).outcome == outcome
    }
  }

  counted = db.results.all_with_key(it => it.by_setting, (rule_id, setting_id))
  counted.reversed().limit(most_days).values().map(row => copy access.open(user, row).outcome)
}
