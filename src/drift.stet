// How far the rules have moved from the plan in force. That plan never changes, so without this
// nobody would notice that its figures had stopped being true.
import server/backend { User }
import ../share/figures { Setting, find_setting }
import ../share/plan { Line, setting_for }
import ./access { ActiveRule }
import ./state { Rules, State }

pub type Difference =
  | added
  | retired
  | setting_removed(was: Setting)
  | edited(was: Setting, now: Setting)

pub data DriftedRule { key id: Text, name: Text, difference: Difference }

// `referrals` is what the plan's settings send by today's figures, and `capacity` is today's too.
pub data Drift { plan_number: Int, referrals: Int, capacity: Int, rules: List<DriftedRule> }

// Gives none until a plan has been adopted.
export query show(user: User, db: State) -> Drift? {
  spec in_force = db.plans.row(db.plans.size())
  claim if succeeds { (result is none) == (in_force is none) }
  claim if succeeds and result is some(drift) and in_force is some(row) {
    lines = state.inside(row).lines
    drift.referrals == lines.sum(line => sends_today(line, db.rules))
      and (db.capacity is none or db.capacity == drift.capacity)
  }

  // No warning is missed: a rule that isn't listed is in the plan just as it is today.
  claim if succeeds and result is some(drift) and in_force is some(row) {
    every id: Text {
      drift.rules.any(rule => rule.id == id) or is_as_adopted(id, state.inside(row).lines, db.rules)
    }
  }

  plan = try access.plan_in_force(db, user)
  active = access.active_rules(db, user)
  Drift {
    plan_number: db.plans.size(),
    referrals: plan.lines.sum(line => referrals_today(line, active)),
    capacity: db.capacity else plan.capacity,
    rules: active.filter_map(rule => drifted(rule, plan.lines)) + retired(plan.lines, active),
  }
}

// A setting that has been removed has no newer figures, so it counts as it was adopted.
fn referrals_today(line: Line, active: [ActiveRule]) -> Int {
  rule = active.first_where(it => it.id == line.rule_id) else return 0
  (find_setting(rule.details.settings, line.setting.id) else line.setting).referrals
}

fn drifted(rule: ActiveRule, lines: [Line]) -> DriftedRule? {
  DriftedRule { id: rule.id, name: rule.details.name, difference: try difference_in(rule, lines) }
}

fn difference_in(rule: ActiveRule, lines: [Line]) -> Difference? {
  was = setting_for(lines, rule.id) else return :added
  now = find_setting(rule.details.settings, was.id) else return :setting_removed(was)
  if now == was { none } else { :edited(was, now) }
}

fn retired(lines: [Line], active: [ActiveRule]) -> List<DriftedRule> {
  gone = lines.filter(line => not active.any(rule => rule.id == line.rule_id))
  gone.map(line => DriftedRule { id: line.rule_id, name: line.rule_name, difference: :retired })
}

// ## What the claims mean

spec fn sends_today(line: Line, rules: Rules) -> Int {
  row = rules.row(line.rule_id) else return 0
  rule = state.inside(row)
  if rule.is_retired { return 0 }
  now = rule.details.settings.first_where(setting => setting.id == line.setting.id)
  now?.referrals else line.setting.referrals
}

// An active rule is in the plan with a setting that it still has, and any other rule isn't in it.
spec fn is_as_adopted(id: Str, lines: [Line], rules: Rules) -> Bool {
  if rules.row(id) is some(row) and not state.inside(row).is_retired {
    any line in lines {
      line.rule_id == id and state.inside(row).details.settings.has(line.setting)
    }
  } else {
    every line in lines { line.rule_id != id }
  }
}
