// How far the rules have moved from the plan in force. That plan never changes, so without this
// nobody would notice that its figures had stopped being true.
import server/backend { User }
import ../share/figures { Setting }
import ../share/plan { Line, setting_for }
import ./access { ActiveRule }
import ./adjusting
import ./state { State }

pub type Difference =
  | added
  | retired
  | setting_removed(was: Setting)
  | edited(was: Setting, now: Setting)

pub data DriftedRule { key id: Text, name: Text, difference: Difference }

// `referrals` is what the plan's settings send by today's figures, and `capacity` is today's too.
pub data Drift { plan_number: Int, referrals: Int, capacity: Int, rules: List<DriftedRule> }

// Gives none until a plan has been adopted.
export query show(user: User, db: State) -> Drift? {
  plan = try access.plan_in_force(db, user)
  active = access.active_rules(db, user)
  Drift {
    plan_number: db.plans.size(),
    referrals: active.sum(rule => referrals_today(rule, plan.lines)),
    capacity: db.capacity else plan.capacity,
    rules: active.filter_map(rule => drifted(rule, plan.lines)) + retired(plan.lines, active),
  }
}

// A setting that has been removed has no newer figures, so it counts as it was adopted.
fn referrals_today(rule: ActiveRule, lines: [Line]) -> Int {
  adopted = setting_for(lines, rule.id) else return 0
  (adjusting.find(rule.details.settings, adopted.id) else adopted).referrals
}

fn drifted(rule: ActiveRule, lines: [Line]) -> DriftedRule? {
  DriftedRule { id: rule.id, name: rule.details.name, difference: try difference_in(rule, lines) }
}

fn difference_in(rule: ActiveRule, lines: [Line]) -> Difference? {
  was = setting_for(lines, rule.id) else return :added
  now = adjusting.find(rule.details.settings, was.id) else return :setting_removed(was)
  if now == was { none } else { :edited(was, now) }
}

fn retired(lines: [Line], active: [ActiveRule]) -> List<DriftedRule> {
  gone = lines.filter(line => not active.any(rule => rule.id == line.rule_id))
  gone.map(line => DriftedRule { id: line.rule_id, name: line.rule_name, difference: :retired })
}
