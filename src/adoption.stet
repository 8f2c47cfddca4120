// Adopting the sheet's draft, which makes it the plan in force.
import calls { Seen }
import server/backend { Staff, Tx, User }
import server/private_rows { Private }
import ../share/figures { Note, Referrals, Setting, total_referrals }
import ../share/plan { Line, settings_of }
import ./access { ActiveRule }
import ./account
import ./adjusting { adjust }
import ./state { Plan, State }

// The plan that would be adopted now. It has its number, so that of two managers who decide at
// once, the second is told.
pub data Proposal { number: Int, capacity: Referrals?, lines: List<Line> }

pub fn propose(db: State, user: User) -> Proposal {
  claim state.covers(result.lines, db.rules)

  active = access.active_rules(db, user)
  planned = planned_settings(db, active)
  lines = List.filled_by(active.size, i => Line {
    rule_id: active[i].id,
    rule_name: active[i].details.name,
    engineer: account.name_of(db, active[i].owner_id),
    setting: planned[i],
  })

  Proposal { number: db.plans.size() + 1, capacity: db.capacity, lines }
}

// The draft plan's setting for each of the rules.
fn planned_settings(db: State, active: [ActiveRule]) -> List<Setting> {
  claim result.size == active.size
  claim every i in 0..active.size { active[i].details.settings.has(result[i]) }

  choices = active.map(rule => db.choices.get(rule.id))
  adjust(active.map(rule => rule.details.settings), choices, db.capacity else 0, db.refits)
}

// Returns why a proposal can't be adopted, or none if it can. The sheet shows this too.
pub fn obstacle(proposal: Proposal, in_force: Plan?) -> Text? {
  claim (result is none)
    == (proposal.capacity is some(limit)
      and not proposal.lines.is_empty()
      and proposal.lines.sum(line => line.setting.referrals) <= limit
      and not (in_force is some(last) and last.capacity == limit and last.lines == proposal.lines))

  capacity = proposal.capacity else return "Enter the daily capacity before you adopt a plan."
  if proposal.lines.is_empty() { return "There are no rules to plan for." }
  excess = total_referrals(settings_of(proposal.lines)) - capacity
  if excess > 0 {
    return "This plan is {excess.with_commas()} over capacity, so it can't be adopted."
  }

  if in_force is some(plan) and plan.capacity == capacity and plan.lines == proposal.lines {
    return "This plan is already in force."
  }

  none
}

// Returns the plan's number.
export mutation adopt(
  staff: Staff,
  edit db: State,
  edit tx: Tx,
  seen: Seen<Proposal>,
  note: Note,
) -> Int {
  user = User.of_staff(staff)
  proposal = propose(db, user)
  seen.check_unchanged(
    proposal,
    "The sheet has changed since you saw it. Check the plan, and adopt it again.",
  )
  if obstacle(proposal, access.plan_in_force(db, user)) is some(reason) {
    fail calls.invalid(reason)
  }

  plan = Plan {
    capacity: proposal.capacity else panic("having no capacity is an obstacle"),
    lines: proposal.lines,
    note,
    adopted_by: account.name_of(db, user.id),
    adopted_at: tx.now,
  }

  db.plans.insert(proposal.number, Private(tx.user_id, plan))
  proposal.number
}
