// Adopting the sheet's draft, which makes it the plan in force.
import calls { Seen }
import server/backend { Staff, Tx, User }
import server/private_rows { Private }
import ../share/figures { Note, Referrals, Setting, total_referrals }
import ../share/plan { Line, settings_of }
import ./access { ActiveRule }
import ./account
import ./adjusting { adjust, is_held, keeps_held_settings }
import ./state { Plan, State }
import ./suggestion { is_plan, load, suggest }

// The plan that would be adopted now. It has its number, so that of two managers who decide at
// once, the second is told.
pub data Proposal { number: Int, capacity: Referrals?, lines: List<Line> }

pub fn propose(db: State, user: User) -> Proposal {
  claim state.covers(result.lines, db.rules)
  claim state.keeps_holds(result.lines, db)
  claim state.has_current_names(result.lines, db)

  // With "Refit the other rules" on, it fits if any plan with the held settings would.
  claim every other: List<Line> {
    if db.refits and state.covers(other, db.rules) and state.keeps_holds(other, db) {
      referrals_of(result.lines) <= max(db.capacity else 0, referrals_of(other))
    }
  }

  active = access.active_rules(db, user)
  rules = active.map(rule => rule.details.settings)
  holds = active.map(rule => db.choices.get(rule.id))
  planned = adjust(rules, holds, db.capacity else 0, db.refits)
  lines = List.filled_by(active.size, i => Line {
    rule_id: active[i].id,
    rule_name: active[i].details.name,
    engineer: account.name_of(db, active[i].owner_id),
    setting: planned[i],
  })

  prove referrals_of(lines) == load(planned) by { prove lines.map(line => line.setting) == planned }
  prove every other: List<Line> {
    if db.refits and state.covers(other, db.rules) and state.keeps_holds(other, db) {
      load(planned) <= max(db.capacity else 0, referrals_of(other))
    }
  } by {
    spec settings = other.map(line => line.setting)
    prove other.size == active.size
      and every i in 0..active.size { other[i].rule_id == active[i].id }
    prove is_plan(rules, settings)
    prove keeps_held_settings(rules, holds, settings)
    prove load(settings) == referrals_of(other)
  }

  Proposal { number: db.plans.size() + 1, capacity: db.capacity, lines }
}

spec fn referrals_of(lines: [Line]) -> Int { lines.sum(line => line.setting.referrals) }

// Returns why a proposal can't be adopted, or none if it can. The sheet shows this too.
pub fn obstacle(proposal: Proposal, in_force: Plan?) -> Text? {
  claim (result is none)
    == (proposal.capacity is some(limit)
      and not proposal.lines.is_empty()
      and proposal.lines.sum(line => line.setting.referrals) <= limit
      and not (in_force is some(last) and last.capacity == limit and last.lines == proposal.lines))

  capacity = proposal.capacity else return "Enter the daily capacity before you adopt a plan."
  if proposal.lines.is_empty() { return "There are no rules to plan for." }
  excess = total_referrals(settings_of(proposal.lines)) - capacity
  if excess > 0 {
    return "This plan is {excess.with_commas()} over capacity, so it can't be adopted."
  }

  if in_force is some(plan) and plan.capacity == capacity and plan.lines == proposal.lines {
    return "This plan is already in force."
  }

  none
}

// Returns the plan's number.
export mutation adopt(
  staff: Staff,
  edit db: State,
  edit tx: Tx,
  seen: Seen<Proposal>,
  note: Note,
) -> Int {
  // Nobody adopts figures that they haven't seen.
  claim if succeeds {
    db.plans.row(result) is some(row)
      and result == seen.value.number
      and state.inside(row).lines == seen.value.lines
      and seen.value.capacity == state.inside(row).capacity
      and state.inside(row).note == note
      and state.inside(row).back_to is none
  }

  // It's refused only if the sheet has changed, or for the reason that the sheet showed.
  claim succeeds
    == (seen.value == propose(old db, User.of_staff(staff))
      and obstacle(seen.value, access.plan_in_force(old db, User.of_staff(staff))) is none)

  user = User.of_staff(staff)
  proposal = propose(db, user)
  seen.check_unchanged(
    proposal,
    "The sheet has changed since you saw it. Check the plan, and adopt it again.",
  )
  put_in_force(edit db, user, proposal, note, none, tx.user_id, tx.now)
}

// Saves a proposal as the next plan, unless there's an obstacle. Returns the plan's number.
pub fn put_in_force(
  edit db: State,
  user: User,
  proposal: Proposal,
  note: Note,
  back_to: Int?,
  user_id: Str,
  now: Moment,
) -> Int {
  if obstacle(proposal, access.plan_in_force(db, user)) is some(reason) {
    fail calls.invalid(reason)
  }

  plan = Plan {
    capacity: proposal.capacity else panic("having no capacity is an obstacle"),
    lines: proposal.lines,
    note,
    adopted_by: account.name_of(db, user_id),
    adopted_at: now,
    back_to,
  }

  db.plans.insert(proposal.number, Private(user_id, plan))
  proposal.number
}
