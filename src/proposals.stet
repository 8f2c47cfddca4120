// The one way that a plan is proposed, reviewed and put in force. The sheet's draft (adoption.stet)
// and going back (going_back.stet) each pick a setting for every rule, and leave the rest to this.
import calls
import server/backend { User }
import server/private_rows { Private }
import ../share/figures { Note, Referrals, Setting, Totals, total_referrals }
import ../share/plan { Line, settings_of }
import ./access { ActiveRule }
import ./account
import ./state { Plan, State }

// The plan that would be adopted now. It has its number, so that of two managers who decide at
// once, the second is told.
pub data Proposal { number: Int, capacity: Referrals?, lines: List<Line> }

// `settings` has one for each of the active rules, in the same order.
pub fn Proposal.new(db: State, active: [ActiveRule], settings: [Setting]) -> Proposal {
  proved require settings.size == active.size

  lines = List.filled_by(active.size, i => Line {
    rule_id: active[i].id,
    rule_name: active[i].details.name,
    engineer: account.name_of(db, active[i].owner_id),
    setting: settings[i],
  })

  Proposal { number: db.plans.size() + 1, capacity: db.capacity, lines }
}

// What a manager is shown before she adopts a proposal.
pub data Review {
  proposal: Proposal,
  obstacle: Text?,
  in_force: List<Line>,      // This is empty until a plan has been adopted.
  measured_totals: Totals?,  // The proposal's, if any of its settings has measured figures.
}

// The measured totals are passed in, since the sheet already has the figures that they add up. Each
// query that shows a review claims that they're `measuring.of_plan`'s.
pub fn Review.new(
  db: State,
  user: User,
  take proposal: Proposal,
  measured_totals: Totals?,
) -> Review {
  in_force = access.plan_in_force(db, user)
  Review {
    obstacle: obstacle(proposal, in_force),
    proposal,
    in_force: in_force?.lines else [],
    measured_totals,
  }
}

// Returns why a proposal can't be adopted, or none if it can.
pub fn obstacle(proposal: Proposal, in_force: Plan?) -> Text? {
  claim (result is none)
    == (proposal.capacity is some(limit)
      and not proposal.lines.is_empty()
      and proposal.lines.sum(line => line.setting.referrals) <= limit
      and not (in_force is some(last) and last.capacity == limit and last.lines == proposal.lines))

  capacity = proposal.capacity else return "Enter the daily capacity before you adopt a plan."
  if proposal.lines.is_empty() { return "There are no rules to plan for." }
  excess = total_referrals(settings_of(proposal.lines)) - capacity
  if excess > 0 {
    return "This plan is {excess.with_commas()} over capacity, so it can't be adopted."
  }

  if in_force is some(plan) and plan.capacity == capacity and plan.lines == proposal.lines {
    return "This plan is already in force."
  }

  none
}

// Saves a proposal as the next plan, unless there's an obstacle. Returns the plan's number.
pub fn put_in_force(
  edit db: State,
  user: User,
  proposal: Proposal,
  note: Note,
  back_to: Int?,
  user_id: Str,
  now: Moment,
) -> Int {
  if obstacle(proposal, access.plan_in_force(db, user)) is some(reason) {
    fail calls.invalid(reason)
  }

  plan = Plan {
    capacity: proposal.capacity else panic("having no capacity is an obstacle"),
    lines: proposal.lines,
    note,
    adopted_by: account.name_of(db, user_id),
    adopted_at: now,
    back_to,
  }

  db.plans.insert(proposal.number, Private(user_id, plan))
  proposal.number
}
