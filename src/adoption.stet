// Adopting the sheet's draft, which makes it the plan in force.
import calls { Seen }
import server/backend { Staff, Tx, User }
import ../share/figures { Note }
import ../share/plan { Line }
import ./access
import ./adjusting { adjust, keeps_held_settings }
import ./proposals { Proposal, obstacle, put_in_force }
import ./state { State }
import ./suggestion { is_plan, load }

// The draft, which is the suggestion as the holds adjust it.
pub fn propose(db: State, user: User) -> Proposal {
  claim state.covers(result.lines, db.rules)
  claim state.keeps_holds(result.lines, db)
  claim state.has_current_names(result.lines, db)

  // With "Refit the other rules" on, it fits if any plan with the held settings would.
  claim every other: List<Line> {
    if db.refits and state.covers(other, db.rules) and state.keeps_holds(other, db) {
      referrals_of(result.lines) <= max(db.capacity else 0, referrals_of(other))
    }
  }

  active = access.active_rules(db, user)
  rules = active.map(rule => rule.details.settings)
  holds = active.map(rule => db.choices.get(rule.id))
  planned = adjust(rules, holds, db.capacity else 0, db.refits)
  proposal = Proposal(db, active, planned)

  prove referrals_of(proposal.lines) == load(planned) by {
    prove proposal.lines.map(line => line.setting) == planned
  }

  prove every other: List<Line> {
    if db.refits and state.covers(other, db.rules) and state.keeps_holds(other, db) {
      load(planned) <= max(db.capacity else 0, referrals_of(other))
    }
  } by {
    spec settings = other.map(line => line.setting)
    prove other.size == active.size
      and every i in 0..active.size { other[i].rule_id == active[i].id }
    prove is_plan(rules, settings)
    prove keeps_held_settings(rules, holds, settings)
    prove load(settings) == referrals_of(other)
  }

  proposal
}

spec fn referrals_of(lines: [Line]) -> Int { lines.sum(line => line.setting.referrals) }

// Returns the plan's number.
export mutation adopt(
  staff: Staff,
  edit db: State,
  edit tx: Tx,
  seen: Seen<Proposal>,
  note: Note,
) -> Int {
  // Nobody adopts figures that they haven't seen.
  claim if succeeds {
    db.plans.row(result) is some(row)
      and result == seen.value.number
      and state.inside(row).lines == seen.value.lines
      and seen.value.capacity == state.inside(row).capacity
      and state.inside(row).note == note
      and state.inside(row).back_to is none
  }

  // It's refused only if the sheet has changed, or for the reason that the sheet showed.
  claim succeeds
    == (seen.value == propose(old db, User.of_staff(staff))
      and obstacle(seen.value, access.plan_in_force(old db, User.of_staff(staff))) is none)

  user = User.of_staff(staff)
  proposal = propose(db, user)
  seen.check_unchanged(
    proposal,
    "The sheet has changed since you saw it. Check the plan, and adopt it again.",
  )
  put_in_force(edit db, user, proposal, note, none, tx.user_id, tx.now)
}
