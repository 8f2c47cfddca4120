// Going back to an earlier plan, which adopts its settings again as a new plan. That's proposed and
// reviewed as any other is (proposals.stet). It differs in which setting each rule gets, in the
// conflicts that can stop it, and in the new plan's mark.
import calls { Seen }
import format { Flat }
import server/backend { Staff, Tx, User }
import ../share/figures { Note, Setting, find_setting }
import ../share/plan { Line, setting_for }
import ./access { ActiveRule }
import ./account
import ./measuring
import ./proposals { Proposal, Review, put_in_force }
import ./state { State }
import ./suggestion { lightest }

// While there are conflicts, the proposal can't be adopted. In a reply, the review's fields are
// beside `conflicts`.
pub data Confirmation { review: Flat<Review>, conflicts: List<Text> }

export query review(staff: Staff, db: State, number: Int) -> Confirmation {
  // Its measured totals are those that the sheet would give for the same settings.
  claim if succeeds {
    shown = result.review.value
    shown.measured_totals == measuring.of_plan(db, User.of_staff(staff), shown.proposal.lines)
  }

  user = User.of_staff(staff)
  confirmation_for(db, user, earlier_lines(db, user, number))
}

// Returns the new plan's number.
export mutation confirm(
  staff: Staff,
  edit db: State,
  edit tx: Tx,
  number: Int,
  seen: Seen<Proposal>,
  note: Note,
) -> Int {
  // It adds exactly one plan, or changes nothing at all.
  claim if fails { identical(db, old db) }
  claim if succeeds {
    identical(db, State { ..old db, plans: db.plans })
      and db.plans.size() == (old db).plans.size() + 1
      and every other: Int {
        other == result or identical(db.plans.row(other), (old db).plans.row(other))
      }
  }

  // That plan is the one that she saw. It has the number that she saw, so none has come between.
  claim if succeeds {
    db.plans.row(result) is some(row)
      and result == db.plans.size()
      and result == seen.value.number
      and state.inside(row).lines == seen.value.lines
      and seen.value.capacity == state.inside(row).capacity
      and state.inside(row).note == note
      and state.inside(row).back_to == number
  }

  // It's in her name.
  claim if succeeds and db.plans.row(result) is some(row) {
    row.owner == tx.user_id
      and state.inside(row).adopted_by == account.name_of(db, tx.user_id)
      and state.inside(row).adopted_at == tx.now
  }

  // It's refused only if things have changed, or for a reason that the confirmation showed.
  claim succeeds
    == (number < (old db).plans.size()
      and (old db).plans.row(number) is some(row)
      and confirmation_for(old db, User.of_staff(staff), state.inside(row).lines)
        is Confirmation { review: shown, conflicts }
      and seen.value == shown.value.proposal
      and conflicts.is_empty()
      and shown.value.obstacle is none)

  user = User.of_staff(staff)
  current = confirmation_for(db, user, earlier_lines(db, user, number))
  proposal = current.review.value.proposal
  seen.check_unchanged(
    proposal,
    "Things have changed since you opened this, so you haven't gone back. Cancel, and check again.",
  )
  if current.conflicts.first() is some(conflict) { fail calls.invalid(conflict) }
  put_in_force(edit db, user, proposal, note, number, tx.user_id, tx.now)
}

fn earlier_lines(db: State, user: User, number: Int) -> List<Line> {
  earlier = access.adopted_plan(db, user, number) else fail calls.not_found("There's no such plan.")
  if number >= db.plans.size() { fail calls.invalid("This plan is already in force.") }
  earlier.lines
}

fn confirmation_for(db: State, user: User, earlier: [Line]) -> Confirmation {
  spec proposed = result.review.value.proposal
  claim state.covers(proposed.lines, db.rules)
  claim state.has_current_names(proposed.lines, db)
  claim proposed.capacity == db.capacity
    and result.review.value.obstacle == proposals.obstacle(proposed, access.plan_in_force(db, user))

  // There's a conflict just if the plan would lack an earlier setting, or would overrule a hold.
  claim result.conflicts.is_empty() == every line in proposed.lines {
    if setting_for(earlier, line.rule_id) is some(was) { can_return_to(was.id, line.rule_id, db) }
  }

  claim if result.conflicts.is_empty() {
    state.has_settings_of(proposed.lines, earlier) and state.keeps_holds(proposed.lines, db)
  }

  // Going back is for lightening the load, so a rule that the earlier plan doesn't have sends no
  // more than it must, unless a manager has asked for that.
  claim every line in proposed.lines {
    if setting_for(earlier, line.rule_id) is none and db.rules.row(line.rule_id) is some(row) {
      db.choices.row(line.rule_id) == line.setting.id
        or every other in state.inside(row).details.settings {
          line.setting.referrals <= other.referrals
        }
    }
  }

  active = access.active_rules(db, user)
  settings = active.map(rule => setting_of(rule, earlier, db.choices.get(rule.id)))
  proposal = Proposal(db, active, settings)
  measured_totals = measuring.of_plan(db, user, proposal.lines)
  Confirmation {
    review: Flat(Review(db, user, proposal, measured_totals)),
    conflicts: active.filter_map(rule => conflict(rule, earlier, db.choices.get(rule.id))),
  }
}

// A rule that the earlier plan doesn't have sent nothing then, so its lightest is nearest to that.
fn setting_of(rule: ActiveRule, earlier: [Line], hold: Int?) -> Setting {
  settings = rule.details.settings
  if find_setting(settings, setting_for(earlier, rule.id)?.id) is some(setting) { return setting }
  find_setting(settings, hold) else lightest(settings)
}

// Returns why a rule can't have the earlier plan's setting, or none if it can.
fn conflict(rule: ActiveRule, earlier: [Line], hold: Int?) -> Text? {
  was = try setting_for(earlier, rule.id)
  if find_setting(rule.details.settings, was.id) is none { return lost_setting(rule, was) }

  held = try find_setting(rule.details.settings, hold)
  if held.id == was.id { return none }
  "{rule.details.name} is held at “{held.name}”. Release it on the sheet first."
}

// Only the name that a removed setting last had brings it back (src/setting_ids.stet).
fn lost_setting(rule: ActiveRule, was: Setting) -> Text {
  loss = "{rule.details.name} no longer has “{was.name}”"
  last_name = rule.removed.first_where(it => it.id == was.id)?.name
    else return "{loss}, and it can't be brought back."
  if last_name == was.name { return "{loss}. Its engineer can add it back." }
  "{loss}, which was last named “{last_name}”. Adding “{last_name}” brings it back."
}

// ## What the claims mean

// The rule still has that setting, and isn't held at another that it has.
spec fn can_return_to(setting_id: Int, rule_id: Str, db: State) -> Bool {
  row = db.rules.row(rule_id) else return false
  settings = state.inside(row).details.settings
  (any setting in settings { setting.id == setting_id }) and every other in settings {
    other.id == setting_id or db.choices.row(rule_id) != other.id
  }
}
