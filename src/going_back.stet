// Going back to an earlier plan, which adopts its settings again as a new plan. That has to follow
// the same rules as any other, so it's made from today's rules and figures.
import calls { Seen }
import server/backend { Staff, Tx, User }
import ../share/figures { Note, Setting }
import ../share/plan { Line, setting_for }
import ./access { ActiveRule }
import ./account
import ./adjusting { find }
import ./adoption { Proposal }
import ./state { State }
import ./suggestion { lightest }

// What the confirmation shows. While there are conflicts, the proposal can't be adopted.
pub data Review { proposal: Proposal, in_force: List<Line>, conflicts: List<Text>, obstacle: Text? }

export query review(staff: Staff, db: State, number: Int) -> Review {
  review_of(db, User.of_staff(staff), number)
}

// Returns the new plan's number.
export mutation confirm(
  staff: Staff,
  edit db: State,
  edit tx: Tx,
  number: Int,
  seen: Seen<Proposal>,
  note: Note,
) -> Int {
  user = User.of_staff(staff)
  now = review_of(db, user, number)
  seen.check_unchanged(
    now.proposal,
    "Things have changed since you opened this, so you haven't gone back. Cancel, and check again.",
  )
  if now.conflicts.first() is some(conflict) { fail calls.invalid(conflict) }
  adoption.put_in_force(edit db, user, now.proposal, note, number, tx.user_id, tx.now)
}

fn review_of(db: State, user: User, number: Int) -> Review {
  earlier = access.adopted_plan(db, user, number) else fail calls.not_found("There's no such plan.")
  if number >= db.plans.size() { fail calls.invalid("This plan is already in force.") }
  active = access.active_rules(db, user)
  lines = active.map(rule => Line {
    rule_id: rule.id,
    rule_name: rule.details.name,
    engineer: account.name_of(db, rule.owner_id),
    setting: setting_of(rule, earlier.lines, db.choices.get(rule.id)),
  })

  proposal = Proposal { number: db.plans.size() + 1, capacity: db.capacity, lines }
  in_force = access.plan_in_force(db, user)
  Review {
    obstacle: adoption.obstacle(proposal, in_force),
    proposal,
    in_force: in_force?.lines else [],
    conflicts: active.filter_map(rule => conflict(rule, earlier.lines, db.choices.get(rule.id))),
  }
}

// A rule that the earlier plan doesn't have sent nothing then, so its lightest is nearest to that.
fn setting_of(rule: ActiveRule, earlier: [Line], held_id: Int?) -> Setting {
  settings = rule.details.settings
  if find(settings, setting_for(earlier, rule.id)?.id) is some(setting) { return setting }
  find(settings, held_id) else lightest(settings)
}

// Returns why a rule can't have the earlier plan's setting, or none if it can.
fn conflict(rule: ActiveRule, earlier: [Line], held_id: Int?) -> Text? {
  was = try setting_for(earlier, rule.id)
  if find(rule.details.settings, was.id) is none {
    return "{rule.details.name} no longer has “{was.name}”. Its engineer can add it back."
  }

  held = try find(rule.details.settings, held_id)
  if held.id == was.id { return none }
  "{rule.details.name} is held at “{held.name}”. Release it on the sheet first."
}
