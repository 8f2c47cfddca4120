// Who may see and do what. Queries and mutations get their rows from these functions, and don't
// test the user themselves.
import calls
import time { Date }
import server/backend { User }
import server/members { Member }
import server/private_rows { Private }
import ../share/figures { Outcome, RuleDetails }
import ../share/plan { Line }
import ./in_force { History }
import ./roles { Role }
import ./state { Plan, RemovedSetting, Rule, State }

// The whole team may read every row. Taking a User is what keeps visitors out, since only a
// signed-in call has one.
pub fn open<T>(_user: User, row: Private<T>) -> read T {
  from row

  row.read(private_rows.read_as(row.owner)) else panic("a row's owner can read it")
}

// ## Invitations

pub fn may_invite(rank: Int, role: Role) -> Bool {
  rank >= if role is :engineer { Role.manager.rank() } else { Role.admin.rank() }
}

// Whether the sender could send that invitation today.
pub fn could_invite(sender: Member, invitee: Member) -> Bool {
  not sender.disabled and may_invite(sender.role, roles.with_rank(invitee.role))
}

// ## Rules

pub fn check_is_engineer(user: User) {
  if roles.manages(user.role) {
    fail calls.forbidden("Only an engineer can add or change a rule.")
  }
}

pub fn rule(db: State, id: Str) -> Private<Rule> {
  db.rules.get(id) else fail calls.not_found("There's no such rule.")
}

pub data ActiveRule {
  id: Text,
  owner_id: Text,
  details: RuleDetails,
  removed: List<RemovedSetting>,
}

// The rules that a new plan has to cover, with the oldest first.
pub fn active_rules(db: State, user: User) -> List<ActiveRule> {
  claim result.map(active => active.id) == state.active_ids(db.rules)
  claim every active in result {
    db.rules.row(active.id) is some(row)
      and row.owner == active.owner_id
      and state.inside(row).details == active.details
  }

  claim every id: Text {
    result.any(active => active.id == id)
      == (db.rules.row(id) is some(row) and not state.inside(row).is_retired)
  }

  ids = db.rules.all()
    .keys()
    .filter(id => db.rules.get(id) is some(row) and not open(user, row).is_retired)
  ids.map(id => {
    row = db.rules.get(id) else panic("that's one of the table's keys")
    Rule { details, removed, .. } = open(user, row)
    ActiveRule { id, owner_id: row.owner, details, removed }
  })
}

pub fn may_edit(user: User, row: Private<Rule>) -> Bool {
  row.owner == user.id and not roles.manages(user.role)
}

pub fn rule_to_edit(db: State, user: User, id: Str) -> Rule {
  check_is_engineer(user)
  row = rule(db, id)
  if not may_edit(user, row) {
    fail calls.forbidden("That rule is another engineer's, so only they can change it.")
  }

  open(user, row)
}

// ## Plans
// Whatever changes the sheet or adopts a plan takes `Staff`, which only a manager or an admin has.

pub fn adopted_plan(db: State, user: User, number: Int) -> Plan? {
  row = try db.plans.get(number)
  open(user, row)
}

pub fn plan_in_force(db: State, user: User) -> Plan? { adopted_plan(db, user, db.plans.size()) }

pub fn lines_in_force(db: State, user: User) -> List<Line> {
  plan_in_force(db, user)?.lines else []
}

pub fn history(db: State, user: User) -> History {
  claim identical(result, state.history_of(db))

  db.plans.all().to_list().map(it => (it.0, copy open(user, it.1)))
}

// ## Results
// Whatever changes them takes `Staff` too.

pub fn outcome_of(db: State, user: User, date: Date, rule_id: Str) -> Outcome? {
  row = try db.results.get((date, rule_id))
  open(user, row).outcome
}
