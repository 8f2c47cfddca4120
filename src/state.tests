// These tests break each rule in `State.rules` on purpose. The mutations never do, so nothing else
// would notice if a rule were weakened or removed.
import ../share/figures { RuleName, Settings, setting }
import ./samples { march }

fn rule_of(
  owner: Str,
  name: RuleName = "Velocity",
  referrals: Referrals = 10,
  is_retired: Bool = false,
) -> Private<Rule> {
  details = RuleDetails {
    name,
    settings: [setting(3, "Off", 0, 0), setting(1, "Low", referrals, 1), setting(2, "High", 11, 2)],
  }

  Private(owner, Rule { details, updated_at: Moment.epoch(), is_retired })
}

fn line_for(rule_id: Str, planned: Setting = setting(1, "Low", 10, 1)) -> Line {
  Line { rule_id, rule_name: "Velocity", engineer: "Ann", setting: planned }
}

// A plan as Maya would adopt it now.
fn plan_of(lines: [Line]) -> Plan {
  Plan { capacity: 10, lines, note: "", adopted_by: "Maya", adopted_at: Moment.epoch() }
}

// Ann has one rule, Maya is her manager, and the capacity is 10.
fn small_team() -> State {
  var db = State { capacity: 10 }
  db.names.insert("ann", "Ann")
  db.names.insert("maya", "Maya")
  db.rules.insert("old", rule_of("ann"))
  db
}

// Returns the first rule that this edit would break.
fn first_broken(
  before: State,
  make_edit: fn(edit State),
  user_id: Str = "maya",
  role: Int = Role.manager.rank(),
  now: Moment = Moment.epoch(),
) -> Text? {
  var after = copy before, tx = saved_state.fake_tx(user_id, now, role)
  make_edit(edit after)
  saved_state.run_rules(before, after, edit tx)
  tx.broken_rule.map(error => "{error.text()}")
}

// Ann also has a retired rule, and a plan was adopted for a capacity of 12.
fn broken_by(user_id: Str, role: Int, make_edit: fn(edit State)) -> Text? {
  var before = small_team()
  before.rules.insert("retired", rule_of("ann", name: "Travel", is_retired: true))
  before.plans.insert(1, Private("maya", Plan { ..plan_of([line_for("old")]), capacity: 12 }))
  first_broken(before, make_edit, user_id: user_id, role: role)
}

fn is_allowed(user_id: Str, role: Int = 0, make_edit: fn(edit State)) -> Bool {
  broken_by(user_id, role, make_edit) is none
}

fn broken_by_manager(make_edit: fn(edit State)) -> Text? {
  broken_by("maya", Role.manager.rank(), make_edit)
}

fn manager_may(make_edit: fn(edit State)) -> Bool { broken_by_manager(make_edit) is none }

// ## People

test "only a manager can set someone else's name" {
  expect is_allowed("ann", current => current.names.put("ann", "Annie"))
  expect not is_allowed("bo", current => current.names.put("ann", "Annie"))
  expect is_allowed("bo", Role.manager.rank(), current => current.names.put("ann", "Annie"))
}

test "an invitation is pending only while its sender could send it" {
  (rank, is_disabled, role, could) = each(
    (Role.admin, false, Role.admin, true),
    (Role.admin, true, Role.engineer, false),
    (Role.manager, false, Role.engineer, true),
    (Role.manager, false, Role.manager, false),
    (Role.engineer, false, Role.engineer, false),
  )

  var tx = saved_state.fake_tx("maya", Moment.epoch(), Role.admin.rank())
  sender = members.add_account(edit tx, "ada@example.com", members.no_password(), database)
  invitee = members.add_account(edit tx, "cy@example.com", members.no_password(), database)
  members.set_role(edit tx, sender.id, rank.rank(), members.allowed_by_app(), database)
  members.set_role(edit tx, invitee.id, role.rank(), members.allowed_by_app(), database)
  if is_disabled {
    members.disable(edit tx, sender.id, members.allowed_by_app(), database)
  }

  // Only the accounts have changed.
  var saved = State {}
  saved.senders.insert(invitee.id, sender.id)
  saved_state.run_rules(saved, saved, edit tx)
  expect (tx.broken_rule is none) == could
}

// ## Detection rules

test "only its own engineer can add or change a rule" {
  edited = rule_of("ann", name: "Speed", referrals: 5)
  id = each("old", "new")
  expect is_allowed("ann", current => current.rules.put(id, edited))
  expect not is_allowed("bo", current => current.rules.put(id, edited))
  expect not is_allowed("ann", Role.manager.rank(), current => current.rules.put(id, edited))
}

test "only a manager hands a rule over, and it goes unchanged" {
  expect not is_allowed(each("ann", "bo"), current => current.rules.put("old", rule_of("bo")))
  expect manager_may(current => current.rules.put("old", rule_of("bo")))
  expect not manager_may(current => current.rules.put("old", rule_of("bo", referrals: 5)))
}

test "nobody removes a rule" {
  expect not is_allowed("ann", current => current.rules.remove("old"))
  expect not manager_may(current => current.rules.remove("old"))
}

test "no rule is given a name that another has, in any case, even if that one is retired" {
  (id, name) = each(("new", "Velocity"), ("new", " VELOCITY"), ("new", "travel"), ("old", "Travel"))
  expect broken_by("ann", 0, current => current.rules.put(id, rule_of("ann", name: name)))
    == "no rule is given a name that another has"
  expect is_allowed("ann", current => current.rules.put("old", rule_of("ann", name: "VELOCITY")))
}

test "a rule's settings are in order of referrals" {
  expect broken_by("ann", 0, current => current.rules.put("old", rule_of("ann", referrals: 12)))
    == "a rule's settings are in order of referrals"
}

fn broken_by_saving(settings: Settings) -> Text? {
  rule = Rule { details: RuleDetails { name: "Velocity", settings }, updated_at: Moment.epoch() }
  broken_by("ann", 0, current => current.rules.put("old", Private("ann", rule)))
}

test "a setting keeps its id while its rule keeps its name, in any case" {
  expect broken_by_saving([setting(each(2, 9), each("Low", " LOW"), 10, 1)])
    == "a setting keeps its id while its rule keeps its name"
  expect broken_by_saving([setting(1, each("Low", "LOW", "Lenient"), 20, 2)]) is none
}

// ## The sheet

test "only a manager changes the sheet" {
  expect manager_may(current => current.capacity = 5)
  expect not is_allowed("ann", current => current.capacity = 5)
  expect not is_allowed("ann", current => current.refits = true)
  expect not is_allowed("ann", current => current.choices.put("old", 1))
}

// ## Plans
// A bad plan often breaks several rules, so these tests name the one that has to refuse it.

test "an adopted plan is never changed or removed" {
  rule = "an adopted plan is never changed or removed"
  edited = Private("maya", plan_of([line_for("old")]))
  expect broken_by_manager(current => current.plans.put(1, edited)) == rule
  expect broken_by_manager(current => current.plans.remove(1)) == rule
}

test "only a manager adopts a plan, in their own name" {
  mayas = Private("maya", plan_of([line_for("old")]))
  expect manager_may(current => current.plans.put(2, mayas))
  (user_id, role) = each(("maya", Role.engineer), ("omar", Role.manager))
  expect broken_by(user_id, role.rank(), current => current.plans.put(2, mayas))
    == "only a manager adopts a plan, in their own name"
}

fn broken_by_adopting(plan: Plan, number: Int = 2) -> Text? {
  broken_by_manager(current => current.plans.put(number, Private("maya", plan)))
}

test "no plan is adopted over capacity, whatever capacity it says that it had" {
  plan = Plan { ..plan_of([line_for("old", setting(2, "High", 11, 2))]), capacity: each(10, 99) }
  expect broken_by_adopting(plan) == "no plan is adopted over capacity"
}

test "a new plan has exactly one setting of each active rule" {
  rule = "a new plan has exactly one setting of each active rule"
  off = setting(3, "Off", 0, 0)
  extra = line_for(each("old", "retired", "unknown"), off)
  expect broken_by_adopting(plan_of([line_for("old", off)])) is none
  expect broken_by_adopting(plan_of([])) == rule
  expect broken_by_adopting(plan_of([line_for("old"), extra])) == rule
  expect broken_by_adopting(plan_of([line_for("old", setting(1, "Low", 9, 1))])) == rule
}

test "a new plan has each setting that a manager holds, unless it has been removed" {
  (held, is_kept) = each((1, true), (3, false), (9, true))
  expect is_kept == manager_may(current => {
    current.choices.put("old", held)
    current.plans.put(2, Private("maya", plan_of([line_for("old")])))
  })
}

test "a new plan has the current capacity, names and time" {
  line = line_for("old")
  plan = plan_of([line])
  for untrue in [
    Plan { ..plan, capacity: 11 },
    Plan { ..plan, adopted_by: "Ann" },
    Plan { ..plan, adopted_at: Moment.epoch() + 1s },
    plan_of([Line { ..line, rule_name: "Speed" }]),
    plan_of([Line { ..line, engineer: "Maya" }]),
  ] {
    expect broken_by_adopting(untrue) == "a new plan has the current capacity, names and time"
  }
}

test "a new plan has the next number" {
  expect broken_by_adopting(plan_of([line_for("old")]), number: each(0, 3))
    == "a new plan has the next number"
}

test "a new plan isn't empty, or a repeat of the last" {
  rule = "a new plan isn't empty, or a repeat of the last"
  expect rule == broken_by_manager(current => {
    current.capacity = 12
    current.plans.put(2, Private("maya", Plan { ..plan_of([line_for("old")]), capacity: 12 }))
  })

  // Only an engineer can retire a rule, so this starts from a State that has none.
  expect rule == first_broken(State { capacity: 10 }, current => {
    current.names.put("maya", "Maya")
    current.plans.put(1, Private("maya", plan_of([])))
  })
}

// Plans 1 and 2 have Velocity at Low, with older figures, and plan 3 is in force with it Off.
fn broken_by_going_back(back_to: Int, planned: Setting, earlier_rule: Str = "old") -> Text? {
  var before = small_team()
  earlier = Private("maya", plan_of([line_for(earlier_rule, setting(1, "Lenient", 8, 1))]))
  before.plans.insert(1, earlier)
  before.plans.insert(2, earlier)
  before.plans.insert(3, Private("maya", plan_of([line_for("old", setting(3, "Off", 1, 0))])))
  plan = Plan { ..plan_of([line_for("old", planned)]), back_to }
  first_broken(before, current => current.plans.insert(4, Private("maya", plan)))
}

test "a plan that goes back has the earlier settings, for each rule that the two share" {
  rule = "a plan that goes back has the earlier settings"
  (low, off) = (setting(1, "Low", 10, 1), setting(3, "Off", 0, 0))
  for number in [1, 2] {
    expect broken_by_going_back(number, low) is none
    expect broken_by_going_back(number, off) == rule
    expect broken_by_going_back(number, off, earlier_rule: "retired") is none
  }

  // These are no plan, the one in force and the new one itself.
  for number in [0, 3, 4] { expect broken_by_going_back(number, off) == rule }
}

// ## Results

// Saves a result of the rule "old", as Maya would at the start of 3 March.
fn record(edit db: State, date: Date, setting_id: Int? = 1, plan_number: Int = 1) {
  db.days.put(date, Private("maya", Day { plan_number, changed_at: march(3).start_of_day() }))
  outcome = Outcome { referrals: 9, frauds: 1 }
  db.results.put((date, "old"), Private("maya", Result { outcome, setting_id }))
}

// It's the start of 3 March. A plan was adopted on 28 February, and 1 March has a result.
fn broken_in_march(
  make_edit: fn(edit State),
  user_id: Str = "maya",
  role: Role = :manager,
) -> Text? {
  var before = small_team()
  plan = Plan { ..plan_of([line_for("old")]), adopted_at: march(1).start_of_day() - 1h }
  before.plans.insert(1, Private("maya", plan))
  record(edit before, march(1))
  first_broken(before, make_edit, user_id: user_id, role: role.rank(), now: march(3).start_of_day())
}

test "only a manager changes results" {
  rule = "only a manager changes results"
  expect broken_in_march(db => record(edit db, march(2))) is none
  expect broken_in_march(db => record(edit db, march(2)), role: :engineer) == rule
  expect broken_in_march(db => db.results.clear(), role: :engineer) == rule
}

test "recording results changes no rule or plan" {
  expect "recording results changes no rule or plan" == broken_in_march(db => {
    record(edit db, march(2))
    db.rules.put("old", rule_of("bo"))
  })
}

test "a day has ended, and has its plan, and who changed it and when" {
  rule = "a day has ended, and has its plan, and who changed it and when"
  too_early = Date.of(2027, 2, 28) else panic("that's a date")
  expect broken_in_march(db => record(edit db, each(march(3), too_early))) == rule
  expect broken_in_march(db => record(edit db, march(2), plan_number: 2)) == rule
  expect broken_in_march(db => record(edit db, march(2)), user_id: "omar") == rule
  backdated = Private("maya", Day { plan_number: 1, changed_at: march(2).start_of_day() })
  expect broken_in_march(db => db.days.put(march(1), backdated)) == rule
}

test "a result counts toward the setting that was in force all day" {
  setting_id: Int? = each(2, none)
  expect broken_in_march(db => record(edit db, march(2), setting_id: setting_id))
    == "a result counts toward the setting that was in force all day"
}

test "a day is recorded just while it has results" {
  rule = "a day is recorded just while it has results"
  expect broken_in_march(db => db.days.remove(march(1))) == rule
  expect broken_in_march(db => db.results.remove((march(1), "old"))) == rule
}
