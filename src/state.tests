// These tests break each rule in `State.rules` on purpose. The mutations never do, so nothing else
// would notice if a rule were weakened or removed.
import ../share/figures { Setting, setting }

fn rule_of(owner: Str, referrals: Referrals = 10, is_retired: Bool = false) -> Private<Rule> {
  details = RuleDetails {
    name: "Velocity",
    settings: [setting(1, "Low", referrals, 1), setting(2, "High", 11, 2), setting(3, "Off", 0, 0)],
  }

  Private(owner, Rule { details, updated_at: Moment.epoch(), is_retired })
}

fn line_for(rule_id: Str, chosen: Setting = setting(1, "Low", 10, 1)) -> Line {
  Line { rule_id, rule_name: "Velocity", engineer: "Ann", setting: chosen }
}

fn plan_of(lines: [Line], note: Note = "") -> Private<Plan> {
  Private("maya", Plan {
    capacity: 99,
    lines,
    note,
    adopted_by: "Maya",
    adopted_at: Moment.epoch(),
  })
}

// Returns whether the rules let `user_id` make this edit, starting from a State in which Ann has
// one active rule and one retired, with an adopted plan and a capacity of 10.
fn is_allowed(user_id: Str, role: Int = 0, make_edit: fn(edit State)) -> Bool {
  var before = State { capacity: 10 }
  before.rules.insert("old", rule_of("ann"))
  before.rules.insert("retired", rule_of("ann", is_retired: true))
  before.plans.insert(1, plan_of([line_for("old")]))
  var after = copy before, tx = saved_state.fake_tx(user_id, Moment.epoch(), role)
  make_edit(edit after)
  saved_state.run_rules(before, after, edit tx)
  tx.broken_rule is none  // It's an Error, whose text() is the rule's message, or else its name.
}

fn manager_may(make_edit: fn(edit State)) -> Bool {
  is_allowed("maya", Role.manager.rank(), make_edit)
}

test "only a manager can set someone else's name" {
  expect is_allowed("ann", current => current.names.put("ann", "Ann"))
  expect not is_allowed("bo", current => current.names.put("ann", "Ann"))
  expect is_allowed("bo", Role.manager.rank(), current => current.names.put("ann", "Ann"))
}

test "only its own engineer can add or change a rule" {
  edited = rule_of("ann", referrals: 20)
  id = each("old", "new")
  expect is_allowed("ann", current => current.rules.put(id, edited))
  expect not is_allowed("bo", current => current.rules.put(id, edited))
  expect not is_allowed("ann", Role.manager.rank(), current => current.rules.put(id, edited))
}

test "only a manager hands a rule over, and it goes unchanged" {
  expect not is_allowed(each("ann", "bo"), current => current.rules.put("old", rule_of("bo")))
  expect manager_may(current => current.rules.put("old", rule_of("bo")))
  expect not manager_may(current => current.rules.put("old", rule_of("bo", referrals: 20)))
}

test "nobody removes a rule" {
  expect not is_allowed("ann", current => current.rules.remove("old"))
  expect not manager_may(current => current.rules.remove("old"))
}

test "only a manager changes the sheet" {
  expect manager_may(current => current.capacity = 5)
  expect not is_allowed("ann", current => current.capacity = 5)
  expect not is_allowed("ann", current => current.refits = true)
  expect not is_allowed("ann", current => current.choices.put("old", 1))
}

test "an adopted plan is never changed or removed" {
  expect not manager_may(current => current.plans.put(1, plan_of([line_for("old")], "Edited")))
  expect not manager_may(current => current.plans.remove(1))
}

test "only a manager adopts a plan, in their own name" {
  mayas = plan_of([line_for("old")])
  expect manager_may(current => current.plans.put(2, mayas))
  expect not is_allowed("maya", current => current.plans.put(2, mayas))
  expect not is_allowed("omar", Role.manager.rank(), current => current.plans.put(2, mayas))
}

fn may_adopt(lines: [Line]) -> Bool { manager_may(current => current.plans.put(2, plan_of(lines))) }

test "no plan is adopted over capacity, whatever capacity it says that it had" {
  expect not may_adopt([line_for("old", setting(2, "High", 11, 2))])
}

test "a new plan has exactly one setting of each active rule" {
  off = setting(3, "Off", 0, 0)
  expect may_adopt([line_for("old", off)])
  expect not may_adopt([])
  expect not may_adopt([line_for("old"), line_for(each("old", "retired", "unknown"), off)])
  expect not may_adopt([line_for("old", setting(1, "Low", 9, 1))])
}

test "a new plan has each setting that a manager holds, unless it has been removed" {
  (held, is_kept) = each((1, true), (3, false), (9, true))
  expect is_kept == manager_may(current => {
    current.choices.put("old", held)
    current.plans.put(2, plan_of([line_for("old")]))
  })
}
