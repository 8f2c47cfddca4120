// These tests break each rule in `State.rules` on purpose. The mutations never do, so nothing else
// would notice if a rule were weakened or removed.
import ../share/figures { Referrals, setting }

fn rule_of(owner: Str, referrals: Referrals = 10) -> Private<Rule> {
  details = RuleDetails { name: "Velocity", settings: [setting(1, "Low", referrals, 1)] }
  Private(owner, Rule { details, updated_at: Moment.epoch() })
}

// Returns whether the rules let `user_id` make this edit, starting from a State in which Ann has
// one rule.
fn is_allowed(user_id: Str, role: Int = 0, make_edit: fn(edit State)) -> Bool {
  var before = State {}
  before.rules.insert("old", rule_of("ann"))
  var after = copy before, tx = saved_state.fake_tx(user_id, Moment.epoch(), role)
  make_edit(edit after)
  saved_state.run_rules(before, after, edit tx)
  tx.broken_rule is none  // It's an Error, whose text() is the rule's message, or else its name.
}

fn manager_may(make_edit: fn(edit State)) -> Bool {
  is_allowed("maya", Role.manager.rank(), make_edit)
}

test "only a manager can set someone else's name" {
  expect is_allowed("ann", current => current.names.put("ann", "Ann"))
  expect not is_allowed("bo", current => current.names.put("ann", "Ann"))
  expect is_allowed("bo", Role.manager.rank(), current => current.names.put("ann", "Ann"))
}

test "only its own engineer can add or change a rule" {
  edited = rule_of("ann", referrals: 20)
  id = each("old", "new")
  expect is_allowed("ann", current => current.rules.put(id, edited))
  expect not is_allowed("bo", current => current.rules.put(id, edited))
  expect not is_allowed("ann", Role.manager.rank(), current => current.rules.put(id, edited))
}

test "only a manager hands a rule over, and it goes unchanged" {
  expect not is_allowed(each("ann", "bo"), current => current.rules.put("old", rule_of("bo")))
  expect manager_may(current => current.rules.put("old", rule_of("bo")))
  expect not manager_may(current => current.rules.put("old", rule_of("bo", referrals: 20)))
}

test "nobody removes a rule" {
  expect not is_allowed("ann", current => current.rules.remove("old"))
  expect not manager_may(current => current.rules.remove("old"))
}

test "only a manager changes the sheet" {
  expect manager_may(current => current.capacity = 5)
  expect not is_allowed("ann", current => current.capacity = 5)
  expect not is_allowed("ann", current => current.refits = true)
  expect not is_allowed("ann", current => current.choices.put("old", 1))
}
