import ./samples { Drawn, drawn_rule, rule_with }

// Returns the position of the suggested setting in each rule.
fn suggested(rules: [Settings], capacity: Int) -> List<Int> {
  suggest(rules, capacity).settings.map(chosen => chosen.id)
}

test "the best rate is taken first, and not the most fraud" {
  rules = [rule_with([(0, 0), (100, 10)]), rule_with([(0, 0), (20, 4)])]
  expect suggested(rules, 119) == [0, 1]
  expect suggested(rules, 120) == [1, 1]
}

test "a step is judged by what it adds, and not by the setting's own rate" {
  rules = [rule_with([(50, 40), (60, 41)]), rule_with([(50, 1), (60, 3)])]
  expect suggested(rules, 110) == [0, 1]
}

test "a poor setting doesn't hide a good one behind it" {
  rules = [rule_with([(0, 0), (10, 0.1), (20, 8)]), rule_with([(0, 0), (20, 4)])]
  expect suggested(rules, 20) == [2, 0]
}

test "a step that doesn't fit is passed over for one that does" {
  rules = [rule_with([(0, 0), (100, 50)]), rule_with([(0, 0), (20, 1)])]
  expect suggested(rules, 99) == [0, 1]
}

test "spare capacity isn't spent on a step that catches no more" {
  expect suggested([rule_with([(10, 2), (20, 2), (30, 1)])], 1_000) == [0]
}

test "a tie goes to the smaller step, and then to the earlier rule" {
  (large, small) = (rule_with([(0, 0), (20, 2)]), rule_with([(0, 0), (10, 1)]))
  expect suggested([large, small], 20) == [0, 1]
  expect suggested([small, small], 10) == [1, 0]
}

test "if nothing fits, each rule is at its lightest, wherever that's listed" {
  expect suggested([rule_with([(30, 3), (10, 1), (10, 2)])], 0) == [2]
  expect suggested([], 10).is_empty()
}

// ## Against a slow model

// Tries every plan that differs in one rule, and sorts them by their rate.
pub fn slow_suggestion(rules: [Settings], capacity: Int) -> List<Setting> {
  var plan =
    rules.map(rule => copy rule.sorted_by(it => -it.frauds.units).sorted_by(it => it.referrals)[0])
  loop {
    var options = List<(Int, Int, List<Setting>)>()
    for i, rule in rules {
      for other in rule {
        var next = copy plan
        next[i] = other
        added = total_referrals(next) - total_referrals(plan)
        caught = total_frauds(next).units - total_frauds(plan).units
        if added > 0 and caught > 0 and total_referrals(next) <= capacity {
          options.push((-caught * 27_720 / added, added, next))  // 1 to 12 all divide 27,720.
        }
      }
    }

    options.sort_by(option => (option.0, option.1))
    plan = (options.first() else return plan).2
  }
}

test "the suggestion matches a slow model" (drawn: List<Drawn>, room: u8) {
  rules = drawn[..min(drawn.size, 6)].map(drawn_rule)
  capacity = Int(room) % 60
  expect suggest(rules, capacity).settings == slow_suggestion(rules, capacity)
}
