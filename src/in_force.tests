import ../share/figures { setting }
import ../share/plan { Line }
import ./samples { march }

// Each plan is adopted at a time, with Velocity at the setting that has this id, or without it.
fn history_of(plans: [(Moment, Int?)]) -> History {
  List.filled_by(plans.size, i => {
    lines = [plans[i].1].filter_map(id => Line {
      rule_id: "velocity",
      rule_name: "Velocity",
      engineer: "Ann",
      setting: setting(try id, "Any", 10, 1),
    })

    (i + 1, Plan { capacity: 10, lines, note: "", adopted_by: "Maya", adopted_at: plans[i].0 })
  })
}

fn noon(day: Int) -> Moment { march(day).start_of_day() + 12h }

test "a day's plan is the one in force as it began" {
  history = history_of([(noon(1), 2), (noon(3), 1), (noon(3) + 1h, 2)])
  expect [1, 2, 3, 4].map(day => plan_on(history, march(day))) == [none, 1, 1, 3]
  expect plan_on([], march(1)) is none
}

test "a plan adopted on the stroke of midnight has the new day, and leaves the old one whole" {
  (offset, on_2nd, on_3rd, plan) = each((-1, none, 1, 2), (0, 2, 1, 2), (1, 2, none, 1))
  history = history_of([(noon(1), 2), (march(3).start_of_day() + Duration.from_ms(offset), 1)])
  expect setting_all_day(history, march(2), "velocity") == on_2nd
  expect setting_all_day(history, march(3), "velocity") == on_3rd
  expect plan_on(history, march(3)) == plan
}

test "a day counts for a setting only if every plan of that day has it" {
  (first, second, third, all_day) =
    each((2, 2, 2, 2), (2, 1, 2, none), (2, none, 2, none), (2, 2, 1, none), (none, 2, 2, none))

  history = history_of([(noon(1), first), (noon(2), second), (noon(2) + 1h, third)])
  expect setting_all_day(history, march(2), "velocity") == all_day
  expect setting_all_day(history, march(3), "velocity") == third
  expect setting_all_day(history, march(1), "velocity") is none
}
