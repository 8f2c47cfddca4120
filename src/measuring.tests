import tasks
import test_tabs { css }
import time { Date }
import server/scenarios { TestClient, becomes_true, kill, start, wait }
import ../share/figures { setting }
import ./account
import ./days
import ./main { play }
import ./plans
import ./readings { measured, planned_names, totals, warnings }
import ./rules
import ./samples { march }
import ./sheet
import ./team {
  adopt_draft, change_settings, enter, header, hold, remove_result, rename, retire, rows,
  set_capacity, skip_to, team_after_the_week, team_with_a_plan, team_with_three_plans, the_week,
  upload, uploading, using_measured,
}

with scenarios, test_tabs

test "a missing result isn't averaged as zero, and a result of zero is" {
  play(() => {
    team = team_after_the_week()
    expect measured(team.bo, team.velocity) == ["Mid 118/11.71 over 7"]
    expect measured(team.bo, team.travel) == ["Far 36/3.00 over 7"]
    expect measured(team.bo, team.gift_cards) == ["All 54/7.00 over 7"]

    remove_result(team.maya, 6, team.travel)
    expect measured(team.bo, team.travel).is_empty()
    _ = upload(team.maya, header + rows("Travel", 6, 6, 0, 0) + rows("Velocity", 6, 6, 140, 16))
    expect measured(team.bo, team.travel) == ["Far 31/2.57 over 7"]
    expect measured(team.bo, team.velocity) == ["Mid 118/12.00 over 7"]
  })
}

test "a day on which a rule changed settings counts for neither" {
  play(() => {
    team = team_with_three_plans()
    expect measured(team.bo, team.travel) == ["Far 36/3.00 over 7"]
    expect measured(team.bo, team.gift_cards) == ["All 54/7.00 over 7"]
    for day in [9, 10] { enter(team.maya, day, team.velocity, 100, 10) }
    expect measured(team.bo, team.velocity).is_empty()
    enter(team.maya, 11, team.velocity, 100, 10)
    expect measured(team.bo, team.velocity) == ["Mid 106/10.57 over 7"]
  })
}

test "measured figures follow a setting that's renamed, or removed and added back" {
  play(() => {
    team = team_after_the_week()
    rename(team.ann, team.velocity, "Speed")
    low = setting(1, "Low", 40, 6)
    change_settings(team.ann, team.velocity, [low, setting(2, "Medium", 90, 11)])
    expect measured(team.bo, team.velocity) == ["Medium 118/11.71 over 7"]
    change_settings(team.ann, team.velocity, [low])
    change_settings(team.ann, team.velocity, [low, setting(2, "Other", 90, 11)])
    expect measured(team.bo, team.velocity).is_empty()
    change_settings(team.ann, team.velocity, [low, setting(77, "Medium", 95, 11)])
    expect measured(team.bo, team.velocity) == ["Medium 118/11.71 over 7"]
  })
}

test "only the latest 28 results count, in whatever order they were recorded" {
  play(() => {
    team = team_with_a_plan()
    skip_to(Date.of(2027, 4, 1) else panic("that's a date"))
    maya = account.signed_in("maya")  // Her session has run out.
    _ = upload(maya, header + rows("Travel", 11, 31, 0, 0) + rows("Travel", 4, 10, 1, 1))
    _ = upload(maya, header + rows("Travel", 2, 3, 500, 50))
    _ = upload(maya, header + rows("Gift cards", 2, 2, 1, 1) + rows("Gift cards", 3, 9, 0, 0))
    expect measured(maya, team.travel) == ["Far 1/0.25 over 28"]
    expect measured(maya, team.gift_cards) == ["All 1/0.13 over 8"]
  })
}

// ## On the sheet

fn draft_by_measure(client: TestClient) -> List<Text> {
  client.open_tab("/").texts(css("aside .measured-totals"))
}

test "the sheet shows measured figures, and its draft still goes by the engineers'" {
  play(() => {
    team = team_after_the_week()
    for person in [team.maya, team.ann] {
      tab = person.open_tab("/")
      expect tab.texts(css(".tile:has(.measured) .name, .tile .measured")) == [
        "Mid",
        "Measured, 7 days 118 referrals 11.71 frauds Off estimate",
        "Far",
        "Measured, 7 days 36 referrals 3.0 frauds",
        "All",
        "Measured, 7 days 54 referrals 7.0 frauds",
      ]
      expect planned_names(tab) == ["Mid", "Far", "All"]
      expect totals(tab) == ["180", "20 to spare", "21.5"]
      expect draft_by_measure(person) == [
        "By measured figures, it sends 208 referrals a day and catches 21.71 frauds. That's 8 over capacity.",
      ]
    }
  })
}

test "the draft's measured totals take the engineer's figures for a setting that has none" {
  play(() => {
    team = team_after_the_week()
    remove_result(team.maya, 6, team.travel)
    expect draft_by_measure(team.ann) == [
      "By measured figures, it sends 202 referrals a day and catches 21.71 frauds. That's 2 over capacity.",
    ]
    set_capacity(team.maya, 202)
    expect draft_by_measure(team.ann)
      == ["By measured figures, it sends 202 referrals a day and catches 21.71 frauds."]
    set_capacity(team.maya, 70)
    expect draft_by_measure(team.ann).is_empty()
  })
}

test "the review warns of an excess by measured figures, which doesn't stop adoption" {
  play(() => {
    team = team_after_the_week()
    set_capacity(team.maya, 190)
    restarts = each(false, true)
    if restarts { restart() }
    expect warnings(team.maya) == ["4 of 7 days were over capacity."]
    tab = team.maya.open_tab("/")
    tab.click("Review and adopt")
    expect tab.texts(css("dialog .measured-totals strong")) == ["That's 18 over capacity."]
    tab.click("Adopt")
    expect tab.address() == "/plans/2"

    if restarts { restart() }
    expect warnings(team.maya).is_empty()
    expect measured(team.bo, team.velocity) == ["Mid 118/11.71 over 7"]
    expect team.bo.send(Server.days.list()).all(day => day.capacity == 200)
  })
}

fn restart() {
  kill()
  start([])
}

// ## Using them

test "a setting's own engineer uses its measured figures, and no plan or day changes" {
  play(() => {
    team = team_after_the_week()
    (plan, days) = (team.bo.send(Server.plans.one(1)), team.bo.send(Server.days.list()))
    for other in [team.bo, team.maya] {
      expect other.send(using_measured(other, team.velocity, 2)) fails e and e.kind is :forbidden
      expect other.open_tab("/rules/{team.velocity}").texts(css("td .measured"))
        == ["118 referrals, 11.71 frauds over 7 days Off estimate"]
    }

    tab = team.ann.open_tab("/rules/{team.velocity}")
    tab.click("Use measured figures for Mid")
    expect tab.texts(css("td .measured")) == ["118 referrals, 11.71 frauds over 7 days"]
    rule = team.bo.send(Server.rules.one(team.velocity))
    expect time.date(rule.updated_at) == march(10)
    expect rule.details.settings
      == [setting(1, "Low", 40, 6), setting(2, "Mid", 118, 11.71), setting(3, "High", 190, 13)]

    tab.click("Sheet")
    expect planned_names(tab) == ["Low", "Far", "All"] and not tab.is_visible("Off estimate")
    expect tab.is_visible("Plan 1 is in force, but no longer fits.")
    expect tab.has_text(css(".drift"), "sends 208 referrals a day, and the capacity is 200.")
    expect team.bo.send(Server.plans.one(1)) == plan and team.bo.send(Server.days.list()) == days
  })
}

test "a rule's page that's open gains measured figures when they come" {
  play(() => {
    team = team_with_a_plan()
    tab = team.bo.open_tab("/rules/{team.travel}")
    expect not tab.is_visible("Measured")
    _ = upload(team.maya, the_week())
    expect becomes_true(5s, () => tab.is_visible("36 referrals, 3.0 frauds"))
    expect not tab.is_visible("Off estimate")
  })
}

test "an engineer uses the measured figures of one setting and then another" {
  play(() => {
    team = team_with_a_plan()
    hold(team.maya, team.velocity, 1)
    adopt_draft(team.maya)
    skip_to(march(20))
    _ = upload(team.maya, the_week() + rows("Velocity", 11, 17, 50, 7))
    tab = team.ann.open_tab("/rules/{team.velocity}")
    tab.click("Use measured figures for Mid")
    tab.click("Use measured figures for Low")
    expect team.bo.send(Server.rules.one(team.velocity)).details.settings[..2]
      == [setting(1, "Low", 50, 7), setting(2, "Mid", 118, 11.71)]
  })
}

test "using measured figures puts the settings back in order, and a hold stays with its setting" {
  play(() => {
    team = team_with_a_plan()
    hold(team.maya, team.velocity, 2)
    _ = upload(team.maya, header + rows("Velocity", 2, 8, 200, 20))
    team.ann.send(using_measured(team.ann, team.velocity, 2))
    rule = team.ann.send(Server.sheet.show()).rules[0]
    expect rule.settings.map(it => it.name) == ["Low", "High", "Mid"]
    expect rule.planned == setting(2, "Mid", 200, 20)
  })
}

type Meanwhile = more_frauds | too_few_days | other_setting_edited | setting_removed | retired

test "measured figures aren't used if they or the rule have changed since they were seen" {
  play(() => {
    team = team_after_the_week()
    (stale, mid) = (using_measured(team.ann, team.velocity, 2), setting(2, "Mid", 90, 11))
    match each(Meanwhile.all) {
      :more_frauds => _ = upload(team.maya, header + rows("Velocity", 6, 6, 140, 16))
      :too_few_days => remove_result(team.maya, 6, team.velocity)
      :other_setting_edited =>
        change_settings(team.ann, team.velocity, [setting(1, "Low", 4, 1), mid])
      :setting_removed => change_settings(team.ann, team.velocity, [setting(1, "Low", 40, 6)])
      :retired => retire(team.ann, team.velocity)
    }

    rule = team.ann.send(Server.rules.one(team.velocity))
    expect team.ann.send(stale) fails e and e.message.contains("have changed since you saw them")
    expect team.ann.send(Server.rules.one(team.velocity)) == rule
  })
}

test "a change that arrives as she looks stops her first press, and not her second" {
  play(() => {
    team = team_after_the_week()
    tab = team.ann.open_tab("/rules/{team.velocity}")
    if each(true, false) {
      _ = upload(team.maya, header + rows("Velocity", 6, 6, 140, 16))
    } else {
      rename(team.ann, team.velocity, "Speed")
    }

    wait(5s)
    for referrals in [90, 118] {
      tab.click("Use measured figures for Mid")
      expect team.bo.send(Server.rules.one(team.velocity)).details.settings[1].referrals
        == referrals
    }
  })
}

test "using measured figures as a file arrives saves those that were seen, or nothing" {
  play(() => {
    team = team_after_the_week()
    call = using_measured(team.ann, team.velocity, 2)
    late = uploading(header + rows("Velocity", 9, 9, 900, 90))
    simulate(only: [], () => {
      replies = tasks.map_index(2, i => if i == 0 {
        team.ann.post_call(call)
      } else {
        team.maya.post_call(late)
      })

      expect replies[1].status() == 200
      mid = team.ann.send(Server.rules.one(team.velocity)).details.settings[1]
      if replies[0].contains("have changed since you saw them") {
        expect mid == setting(2, "Mid", 90, 11)
      } else {
        expect mid == setting(2, "Mid", 118, 11.71)
      }
    })
  })
}
