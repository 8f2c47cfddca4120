import test_tabs { BrowserTab, css }
import server/scenarios { TestClient, wait }
import ../share/figures { setting }
import ./main { play }
import ./readings { recorded, warnings }
import ./samples { march }
import ./team {
  add_pilot, adopt_draft, change_settings, enter, header, manager, new_team, remove_result, rename,
  retire, rows, set_capacity, skip_to, team_after_the_week, team_with_a_plan, team_with_three_plans,
  team_with_two_plans, the_week, upload,
}

with scenarios, test_tabs

fn table_rows(tab: BrowserTab) -> List<Text> { tab.texts(css("tbody tr")) }

fn stats(tab: BrowserTab) -> List<Text> { tab.texts(css(".stats dd")) }

test "Results says when there are none" {
  play(() => {
    maya = manager()
    expect maya.open_tab("/results").is_visible("No results have been recorded yet")
    expect maya.open_tab("/results/2027-03-02").is_visible("That day has no results.")
  })
}

test "each day is compared with its plan as it was adopted, and a day's largest overrun is first" {
  play(() => {
    team = team_after_the_week()
    set_capacity(team.maya, 190)
    change_settings(team.ann, team.velocity, [setting(2, "Mid", 118, 11.71)])
    tab = team.ann.open_tab("/")
    tab.click("Results")
    expect table_rows(tab) == [
      "Mar 8, 2027 Plan 1 180 21.5 201 21 1 over",
      "Mar 7, 2027 Plan 1 180 21.5 200 21 –",
      "Mar 6, 2027 Plan 1 180 21.5 230 24 30 over",
      "Mar 5, 2027 Plan 1 180 21.5 220 23 20 over",
      "Mar 4, 2027 Plan 1 180 21.5 210 22 10 over",
      "Mar 3, 2027 Plan 1 180 21.5 200 21 –",
      "Mar 2, 2027 Plan 1 180 21.5 190 20 –",
    ]

    tab.click("Mar 6, 2027")
    expect stats(tab) == ["230", "180 planned", "24", "21.5 planned", "200", "30 over capacity"]
    expect table_rows(tab) == [
      "Velocity Mid 90 11.0 140 14 +50",
      "Travel Far 30 3.0 36 3 +6",
      "Gift cards All 60 7.5 54 7 −6",
    ]
    expect tab.has_text(css("main hgroup"), "Last changed by maya on Mar 10, 2027")
  })
}

test "a rule with no result is missing, and its day is incomplete" {
  play(() => {
    team = team_after_the_week()
    remove_result(team.maya, 6, team.travel)
    tab = team.ann.open_tab("/results")
    expect tab.texts(css("tbody tr:has(.badge)"))
      == ["Mar 6, 2027 Incomplete Plan 1 180 21.5 194 21 –"]
    tab.click("Mar 6, 2027")
    expect tab.is_visible("Incomplete") and table_rows(tab)[2] == "Travel Missing Far 30 3.0 – – –"
    expect tab.is_visible("The totals leave out Travel, for which there's no result.")

    _ = upload(team.maya, header + rows("Travel", 6, 6, 0, 0))
    tab.reload()
    expect not tab.is_visible("Incomplete") and table_rows(tab)[2] == "Travel Far 30 3.0 0 0 −30"
  })
}

test "an incomplete day claims no room to spare, but shows any excess" {
  play(() => {
    team = team_after_the_week()
    tab = team.maya.open_tab("/results/2027-03-02")
    expect stats(tab) == ["190", "180 planned", "20", "21.5 planned", "200", "10 to spare"]
    tab.click("Remove Travel")
    tab.click("Remove it")
    expect tab.is_visible("Incomplete")
    expect stats(tab) == ["154", "180 planned", "17", "21.5 planned", "200"]

    tab.click("Correct Velocity")
    tab.type("Referrals", "146")
    tab.click("Save")
    expect stats(tab) == ["200", "180 planned", "17", "21.5 planned", "200"]

    tab.click("Correct Velocity")
    tab.type("Referrals", "170")
    tab.click("Save")
    expect tab.is_visible("Incomplete")
    expect stats(tab) == ["224", "180 planned", "17", "21.5 planned", "200", "24 over capacity"]
  })
}

test "a day names up to five rules that are missing, and counts any more" {
  play(() => {
    team = team_with_two_plans()
    for name in ["A", "B", "C", "D"] { _ = add_pilot(team.ann, name: name) }
    adopt_draft(team.maya)
    skip_to(march(12))
    enter(team.maya, 11, team.velocity, 100, 10)
    tab = team.maya.open_tab("/results/2027-03-11")
    expect tab.texts(css("hgroup .badge")) == ["Plan 3", "Incomplete"]
    expect tab.is_visible("The totals leave out 6 rules, for which there's no result.")
    expect stats(tab) == ["100", "280 planned", "10", "29.75 planned", "300"]

    enter(team.maya, 11, team.travel, 110, 7)
    tab.reload()
    expect tab.has_text(css("main"), "The totals leave out Gift cards, A, B, C, and D, for which")
    expect stats(tab) == ["210", "280 planned", "17", "29.75 planned", "300"]
  })
}

test "a rule that the plan expects nothing from isn't missing" {
  play(() => {
    team = new_team(capacity: 70)
    adopt_draft(team.maya)
    skip_to(march(3))
    _ = upload(team.maya, header + rows("Travel", 2, 2, 30, 3) + rows("Velocity", 2, 2, 39, 6))
    tab = team.ann.open_tab("/results/2027-03-02")
    expect not tab.is_visible("Incomplete") and table_rows(tab)[2] == "Gift cards Off 0 0.0 – – –"
  })
}

test "a day belongs to the plan that was in force as it began" {
  play(() => {
    listed = team_with_three_plans().ann.send(Server.days.list())
    expect listed.map(day => day.plan_number) == [3, 2, 2, 1, 1, 1, 1]
    expect listed.map(day => day.expected.referrals) == [180, 130, 130, 180, 180, 180, 180]
  })
}

test "a rule goes by its present name, and one that's not in the plan counts in the totals" {
  play(() => {
    team = team_after_the_week()
    rename(team.ann, team.velocity, "Speed")
    expect upload(team.maya, header + rows("Velocity", 9, 9, 1, 1)) fails e and e.kind is :invalid
    expect upload(team.maya, header + rows("Speed", 2, 2, 100, 10)) == (0, 0, 1)
    enter(team.maya, 2, add_pilot(team.bo), 15, 1)
    tab = team.ann.open_tab("/results/2027-03-02")
    expect stats(tab) == ["205", "180 planned", "21", "21.5 planned", "200", "5 over capacity"]
    expect table_rows(tab)[..2]
      == ["Pilot Not in plan – – – 15 1 +15", "Speed Mid 90 11.0 100 10 +10"]
    tab.visit("/results/2027-03-03")
    expect table_rows(tab).size == 3 and not tab.is_visible("Incomplete")
  })
}

// ## The sheet's warning

test "the sheet warns how many of the latest 7 recorded days were over capacity" {
  play(() => {
    team = team_after_the_week()
    expect warnings(team.ann) == ["4 of 7 days were over capacity."]
    enter(team.maya, 2, add_pilot(team.bo), 15, 1)
    expect warnings(team.ann) == ["5 of 7 days were over capacity."]
    enter(team.maya, 9, team.travel, 200, 0)
    expect warnings(team.maya) == ["4 of 7 days were over capacity."]
  })
}

test "an incomplete day is judged by the results that it has" {
  play(() => {
    team = team_after_the_week()
    remove_result(team.maya, 6, team.travel)
    expect warnings(team.ann) == ["3 of 7 days were over capacity."]
  })
}

test "the warning counts only the days of the plan in force" {
  play(() => {
    team = team_with_three_plans()
    expect warnings(team.ann) == ["1 of 1 day was over capacity."]
    for day in 9..=11 { enter(team.maya, day, team.velocity, 100, 10) }
    expect warnings(team.ann) == ["1 of 4 days was over capacity."]
    remove_result(team.maya, 8, team.travel)
    expect warnings(team.ann).is_empty()
  })
}

test "the warning stays when the last rule is retired" {
  play(() => {
    team = team_after_the_week()
    retire(team.ann, team.velocity)
    retire(team.bo, team.travel)
    retire(team.bo, team.gift_cards)
    expect warnings(team.ann) == ["4 of 7 days were over capacity."]
  })
}

test "on a phone the warnings come before the draft, and show without scrolling" {
  set_time_limit(2m)
  play(() => {
    team = team_after_the_week()
    change_settings(team.bo, team.travel, [setting(1, "Far", 35, 3)])
    tab = team.maya.open_tab("/")
    tab.resize(390, 800)
    expect tab.texts(css(".overload strong")) == ["4 of 7 days were over capacity."]
    for warning in [".drift", ".overload"] {
      box = tab.bounding_box(css(warning))
      expect box.y >= 0.0 and box.y + box.height <= tab.bounding_box(css("nav")).y
      expect box.y + box.height <= tab.bounding_box(css("aside")).y
    }

    expect tab.bounding_box(css("nav")).y <= 800.0 and not tab.overflows_horizontally(css("html"))
  })
}

// ## Changing results through the page

test "a manager enters, corrects and removes a result by hand" {
  play(() => {
    team = team_with_a_plan()
    tab = team.maya.open_tab("/results")
    tab.click("Enter a result")
    tab.type("Day (UTC)", "2027-03-10")
    tab.type("Rule", "Travel")
    tab.type("Referrals", "5")
    tab.type("Frauds", "6")
    tab.click("Record")
    expect tab.is_visible("There can't be more frauds than referrals.")
    tab.type("Frauds", "2")
    tab.click("Record")
    expect tab.is_visible("2027-03-10 hasn't ended yet, in UTC.")
    tab.type("Day (UTC)", "2027-03-09")
    tab.click("Record")
    expect recorded(team.ann) == ["9 5/2.00"]

    tab.click("Mar 9, 2027")
    tab.click("Enter Velocity")
    tab.type("Referrals", "100")
    tab.type("Frauds", "10")
    tab.click("Record")
    tab.click("Correct Travel")
    tab.type("Frauds", "4")
    tab.click("Save")
    expect recorded(team.ann) == ["9 105/14.00"] and tab.count(css("dialog")) == 0

    for name in ["Velocity", "Travel"] {
      expect tab.address() == "/results/2027-03-09"
      tab.click("Remove {name}")
      tab.click("Remove it")
    }

    expect tab.is_visible("No results have been recorded yet")
  })
}

test "a manager removes a day, and an engineer is offered no way to change one" {
  play(() => {
    team = team_after_the_week()
    tab = team.maya.open_tab("/results/2027-03-06")
    tab.click("Remove day")
    tab.click("Remove them")
    expect tab.address() == "/results" and table_rows(tab).size == 6
    for address in ["/results", "/results/2027-03-02"] {
      expect team.ann.open_tab(address).count(css("main header button, .drop-zone, td button")) == 0
    }
  })
}
