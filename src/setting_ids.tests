// Which setting is which, once an engineer has edited a rule.
import test_tabs { BrowserTab, css }
import server/scenarios { kill, start }
import ./main { play }
import ./readings { planned_names, totals }
import ./team { Team, adopt_draft, hold, new_team }

with scenarios, test_tabs

// Velocity is held at Mid, and plan 1 has Mid, Far and All, which send 180 of 200.
fn team_holding_mid() -> Team {
  team = new_team()
  hold(team.maya, team.velocity, 2)
  adopt_draft(team.maya)
  team
}

fn edit_velocity(team: Team, fill_in: fn(BrowserTab)) {
  tab = team.ann.open_tab("/rules/{team.velocity}/edit")
  fill_in(tab)
  tab.click("Save")
  expect tab.address() == "/rules/{team.velocity}"
  tab.close()
}

fn type_row(tab: BrowserTab, row: Int, name: Str, referrals: Int, frauds: Int) {
  tab.type("Name of setting {row}", name)
  tab.type("Referrals for setting {row}", "{referrals}")
  tab.type("Frauds for setting {row}", "{frauds}")
}

fn add_row(tab: BrowserTab, name: Str, referrals: Int, frauds: Int) {
  tab.click("Add a setting")
  type_row(tab, tab.count(css("input[inputmode=numeric]")), name, referrals, frauds)
}

fn badges(sheet: BrowserTab) -> List<Text> { sheet.texts(css("tbody .badge")) }

fn marked_in_force(sheet: BrowserTab) -> List<Text> {
  sheet.texts(css(".tile:has(.in-force) .name"))
}

fn warning(sheet: BrowserTab) -> List<Text> {
  sheet.texts(css(".drift strong, .drift p, .drift li"))
}

test "a setting that's removed and added again is held and counted, even after a restart" {
  play(() => {
    team = team_holding_mid()
    edit_velocity(team, tab => tab.click("Remove setting 2"))
    without = team.maya.open_tab("/")
    expect badges(without) == ["Held setting removed"]
    expect without.has_text(css(".drift"), "it sends 180 referrals a day")
    without.close()

    kill()
    start([])
    edit_velocity(team, tab => add_row(tab, "Mid", 900, 20))
    sheet = team.maya.open_tab("/")
    expect warning(sheet) == [
      "Plan 1 is in force, but no longer fits.",
      "By today's figures it sends 990 referrals a day, and the capacity is 200.",
      "Velocity: “Mid” now sends 900 (was 90) and catches 20.0 (was 11.0).",
    ]
    expect badges(sheet) == ["Held"] and planned_names(sheet) == ["Mid", "Far", "All"]
    expect totals(sheet)[0] == "990" and sheet.is_disabled("Review and adopt")
    expect team.maya.open_tab("/plans/1").texts(css("tbody tr"))[0] == "Velocity ann Mid 90 11.0"
  })
}

test "typing over the rows to make room for a lighter setting moves nothing" {
  play(() => {
    team = team_holding_mid()
    edit_velocity(team, tab => {
      type_row(tab, 1, "Minimal", 10, 2)
      type_row(tab, 2, "Low", 40, 6)
      type_row(tab, 3, "Mid", 90, 11)
      add_row(tab, "High", 190, 13)
    })

    sheet = team.maya.open_tab("/")
    expect badges(sheet) == ["Held"] and planned_names(sheet) == ["Mid", "Far", "All"]
    expect marked_in_force(sheet) == ["Mid", "Far", "All"]
    expect totals(sheet)[0] == "180" and warning(sheet).is_empty()
    expect adopt_draft(team.maya) fails e and e.message == "This plan is already in force."
    sheet.click("Velocity")
    expect sheet.texts(css("tbody tr:has(.badge) strong")) == ["Mid"]
  })
}

test "a renamed setting keeps its hold" {
  play(() => {
    team = team_holding_mid()
    edit_velocity(team, tab => tab.type("Name of setting 2", "Medium"))
    sheet = team.maya.open_tab("/")
    expect badges(sheet) == ["Held"] and planned_names(sheet) == ["Medium", "Far", "All"]
    expect warning(sheet) == [
      "The rules have changed since plan 1 was adopted.",
      "By today's figures it sends 180 referrals a day, and the capacity is 200.",
      "Velocity: “Mid” now has the name “Medium”.",
    ]
  })
}

test "a renamed row is a new setting if another row takes its old name, in any case" {
  play(() => {
    team = team_holding_mid()
    edit_velocity(team, tab => {
      tab.type("Name of setting 2", "Medium")
      add_row(tab, "mid", 120, 12)
    })

    sheet = team.maya.open_tab("/")
    expect badges(sheet) == ["Held"] and planned_names(sheet) == ["mid", "Far", "All"]
    expect marked_in_force(sheet) == ["mid", "Far", "All"]
    expect warning(sheet)[..2] == [
      "Plan 1 is in force, but no longer fits.",
      "By today's figures it sends 210 referrals a day, and the capacity is 200.",
    ]
  })
}

test "the review and the next plan compare a setting that came back with its old figures" {
  play(() => {
    team = team_holding_mid()
    edit_velocity(team, tab => tab.click("Remove setting 2"))
    edit_velocity(team, tab => add_row(tab, "Mid", 100, 12))
    tab = team.maya.open_tab("/")
    tab.click("Review and adopt")
    expect tab.texts(css("dialog li"))
      == ["Velocity Figures were 90 and 11.0 Mid 100 referrals, 12.0 frauds"]
    tab.click("Adopt")
    expect tab.texts(css("tbody tr"))[0] == "Velocity ann Mid Figures were 90 and 11.0 100 12.0"
  })
}
