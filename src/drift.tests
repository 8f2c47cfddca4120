import test_tabs { css }
import server/scenarios { becomes_true }
import ../share/figures { RuleDetails, setting }
import ./main { play }
import ./rules
import ./team { adopt_draft, change_settings, new_team, retire, set_capacity, velocity }

with scenarios, test_tabs

test "everyone is told how the rules have moved from the plan in force" {
  play(() => {
    team = new_team()
    adopt_draft(team.maya)
    change_settings(team.ann, team.velocity, [setting(2, "Mid", 170, 12)])
    change_settings(team.bo, team.travel, [setting(5, "Abroad", 1, 1)])
    retire(team.bo, team.gift_cards)
    _ = team.bo.send(Server.rules.add(RuleDetails { ..velocity(), name: "Night" }))

    tab = team.ann.open_tab(each("/", "/plans/1"))
    expect tab.texts(css(".drift strong, .drift p, .drift li")) == [
      "The rules have changed since plan 1 was adopted.",
      "By today's figures it sends 200 referrals a day, and the capacity is 200.",
      "Velocity: “Mid” now sends 170 (was 90) and catches 12.0 (was 11.0).",
      "Travel: “Far” has been removed, and is counted as it was.",
      "Night: not in that plan, so it isn't counted.",
      "Gift cards: retired, so it isn't counted.",
    ]
  })
}

test "a setting that's only renamed counts as changed" {
  play(() => {
    team = new_team()
    adopt_draft(team.maya)
    change_settings(team.bo, team.travel, [setting(1, "Abroad", 30, 3)])
    tab = team.maya.open_tab("/")
    expect tab.texts(css(".drift li")) == ["Travel: “Far” now has the name “Abroad”."]
    tab.click("Review and adopt")
    expect tab.texts(css("dialog li")) == ["Travel Was “Far” Abroad 30 referrals, 3.0 frauds"]
  })
}

test "a cut in capacity brings a warning, until a plan that fits is adopted" {
  play(() => {
    team = new_team()
    adopt_draft(team.maya)
    tab = team.ann.open_tab("/")
    expect tab.count(css(".drift")) == 0
    set_capacity(team.maya, 179)
    expect becomes_true(5s, () => tab.is_visible("Plan 1 is in force, but no longer fits."))
    adopt_draft(team.maya)
    expect becomes_true(5s, () => tab.count(css(".drift")) == 0)
  })
}

test "the setting in force is marked, whatever the draft has" {
  play(() => {
    team = new_team()
    adopt_draft(team.maya)
    set_capacity(team.maya, 900)
    tab = team.ann.open_tab("/")
    expect tab.texts(css(".tile:has(.in-force) .name")) == ["Mid", "Far", "All"]
    tab.click("Rules")
    expect tab.texts(css("tbody strong")) == ["All", "Far", "Mid"]
    tab.click("Velocity")
    expect tab.texts(css("tbody tr:has(.badge) strong")) == ["Mid"]
  })
}

test "a plan that has been replaced carries no warning" {
  play(() => {
    team = new_team()
    adopt_draft(team.maya)
    set_capacity(team.maya, 300)
    adopt_draft(team.maya)
    set_capacity(team.maya, 100)
    expect team.ann.open_tab("/plans/1").count(css(".drift")) == 0
    expect team.ann.open_tab("/plans/2").count(css(".drift")) == 1
  })
}

test "the sheet still warns when the last rule is retired" {
  play(() => {
    team = new_team()
    adopt_draft(team.maya)
    retire(team.ann, team.velocity)
    retire(team.bo, team.travel)
    retire(team.bo, team.gift_cards)
    expect team.maya.open_tab("/").is_visible("The rules have changed since plan 1 was adopted.")
  })
}

test "each view of the sheet, and the plan in force, warns of just the rules that were retired" (
  is_retired: (Bool, Bool, Bool),
) {
  set_time_limit(5m)
  play(() => {
    team = new_team()
    adopt_draft(team.maya)
    var names = List<Text>()
    for (engineer, id, name, goes) in [
      (team.ann, team.velocity, "Velocity", is_retired.0),
      (team.bo, team.travel, "Travel", is_retired.1),
      (team.bo, team.gift_cards, "Gift cards", is_retired.2),
    ] {
      if not goes { continue }
      retire(engineer, id)
      names.push(name)
    }

    for person in [team.maya, team.ann] {
      for address in ["/", "/?show=steps", "/plans/1"] {
        expect person.open_tab(address).texts(css(".drift li a")) == names
      }
    }
  })
}
