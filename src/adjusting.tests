import test_tabs { css }
import server/scenarios { becomes_true, kill, start }
import ../share/figures { setting }
import ./main { play }
import ./readings { planned_names, totals }
import ./sheet
import ./team { change_settings, hold, new_team, restore, retire }

with scenarios, test_tabs

test "a hold moves only its own rule, until the manager has the others refitted" {
  play(() => {
    tab = new_team().maya.open_tab("/")
    tab.click("Travel: Near")
    expect planned_names(tab) == ["Mid", "Near", "All"]
    expect totals(tab) == ["260", "60 over capacity", "25.75", "+4.25 vs. suggested"]

    tab.click("Refit the other rules")
    expect planned_names(tab) == ["Mid", "Near", "Off"]
    expect totals(tab) == ["200", "0 to spare", "18.25", "−3.25 vs. suggested"]
    expect tab.texts(css("tbody .badge")) == ["Held", "Refitted"]

    tab.click("Release all")
    expect planned_names(tab) == ["Mid", "Far", "All"]
      and totals(tab) == ["180", "20 to spare", "21.5"]
  })
}

test "holds outlast a restart, and each can be released" {
  play(() => {
    team = new_team()
    hold(team.maya, team.velocity, 1)
    hold(team.maya, team.gift_cards, 2)
    kill()
    start([])
    tab = team.maya.open_tab("/")
    expect planned_names(tab) == ["Low", "Far", "Large"]
    expect tab.texts(css(".tile:has(.suggested) .name")) == ["Mid", "Far", "All"]
    tab.click("Release Velocity")
    expect planned_names(tab) == ["Mid", "Far", "Large"]
  })
}

test "if a held setting is removed, its rule goes back to the suggestion and says so" {
  play(() => {
    team = new_team()
    tab = team.maya.open_tab("/")
    tab.click("Velocity: High")
    change_settings(team.ann, team.velocity, [setting(1, "Low", 40, 6), setting(9, "Max", 400, 14)])
    expect becomes_true(5s, () => tab.is_visible("Held setting removed"))
    expect planned_names(tab) == ["Low", "Far", "All"]
  })
}

test "a setting that has gone can't be held from an old screen" {
  play(() => {
    team = new_team()
    retire(team.bo, team.travel)
    expect hold(team.maya, team.travel, 1) fails e and e.message.contains("retired")
    expect hold(team.maya, team.velocity, 9) fails e and e.message.contains("removed")
  })
}

test "an engineer sees the manager's holds, and can't make or undo any" {
  play(() => {
    team = new_team()
    hold(team.maya, team.velocity, 1)
    tab = team.ann.open_tab("/")
    expect planned_names(tab) == ["Low", "Far", "All"]
    expect tab.count(css("tbody button, aside button, aside input")) == 0
    for call in [
      Server.sheet.choose(team.velocity, 3),
      Server.sheet.release([team.velocity]),
      Server.sheet.set_refits(true),
    ] {
      expect team.ann.send(call) fails e and e.kind is :forbidden
    }
  })
}

test "a rule that was retired when all were released comes back without its hold" {
  play(() => {
    team = new_team()
    hold(team.maya, team.velocity, 1)
    hold(team.maya, team.travel, 2)
    retire(team.bo, team.travel)
    team.maya.open_tab("/").click("Release all")
    restore(team.bo, team.travel)
    expect planned_names(team.maya.open_tab("/")) == ["Mid", "Far", "All"]
  })
}

type Fate = never_held | stays_held | loses_setting | is_retired

test "after “Release all”, every rule follows the suggestion, whatever became of it" (
  velocity: Fate,
  travel: Fate,
) {
  set_time_limit(5m)
  play(() => {
    team = new_team()
    fates = [(team.ann, team.velocity, velocity), (team.bo, team.travel, travel)]
    hold(team.maya, team.gift_cards, 1)
    for (engineer, id, fate) in fates {
      if fate is not :never_held { hold(team.maya, id, 2) }
      if fate is :loses_setting { change_settings(engineer, id, [setting(1, "Only", 5, 1)]) }
      if fate is :is_retired { retire(engineer, id) }
    }

    team.maya.open_tab("/").click("Release all")
    for (engineer, id, _) in fates { restore(engineer, id) }
    expect team.maya.send(Server.sheet.show()).rules.map(rule => rule.reason)
      == [:suggested, :suggested, :suggested]
  })
}
