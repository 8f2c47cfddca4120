import calls { Seen }
import test_tabs { css }
import server/scenarios { wait }
import ../share/figures { RuleDetails, setting }
import ./handover { Ownership }
import ./main { play }
import ./people { id_of }
import ./rules
import ./team {
  adopt_draft, change_settings, go_back, manager, new_team, rename, retire, set_capacity,
  team_with_two_plans,
}

with scenarios, test_tabs

test "before any plan is adopted, the screens say so" {
  play(() => {
    tab = manager().open_tab("/plans")
    expect tab.is_visible("No plan has been adopted yet")
    tab.visit("/plans/1")
    expect tab.is_visible("There's no such plan.")
  })
}

test "each plan shows its own figures, and what changed since the one before" {
  play(() => {
    team = new_team()
    adopt_draft(team.maya)
    wait(1h)
    retire(team.bo, team.gift_cards)
    change_settings(team.bo, team.travel, [setting(1, "Far", 35, 3.5)])
    _ = team.ann.send(Server.rules.add(RuleDetails {
      name: "Night",
      settings: [setting(1, "On", 5, 0.25)],
    }))

    set_capacity(team.maya, 1_200)
    adopt_draft(manager("omar"))

    tab = team.ann.open_tab("/plans")
    expect tab.texts(css("tbody tr")) == [
      "Plan 2 In force Mar 1, 2027, 10:00 AM omar 1,200 230 16.75",
      "Plan 1 Mar 1, 2027, 9:00 AM maya 200 180 21.5",
    ]

    tab.click("Plan 1")
    expect tab.texts(css("dd")) == ["200", "180", "20 to spare", "21.5"]
    expect tab.texts(css("tbody tr"))
      == ["Velocity ann Mid 90 11.0", "Travel bo Far 30 3.0", "Gift cards bo All 60 7.5"]

    tab.click("Replaced by plan 2")
    expect tab.texts(css("dd")) == ["1,200", "230", "970 to spare", "16.75", "−4.75 vs. plan 1"]
    expect tab.texts(css("tbody tr")) == [
      "Velocity ann High Was “Mid” 190 13.0",
      "Travel bo Far Figures were 30 and 3.0 35 3.5",
      "Night ann On Added 5 0.25",
    ]
    expect tab.is_visible("Retired since plan 1: Gift cards")
  })
}

test "a plan downloads with the figures that it was adopted with" {
  play(() => {
    team = new_team()
    adopt_draft(team.maya)
    change_settings(team.bo, team.travel, [setting(1, "Far", 35, 3.5)])
    tab = team.ann.open_tab("/plans/1")
    tab.click("Download CSV")
    expect tab.downloads()[0].text().lines()[1..].join("; ")
      == "Velocity,ann,Mid,90,11.00; Travel,bo,Far,30,3.00; Gift cards,bo,All,60,7.50"
  })
}

test "a plan that went back is marked with a link, on its page and in the list" {
  set_time_limit(2m)
  play(() => {
    team = team_with_two_plans()
    go_back(team.maya, 1)
    tab = team.ann.open_tab("/plans")
    expect tab.texts(css("tbody tr")) == [
      "Plan 3 In force Back to plan 1 Mar 10, 2027, 12:00 PM maya 300 180 21.5",
      "Plan 2 Mar 10, 2027, 9:00 AM maya 300 260 25.75",
      "Plan 1 Mar 1, 2027, 9:00 AM maya 200 180 21.5",
    ]

    // Measuring moves this test to a real browser, where the row's own link could cover the mark's.
    expect not tab.bounding_box("Back to plan 1").overlaps(tab.bounding_box("Plan 3"))
    tab.click("Back to plan 1")
    expect tab.address() == "/plans/1" and tab.texts(css("hgroup .badge")) == ["Replaced by plan 2"]
    tab.click("Replaced by plan 2")
    expect tab.texts(css("hgroup .badge")) == ["Replaced by plan 3"]
    tab.click("Replaced by plan 3")
    expect tab.texts(css("hgroup .badge")) == ["In force", "Back to plan 1"]
    tab.click("Back to plan 1")
    expect tab.address() == "/plans/1"
  })
}

test "a plan that went back downloads as any other does" {
  play(() => {
    team = team_with_two_plans()
    go_back(team.maya, 1)
    tab = team.ann.open_tab("/plans/3")
    tab.click("Download CSV")
    expect tab.downloads()[0].text().lines()[1..].join("; ")
      == "Velocity,ann,Mid,90,11.00; Travel,bo,Far,30,3.00; Gift cards,bo,All,60,7.50"
  })
}

test "a download has the names as they were adopted, written so that Excel reads them" {
  play(() => {
    team = team_with_two_plans()
    ownership = Ownership { rule_id: team.travel, owner_id: id_of(team.maya, "bo") }
    team.maya.send(Server.handover.give(Seen.of(ownership), id_of(team.maya, "ann")))
    rename(team.ann, team.travel, `Café, "late"`)
    go_back(team.maya, 1)
    tab = team.maya.open_tab("/plans/3")
    tab.click("Download CSV")
    lines = [
      "Rule,Engineer,Setting,Referrals a day,Frauds caught a day",
      "Velocity,ann,Mid,90,11.00",
      `"Café, ""late""",ann,Far,30,3.00`,
      "Gift cards,bo,All,60,7.50",
    ]
    expect tab.downloads()[0].name == "plan-3.csv"
    expect tab.downloads()[0].body == concat(["\u{feff}", lines.join("\r\n"), "\r\n"])

    tab.visit("/plans/1")
    expect tab.texts(css("tbody tr"))[1] == "Travel bo Far 30 3.0"
  })
}
