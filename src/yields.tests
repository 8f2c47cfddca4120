// What the sheet and a rule's page say that each setting adds.
import test_tabs { css }
import server/scenarios { wait }
import ../share/figures { setting }
import ./main { play }
import ./rules
import ./samples { Drawn, drawn_rule }
import ./team { change_settings, new_team }

with scenarios, test_tabs

test "a setting after a poor one is measured from the one that catches most" {
  play(() => {
    team = new_team()
    change_settings(team.ann, team.velocity, [
      setting(1, "A", 100, 10),
      setting(2, "B", 100, 2),
      setting(3, "C", 110, 5),
      setting(4, "D", 150, 12),
    ])

    tab = team.ann.open_tab("/")
    expect tab.texts(css("tbody tr:first-child .tile")) == [
      "A 100 referrals 10.0 frauds lightest",
      "B 100 referrals +0 2.0 frauds −8.0 no gain",
      "C 110 referrals +10 5.0 frauds −5.0 no gain from A",
      "D 150 referrals +50 12.0 frauds +2.0 4.0 per 100 from A",
    ]

    tab.click("Velocity")
    expect tab.texts(css("tbody tr")) == [
      "A 100 10.0 – – –",
      "B 100 2.0 +0 −8.0 no gain",
      "C 110 5.0 +10 −5.0 no gain from A",
      "D 150 12.0 +50 +2.0 4.0 per 100 from A",
    ]
  })
}

test "of two settings that catch as much, the next is measured from the earlier" {
  play(() => {
    team = new_team()
    tied = [setting(1, "P", 10, 5), setting(2, "Q", 20, 5), setting(3, "R", 30, 8)]
    tab = team.maya.open_tab("/")
    change_settings(team.ann, team.velocity, tied)
    wait(5s)
    expect tab.texts(css("tbody tr:first-child .tile"))[1..] == [
      "Q 20 referrals +10 5.0 frauds +0.0 no gain",
      "R 30 referrals +20 8.0 frauds +3.0 15.0 per 100 from P",
    ]
    expect tab.texts(css("tbody tr:last-child .tile"))[2]
      == "All 60 referrals +35 7.5 frauds +7.0 20.0 per 100"

    tab.click("Velocity")
    expect tab.texts(css("tbody tr"))[1..]
      == ["Q 20 5.0 +10 +0.0 no gain", "R 30 8.0 +20 +3.0 15.0 per 100 from P"]
    tab.visit("/rules/{team.gift_cards}")
    expect tab.texts(css("tbody tr"))[2] == "All 60 7.5 +35 +7.0 20.0 per 100"
  })
}

test "a setting shows a gain just if none before it catches as much" (drawn: Drawn) {
  set_time_limit(5m)
  play(() => {
    team = new_team()
    change_settings(team.ann, team.velocity, drawn_rule(drawn))
    settings = team.ann.send(Server.rules.one(team.velocity)).details.settings
    tiles = team.ann.open_tab("/").texts(css("tbody tr:first-child .tile"))
    rows = team.ann.open_tab("/rules/{team.velocity}").texts(css("tbody tr"))
    for i in 1..settings.size {
      gains = settings[..i].all(earlier => earlier.frauds < settings[i].frauds)
      for shown in [tiles[i], rows[i]] {
        expect shown.contains("per 100") == gains and shown.contains("no gain") != gains
      }
    }
  })
}
