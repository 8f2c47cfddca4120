import test_tabs { css }
import server/scenarios
import ../share/figures { Referrals }
import ./main { play }
import ./samples { Drawn, drawn_rule }
import ./team { change_settings, hold, new_team }

with scenarios, test_tabs

test "the steps are listed in order, with what more capacity would buy" {
  play(() => {
    tab = new_team().ann.open_tab("/")
    tab.click("Steps by yield")
    expect tab.has_text(css("main"), "the rules send 70 referrals and catch 9.0 frauds")
    expect tab.texts(css("tbody tr")) == [
      "1. Gift cards Off → All 12.5 per 100 +60 130 in all +7.5 16.5 in all Taken",
      "2. Velocity Low → Mid 10.0 per 100 +50 180 in all +5.0 21.5 in all Taken",
      "3. Travel Far → Near 5.3 per 100 +80 260 in all +4.25 25.75 in all Would be 60 over",
      "4. Velocity Mid → High 2.0 per 100 +100 360 in all +2.0 27.75 in all Would be 160 over",
    ]
  })
}

test "a better step that didn't fit comes after the one that was taken in its place" {
  play(() => {
    steps = new_team(capacity: 120).ann.send(Server.ranking.show()).steps
    expect steps.map(it => "{it.step.to.name} {it.is_taken}")
      == ["Mid true", "All false", "Near false", "High false"]
  })
}

// The plot is 250 wide for 400 referrals, and 120 high for 30 frauds, measured from its top.
test "the chart has the steps, the capacity and the draft in their places" {
  play(() => {
    team = new_team()
    hold(team.maya, team.gift_cards, 1)
    tab = team.ann.open_tab("/")
    expect tab.texts(css(".across text")) == ["0", "100", "200", "300", "400"]
    expect tab.texts(css(".up text")) == ["0", "10", "20", "30"]
    expect tab.attribute(css("polyline.taken"), "points") == "43.8,84.0 81.3,54.0 112.5,34.0"
    expect tab.attribute(css("polyline.beyond"), "points") == "112.5,34.0 162.5,17.0 225.0,9.0"
    expect tab.attribute(css("line.capacity"), "x1") == "125"
    expect tab.attribute(css("circle.draft"), "cx") == "75"
    expect tab.attribute(css("circle.draft"), "cy") == "64"
  })
}

test "until a capacity is entered, no step is said to be over it" {
  play(() => {
    tab = new_team(capacity: none).ann.open_tab("/?show=steps")
    expect tab.texts(css("tbody .status")) == List.filled(4, Text("No capacity yet"))
  })
}

test "the sheet compares its figures with a capacity only if there is one" (drawn: Drawn) {
  set_time_limit(5m)
  capacity: Referrals? = each(none, 0, 100)
  play(() => {
    team = new_team(capacity: capacity)
    change_settings(team.ann, team.velocity, drawn_rule(drawn))
    for address in ["/", "/?show=steps"] {
      shown = team.maya.open_tab(address).screen()
      expect (shown.contains(" over") or shown.contains("to spare")) == (capacity is not none)
    }
  })
}
