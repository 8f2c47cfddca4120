import test_tabs { BrowserTab, css }
import server/scenarios { becomes_true }
import ../share/figures { Frauds, FraudsCaught, setting }
import ./main { play }
import ./readings { planned_names, totals }
import ./samples { Small }
import ./team { change_settings, manager, new_team, retire }

with scenarios, test_tabs

test "an empty sheet says what to do first" {
  play(() => {
    expect manager().open_tab("/").is_visible("There are no rules to tune yet")
  })
}

test "the suggestion follows the capacity that the manager enters" {
  play(() => {
    tab = new_team(capacity: none).maya.open_tab("/")
    expect planned_names(tab) == ["Low", "Far", "Off"]
      and totals(tab) == ["70", "No capacity yet", "9.0"]

    tab.type("Daily capacity", "200")
    tab.click("Set")
    expect planned_names(tab) == ["Mid", "Far", "All"]
      and totals(tab) == ["180", "20 to spare", "21.5"]
    expect tab.attribute(css("[role=meter]"), "aria-valuetext") == "180 of 200"

    tab.type("Daily capacity", "260")
    tab.click("Set")
    expect planned_names(tab) == ["Mid", "Near", "All"]
      and totals(tab) == ["260", "0 to spare", "25.75"]

    tab.type("Daily capacity", "69")
    tab.click("Set")
    expect totals(tab) == ["70", "1 over capacity", "9.0"]
    expect tab.has_text(css("aside"), "Even the lightest settings send 70 referrals a day.")
  })
}

test "the sheet shows each setting's extra referrals, extra frauds and yield" {
  play(() => {
    tab = new_team().ann.open_tab("/")
    expect tab.texts(css("tbody tr:first-child .tile")) == [
      "Low 40 referrals 6.0 frauds lightest",
      "Mid 90 referrals +50 11.0 frauds +5.0 10.0 per 100",
      "High 190 referrals +100 13.0 frauds +2.0 2.0 per 100",
    ]
  })
}

test "the sheet follows the engineers' changes" {
  play(() => {
    team = new_team()
    tab = team.maya.open_tab("/")
    change_settings(team.bo, team.travel, [setting(1, "Far", 30, 3), setting(2, "Near", 50, 7)])
    expect becomes_true(5s, () => planned_names(tab) == ["Mid", "Near", "All"])
    retire(team.ann, team.velocity)
    expect becomes_true(5s, () => totals(tab) == ["110", "90 to spare", "14.5"])
  })
}

test "only a manager sets the capacity, and not from an old screen" {
  play(() => {
    team = new_team()
    expect not team.ann.open_tab("/").is_visible("Set")
    expect team.ann.send(Server.sheet.set_capacity(Edit.of(200, 900))) fails e
      and e.kind is :forbidden
    expect team.maya.send(Server.sheet.set_capacity(Edit.of(150, 900))) fails e
      and e.code == "changed_elsewhere"
  })
}

test "the bar shows the share of the capacity that's used, and any excess" {
  play(() => {
    (capacity, within, over) = each((200, "90", "0"), (56, "80", "20"))
    tab = new_team(Referrals(capacity)).ann.open_tab("/")
    expect tab.attribute(css(".meter .within"), "style") == "width: {within}%;"
    expect tab.attribute(css(".meter .over"), "style") == "width: {over}%;"
  })
}

test "a small yield isn't rounded to nothing" {
  play(() => {
    team = new_team()
    change_settings(team.bo, team.travel, [setting(1, "Off", 0, 0), setting(2, "On", 2_500, 1)])
    expect team.ann.open_tab("/").is_visible("0.04 per 100")
  })
}

test "a yield too small for two decimals is still shown as a gain" {
  play(() => {
    team = new_team()
    change_settings(team.bo, team.travel, [setting(1, "Off", 0, 0), setting(2, "On", 3_000, 0.14)])
    expect team.ann.open_tab("/").is_visible("under 0.01 per 100")
  })
}

test "a yield is shown to within its last digit, and never as zero if there's a gain" (
  hundredths: Small,
) {
  set_time_limit(5m)
  referrals: Referrals = each(3, 70, 900, 25_000, 1_000_000)
  play(() => {
    team = new_team()
    on = setting(2, "On", referrals, FraudsCaught(Frauds.units(hundredths)))
    change_settings(team.ann, team.velocity, [setting(1, "Off", 0, 0), on])
    shown = team.ann.open_tab("/").texts(css("tbody tr:first-child .foot b"))[0]
    exact = F64(hundredths) / F64(referrals)
    if hundredths == 0 {
      expect shown == "no gain"
    } else if shown == "under 0.01 per 100" {
      expect exact < 0.01
    } else {
      rounded = shown.strip_suffix(" per 100")?.to_float() else panic("that isn't a yield")
      expect rounded > 0.0 and (rounded - exact).abs() < if exact < 1.0 { 0.0051 } else { 0.051 }
    }
  })
}
