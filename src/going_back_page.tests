// The button that goes back to an earlier plan, and its confirmation.
import calls { Seen }
import test_tabs { BrowserTab, css }
import server/scenarios { TestClient, kill, start, wait }
import ../share/figures { Settings, setting }
import ./account { signed_in }
import ./days
import ./main { play }
import ./plans { ShownPlan }
import ./readings { adopted, going_back_review, marks, planned_names }
import ./results
import ./samples { march }
import ./sheet
import ./team {
  add_pilot, adopt_draft, change_settings, first_plan, go_back, going_back_to, header, hold,
  remove_result, retire, rows, set_capacity, skip_to, team_with_two_plans, upload,
}

with scenarios, test_tabs

const button = "Go back to this plan"

fn confirmation(client: TestClient, number: Int) -> BrowserTab {
  tab = client.open_tab("/plans/{number}")
  tab.click(button)
  tab
}

// ## Who has the button

test "every plan but the one in force has the button, for an admin too" {
  play(() => {
    team = team_with_two_plans()
    admin = signed_in("admin")
    expect not admin.open_tab("/plans/2").is_visible(button)
    go_back(team.maya, 1)
    expect not admin.open_tab("/plans/3").is_visible(button)
    tab = confirmation(admin, 2)
    tab.click("Go back")
    expect tab.address() == "/plans/4"
    expect tab.texts(css("hgroup .badge")) == ["In force", "Back to plan 2"]
    expect tab.texts(css("dd")) == ["300", "260", "40 to spare", "25.75", "+4.25 vs. plan 3"]
    expect adopted(team.ann, 4) == ["Velocity Mid 90", "Travel Near 110", "Gift cards All 60"]
    expect tab.has_text(css("hgroup"), "Adopted by {admin.send(Server.account.me()).name} on")
  })
}

test "an engineer has no button, and her request to go back is refused" {
  play(() => {
    team = team_with_two_plans()
    expect team.maya.open_tab("/plans/1").is_visible(button)
    expect not team.ann.open_tab("/plans/1").is_visible(button)
    expect team.ann.send(going_back_to(team.maya, 1)) fails e and e.kind is :forbidden
    expect marks(team.ann) == [none, none]
  })
}

// ## Confirming and canceling

test "a manager goes back once, even if the reply is lost, and the sheet stays as it was" {
  play(() => {
    team = team_with_two_plans()
    before = [1, 2].map(number => team.ann.send(Server.plans.one(number)))
    tab = confirmation(team.maya, 1)
    expect tab.is_focused(css("dialog hgroup"))
    expect tab.texts(css("dialog li")) == ["Travel Was “Near” Far 30 referrals, 3.0 frauds"]
    expect tab.texts(css("dialog p")) == [
      "Its settings would be adopted as plan 3. By today's figures, that uses 180 of 300 daily reviews, and should catch 21.5 frauds.",
      "By measured figures, it sends 208 referrals a day and catches 21.71 frauds.",
    ]

    tab.type("Note for the team (optional)", "Queue too long")
    tab.set_network(each(:ok, :lost_reply(1)))
    tab.click("Go back")
    wait(10s)
    expect tab.address() == "/plans/3" and tab.count(css("dialog")) == 0
    if each(false, true) {
      kill()
      start([])
      tab.reload()
    }

    expect tab.texts(css("hgroup .badge")) == ["In force", "Back to plan 1"]
    expect tab.is_visible("Adopted by maya on Mar 10, 2027, 12:00 PM")
    expect tab.is_visible("Queue too long")
    expect tab.texts(css("dd")) == ["300", "180", "120 to spare", "21.5", "−4.25 vs. plan 2"]
    expect adopted(team.ann, 3) == first_plan and marks(team.ann) == [1, none, none]
    for plan in before {
      expect team.ann.send(Server.plans.one(plan.number))
        == ShownPlan { ..plan, is_in_force: false }
    }

    tab.click("Sheet")
    expect tab.value("Daily capacity") == "300" and planned_names(tab) == ["Mid", "Near", "All"]
    expect tab.texts(css(".tile:has(.in-force) .name")) == ["Mid", "Far", "All"]
    expect team.ann.send(Server.sheet.show()).held_ids.is_empty()
  })
}

test "canceling the confirmation changes nothing" {
  play(() => {
    team = team_with_two_plans()
    tab = confirmation(team.maya, 1)
    tab.click("Cancel")
    expect tab.count(css("dialog")) == 0 and marks(team.ann) == [none, none]
    expect team.ann.send(Server.plans.one(2)).is_in_force
  })
}

test "a plan that's adopted after the confirmation opens stops every press, until it's reopened" {
  play(() => {
    team = team_with_two_plans()
    (tab, admin) = (confirmation(team.maya, 1), signed_in("admin"))
    set_capacity(admin, 400)
    adopt_draft(admin)
    wait(each(0s, 1h))
    for _ in 0..2 {
      tab.click("Go back")
      expect tab.has_text(css("dialog"), "Things have changed since you opened this")
      expect marks(team.ann) == [none, none, none]
    }

    tab.click("Cancel")
    tab.click(button)
    expect tab.texts(css("dialog li")) == [
      "Velocity Was “High” Mid 90 referrals, 11.0 frauds",
      "Travel Was “Near” Far 30 referrals, 3.0 frauds",
    ]

    tab.click("Go back")
    expect tab.address() == "/plans/4"
  })
}

// ## The changes and the totals

test "the confirmation shows new figures, and the rules that have come or gone" {
  play(() => {
    team = team_with_two_plans()
    change_settings(team.ann, team.velocity, [setting(2, "Mid", 118, 11.71)])
    retire(team.bo, team.gift_cards)
    _ = add_pilot(team.bo)
    tab = confirmation(team.maya, 1)
    expect tab.has_text(css("dialog"), "uses 153 of 300 daily reviews, and should catch 15.71")
    expect tab.texts(css("dialog li, dialog p.muted")) == [
      "Velocity Figures were 90 and 11.0 Mid 118 referrals, 11.71 frauds",
      "Travel Was “Near” Far 30 referrals, 3.0 frauds",
      "Pilot Added On 5 referrals, 1.0 frauds",
      "Gift cards Retired",
      "Not in plan 1, so at the lightest setting unless held: Pilot",
      "Retired since plan 1, so left out: Gift cards",
    ]
  })
}

fn totals_in(tab: BrowserTab) -> List<Text> { tab.texts(css("dialog hgroup p, dialog .alert")) }

test "the confirmation warns of an excess by measured figures, which doesn't stop her" {
  play(() => {
    team = team_with_two_plans()
    tab = confirmation(team.maya, 1)
    expect totals_in(tab) == [
      "Its settings would be adopted as plan 3. By today's figures, that uses 180 of 300 daily reviews, and should catch 21.5 frauds.",
      "By measured figures, it sends 208 referrals a day and catches 21.71 frauds.",
    ]

    tab.click("Cancel")
    set_capacity(team.maya, 200)
    tab.click(button)
    expect totals_in(tab) == [
      "Its settings would be adopted as plan 3. By today's figures, that uses 180 of 200 daily reviews, and should catch 21.5 frauds.",
      "By measured figures, it sends 208 referrals a day and catches 21.71 frauds. That's 8 over capacity.",
    ]

    tab.click("Go back")
    expect tab.address() == "/plans/3" and adopted(team.ann, 3) == first_plan

    // Near has no measured figures, so it counts at Bo's.
    set_capacity(team.maya, 270)
    expect totals_in(confirmation(team.maya, 2)) == [
      "Its settings would be adopted as plan 4. By today's figures, that uses 260 of 270 daily reviews, and should catch 25.75 frauds.",
      "By measured figures, it sends 282 referrals a day and catches 25.96 frauds. That's 12 over capacity.",
    ]
  })
}

test "the confirmation has no measured totals if none of its settings is measured" {
  play(() => {
    team = team_with_two_plans()
    team.maya.send(Server.results.remove_day(Seen.of(team.maya.send(Server.days.one(march(2))))))
    expect totals_in(confirmation(team.maya, 1)) == [
      "Its settings would be adopted as plan 3. By today's figures, that uses 180 of 300 daily reviews, and should catch 21.5 frauds.",
    ]
  })
}

type Spare = Int where 0 <= it <= 40
type Since = lost_result | new_results | new_figures | new_rule | retirement

// All that a dialog says of its plan's totals, and each warning that it gives.
fn figures_in(tab: BrowserTab) -> (Text, List<Text>) {
  heading = tab.texts(css("dialog hgroup p")).join("")
  totals = heading.cut_text(" uses ").1 else panic("it gives no totals")
  (Text(totals.cut_text(" frauds.").0), tab.texts(css("dialog .alert")))
}

test "going back shows the same totals and warning as adopting those settings would" (
  to_second: Bool,
  since: Set<Since>,
  spare: Spare,
) {
  set_time_limit(5m)
  play(() => {
    team = team_with_two_plans()
    skip_to(march(20))
    set_capacity(team.maya, 1_000)
    adopt_draft(team.maya)
    for change in since {
      match change {
        :lost_result => remove_result(team.maya, 6, team.velocity)
        :new_results => _ = upload(team.maya, header + rows("Travel", 11, 17, 125, 6))
        :new_figures => change_settings(team.bo, team.gift_cards, [setting(3, "All", 45, 7.25)])
        :new_rule => _ = add_pilot(team.bo)
        :retirement => retire(team.bo, team.travel)
      }
    }

    number = if to_second { 2 } else { 1 }
    lines = going_back_review(team.maya, number).proposal.lines
    set_capacity(team.maya, lines.sum(line => Int(line.setting.referrals)) + spare)
    tab = confirmation(team.maya, number)
    going_back = figures_in(tab)
    tab.click("Cancel")

    for line in lines { hold(team.maya, line.rule_id, line.setting.id) }

    tab.click("Sheet")
    tab.click("Review and adopt")
    expect going_back == figures_in(tab)
  })
}

// ## What stands in the way

test "the confirmation says what stands in the way" {
  play(() => {
    team = team_with_two_plans()
    set_capacity(team.maya, 170)
    tab = confirmation(team.maya, 1)
    expect tab.is_visible("This plan is 10 over capacity, so it can't be adopted.")
    expect tab.is_disabled("Go back")

    tab.click("Cancel")
    set_capacity(team.maya, 400)
    hold(team.maya, team.velocity, 3)
    change_settings(team.bo, team.travel, [setting(2, "Near", 110, 7.25)])
    tab.click(button)
    expect tab.is_disabled("Go back")
      and tab.texts(css("dialog li")) == [
        "Velocity is held at “High”. Release it on the sheet first.",
        "Travel no longer has “Far”. Its engineer can add it back.",
      ]
  })
}

test "a confirmation that's over capacity says so between its totals, and asks for no note" {
  play(() => {
    team = team_with_two_plans()
    set_capacity(team.maya, 170)
    tab = confirmation(team.maya, 1)
    expect tab.texts(css("dialog p, dialog li")) == [
      "Its settings would be adopted as plan 3. By today's figures, that uses 180 of 170 daily reviews, and should catch 21.5 frauds.",
      "This plan is 10 over capacity, so it can't be adopted.",
      "By measured figures, it sends 208 referrals a day and catches 21.71 frauds. That's 38 over capacity.",
      "Travel Was “Near” Far 30 referrals, 3.0 frauds",
    ]
    expect tab.count(css("dialog textarea")) == 0 and tab.is_disabled("Go back")
  })
}

test "the confirmation gives the name that brings back a setting that was renamed and removed" {
  play(() => {
    team = team_with_two_plans()
    (near, far) = (setting(2, "Near", 110, 7.25), setting(3, "Far", 30, 3))
    change_settings(team.bo, team.travel, [near, setting(1, "Abroad", 30, 3)])
    for settings in [Settings([near]), Settings([near, far])] {
      change_settings(team.bo, team.travel, settings)
      tab = confirmation(team.maya, 1)
      expect tab.is_disabled("Go back")
        and tab.texts(css("dialog li")) == [
          "Travel no longer has “Far”, which was last named “Abroad”. Adding “Abroad” brings it back.",
        ]
    }

    change_settings(team.bo, team.travel, [near, far, setting(4, "Abroad", 30, 3)])
    tab = confirmation(team.maya, 1)
    tab.click("Go back")
    expect adopted(team.ann, 3) == ["Velocity Mid 90", "Travel Abroad 30", "Gift cards All 60"]
    expect tab.texts(css("dd")) == ["300", "180", "120 to spare", "21.5", "−4.25 vs. plan 2"]
  })
}
