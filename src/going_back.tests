import json
import tasks
import test_tabs { BrowserTab, css }
import server/backend { fake_user }
import server/scenarios { TestClient, kill, start, wait }
import ../share/figures { RuleDetails, Settings, setting }
import ./account { signed_in }
import ./days
import ./main { play }
import ./plans { ShownPlan }
import ./readings { adopted, going_back_review, marks, measured, planned_names }
import ./results
import ./rules
import ./samples { march }
import ./team {
  Team, add_pilot, adopt_draft, adopting, change_settings, enter, go_back, going_back_to, header,
  hold, manager, remove_result, rename, retire, rows, save_velocity, set_capacity, skip_to,
  state_that_adopted, team_with_two_plans, upload, velocity,
}
import ./sheet

with scenarios

const first_plan: List<Text> = ["Velocity Mid 90", "Travel Far 30", "Gift cards All 60"]

fn expect_refusal(team: Team, number: Int, message: Str) {
  (sheet_before, plans_before) = (team.ann.send(Server.sheet.show()), marks(team.ann))
  expect go_back(team.maya, number) fails e and e.message == message
  expect team.ann.send(Server.sheet.show()) == sheet_before and marks(team.ann) == plans_before
}

test "the new plan has today's figures and names, and leaves out a retired rule" {
  play(() => {
    team = team_with_two_plans()
    change_settings(team.bo, team.travel, [setting(2, "Near", 20, 1), setting(1, "Abroad", 45, 3)])
    rename(team.ann, team.velocity, "Speed")
    retire(team.bo, team.gift_cards)
    go_back(team.maya, 1)
    expect adopted(team.ann, 3) == ["Speed Mid 90", "Travel Abroad 45"]
    expect adopted(team.ann, 1) == first_plan and marks(team.ann) == [1, none, none]
  })
}

test "a rule that the earlier plan doesn't have is at its lightest, unless it's held" {
  play(() => {
    team = team_with_two_plans()
    night = team.ann.send(Server.rules.add(RuleDetails { ..velocity(), name: "Night" }))
    adopt_draft(team.maya)
    expect adopted(team.ann, 3)[3] == "Night Mid 90"
    go_back(team.maya, 1)
    expect adopted(team.ann, 4) == first_plan + ["Night Low 40"]
    hold(team.maya, night, 2)
    go_back(team.maya, 1)
    expect adopted(team.ann, 5) == first_plan + ["Night Mid 90"]
  })
}

test "going back can use all of today's capacity, by today's figures, but no more" {
  play(() => {
    team = team_with_two_plans()
    change_settings(team.bo, team.travel, [setting(1, "Far", 40, 3)])
    set_capacity(team.maya, 189)
    expect_refusal(team, 1, "This plan is 1 over capacity, so it can't be adopted.")
    set_capacity(team.maya, 190)
    go_back(team.maya, 1)
    expect team.ann.send(Server.plans.one(3)).capacity == 190
  })
}

test "going back never overrules a hold, and leaves the holds that agree with it" {
  play(() => {
    team = team_with_two_plans()
    hold(team.maya, team.velocity, 2)
    hold(team.maya, team.travel, 2)
    expect_refusal(team, 1, "Travel is held at “Near”. Release it on the sheet first.")

    // A hold on a setting that has gone holds nothing.
    change_settings(team.bo, team.travel, [setting(1, "Far", 30, 3)])
    go_back(team.maya, 1)
    expect adopted(team.ann, 3) == first_plan
    expect team.ann.send(Server.sheet.show()).held_ids == [team.velocity, team.travel]
  })
}

test "going back waits for a setting that has been removed, and takes no other in its place" {
  play(() => {
    team = team_with_two_plans()
    near = setting(2, "Near", 110, 7.25)
    change_settings(team.bo, team.travel, [near])
    change_settings(team.bo, team.travel, [near, setting(1, "Abroad", 30, 3)])
    expect_refusal(team, 1, "Travel no longer has “Far”. Its engineer can add it back.")
    change_settings(team.bo, team.travel, [near, setting(7, "Far", 30, 3)])
    go_back(team.maya, 1)
    expect adopted(team.ann, 3) == first_plan
  })
}

test "going back needs an earlier plan, a rule and something new" {
  play(() => {
    team = team_with_two_plans()
    for number in [0, 3] { expect_refusal(team, number, "There's no such plan.") }
    set_capacity(team.maya, 301)
    expect_refusal(team, 2, "This plan is already in force.")
    go_back(team.maya, 1)
    expect_refusal(team, 1, "This plan is already in force.")
    retire(team.ann, team.velocity)
    retire(team.bo, team.travel)
    retire(team.bo, team.gift_cards)
    expect_refusal(team, 2, "There are no rules to plan for.")
  })
}

test "results count for a plan that went back as they do for any other" {
  play(() => {
    team = team_with_two_plans()
    go_back(team.maya, 1)
    skip_to(march(12))
    for day in [10, 11] { enter(team.maya, day, team.travel, 44, 3) }
    expect team.ann.send(Server.days.list())[..2].map(day => (day.date.day, day.plan_number))
      == [(11, 3), (10, 1)]
    expect measured(team.ann, team.travel) == ["Far 37/3.00 over 8"]
  })
}

type Meanwhile = new_plan | new_figures | new_rule | retirement | removal | new_capacity

test "nobody goes back if things have changed since they saw them" (meanwhile: Meanwhile) {
  play(() => {
    team = team_with_two_plans()
    hold(team.maya, team.velocity, 2)
    stale = going_back_to(team.maya, 1)
    match meanwhile {
      :new_plan => {
        hold(team.maya, team.gift_cards, 1)
        adopt_draft(manager("omar"))
        team.maya.send(Server.sheet.release([team.gift_cards]))
      }
      :new_figures => change_settings(team.bo, team.travel, [setting(1, "Far", 30, 2.99)])
      :new_rule => _ = add_pilot(team.bo)
      :retirement => retire(team.bo, team.travel)
      :removal => change_settings(team.bo, team.travel, [setting(2, "Near", 110, 7.25)])
      :new_capacity => set_capacity(manager("omar"), 299)
    }

    expect team.maya.send(stale) fails e and e.message.starts_with("Things have changed")
    expect marks(team.ann).all(mark => mark is none)
  })
}

test "of two managers who go back or adopt at once, one succeeds" {
  set_time_limit(2m)
  play(() => {
    managers = [team_with_two_plans().maya, manager("omar")]
    set_capacity(managers[1], 400)
    omar_adopts = each(false, true)
    call = going_back_to(managers[0], 1)
    requests = [copy call, if omar_adopts { adopting(managers[1]) } else { call }]
    simulate(only: [], () => {
      replies = tasks.map_index(2, i => managers[i].post_call(requests[i]))
      expect replies.count(reply => reply.status() == 200) == 1
      went_back = replies[0].status() == 200 or not omar_adopts
      expect marks(managers[0]) == [if went_back { 1 } else { none }, none, none]
    })
  })
}

test "going back adds one whole plan, even if the server crashes or its disk fails" {
  set_time_limit(2m)
  play(() => {
    maya = team_with_two_plans().maya
    (same_key, call) = (maya.with_header("idempotency-key", "going-back"), going_back_to(maya, 1))
    _ = simulate(() => same_key.post_call(call))
    expect same_key.send(call) == 3
    expect adopted(maya, 3) == first_plan and marks(maya) == [1, none, none]
  })
}

// Scripts such as test/large_team.py find these fields by their place in a reply.
test "the sheet and a confirmation both have the review's fields at the top of their replies" {
  play(() => {
    maya = team_with_two_plans().maya
    set_capacity(maya, 69)
    for reply in [
      maya.post_call(Server.sheet.show()),
      maya.post_call(Server.going_back.review(1)),
    ] {
      fields = json.parse(reply.body)
      expect fields.at("proposal").at("number").int() == 3
      expect fields.at("obstacle").text().contains("over capacity")
      expect fields.at("in_force").item(1).at("setting").at("name").text() == "Near"
      expect fields.at("measured_totals").at("referrals").int() > 69
    }
  })
}

// ## Through the page

const button = "Go back to this plan"

fn confirmation(client: TestClient, number: Int) -> BrowserTab {
  tab = client.open_tab("/plans/{number}")
  tab.click(button)
  tab
}

test "a manager goes back once, even if the reply is lost, and the sheet stays as it was"
    with test_tabs {
  play(() => {
    team = team_with_two_plans()
    before = [1, 2].map(number => team.ann.send(Server.plans.one(number)))
    tab = confirmation(team.maya, 1)
    expect tab.is_focused(css("dialog hgroup"))
    expect tab.texts(css("dialog li")) == ["Travel Was “Near” Far 30 referrals, 3.0 frauds"]
    expect tab.texts(css("dialog p")) == [
      "Its settings would be adopted as plan 3. By today's figures, that uses 180 of 300 daily reviews, and should catch 21.5 frauds.",
      "By measured figures, it sends 208 referrals a day and catches 21.71 frauds.",
    ]

    tab.type("Note for the team (optional)", "Queue too long")
    tab.set_network(each(:ok, :lost_reply(1)))
    tab.click("Go back")
    wait(10s)
    expect tab.address() == "/plans/3" and tab.count(css("dialog")) == 0
    if each(false, true) {
      kill()
      start([])
      tab.reload()
    }

    expect tab.texts(css("hgroup .badge")) == ["In force", "Back to plan 1"]
    expect tab.is_visible("Adopted by maya on Mar 10, 2027, 12:00 PM")
    expect tab.is_visible("Queue too long")
    expect tab.texts(css("dd")) == ["300", "180", "120 to spare", "21.5", "−4.25 vs. plan 2"]
    expect adopted(team.ann, 3) == first_plan and marks(team.ann) == [1, none, none]
    for plan in before {
      expect team.ann.send(Server.plans.one(plan.number))
        == ShownPlan { ..plan, is_in_force: false }
    }

    tab.click("Sheet")
    expect tab.value("Daily capacity") == "300" and planned_names(tab) == ["Mid", "Near", "All"]
    expect tab.texts(css(".tile:has(.in-force) .name")) == ["Mid", "Far", "All"]
    expect team.ann.send(Server.sheet.show()).held_ids.is_empty()
  })
}

test "canceling the confirmation changes nothing" with test_tabs {
  play(() => {
    team = team_with_two_plans()
    tab = confirmation(team.maya, 1)
    tab.click("Cancel")
    expect tab.count(css("dialog")) == 0 and marks(team.ann) == [none, none]
    expect team.ann.send(Server.plans.one(2)).is_in_force
  })
}

test "every plan but the one in force has the button, for an admin too" with test_tabs {
  play(() => {
    team = team_with_two_plans()
    admin = signed_in("admin")
    expect not admin.open_tab("/plans/2").is_visible(button)
    go_back(team.maya, 1)
    expect not admin.open_tab("/plans/3").is_visible(button)
    tab = confirmation(admin, 2)
    tab.click("Go back")
    expect tab.address() == "/plans/4"
    expect tab.texts(css("hgroup .badge")) == ["In force", "Back to plan 2"]
    expect tab.texts(css("dd")) == ["300", "260", "40 to spare", "25.75", "+4.25 vs. plan 3"]
    expect adopted(team.ann, 4) == ["Velocity Mid 90", "Travel Near 110", "Gift cards All 60"]
    expect tab.has_text(css("hgroup"), "Adopted by {admin.send(Server.account.me()).name} on")
  })
}

test "an engineer has no button, and her request to go back is refused" with test_tabs {
  play(() => {
    team = team_with_two_plans()
    expect team.maya.open_tab("/plans/1").is_visible(button)
    expect not team.ann.open_tab("/plans/1").is_visible(button)
    expect team.ann.send(going_back_to(team.maya, 1)) fails e and e.kind is :forbidden
    expect marks(team.ann) == [none, none]
  })
}

test "a plan that's adopted after the confirmation opens stops every press, until it's reopened"
    with test_tabs {
  play(() => {
    team = team_with_two_plans()
    (tab, admin) = (confirmation(team.maya, 1), signed_in("admin"))
    set_capacity(admin, 400)
    adopt_draft(admin)
    wait(each(0s, 1h))
    for _ in 0..2 {
      tab.click("Go back")
      expect tab.has_text(css("dialog"), "Things have changed since you opened this")
      expect marks(team.ann) == [none, none, none]
    }

    tab.click("Cancel")
    tab.click(button)
    expect tab.texts(css("dialog li")) == [
      "Velocity Was “High” Mid 90 referrals, 11.0 frauds",
      "Travel Was “Near” Far 30 referrals, 3.0 frauds",
    ]

    tab.click("Go back")
    expect tab.address() == "/plans/4"
  })
}

test "the confirmation shows new figures, and the rules that have come or gone" with test_tabs {
  play(() => {
    team = team_with_two_plans()
    change_settings(team.ann, team.velocity, [setting(2, "Mid", 118, 11.71)])
    retire(team.bo, team.gift_cards)
    _ = add_pilot(team.bo)
    tab = confirmation(team.maya, 1)
    expect tab.has_text(css("dialog"), "uses 153 of 300 daily reviews, and should catch 15.71")
    expect tab.texts(css("dialog li, dialog p.muted")) == [
      "Velocity Figures were 90 and 11.0 Mid 118 referrals, 11.71 frauds",
      "Travel Was “Near” Far 30 referrals, 3.0 frauds",
      "Pilot Added On 5 referrals, 1.0 frauds",
      "Gift cards Retired",
      "Not in plan 1, so at the lightest setting unless held: Pilot",
      "Retired since plan 1, so left out: Gift cards",
    ]
  })
}

test "a confirmation that's over capacity says so between its totals, and asks for no note"
    with test_tabs {
  play(() => {
    team = team_with_two_plans()
    set_capacity(team.maya, 170)
    tab = confirmation(team.maya, 1)
    expect tab.texts(css("dialog p, dialog li")) == [
      "Its settings would be adopted as plan 3. By today's figures, that uses 180 of 170 daily reviews, and should catch 21.5 frauds.",
      "This plan is 10 over capacity, so it can't be adopted.",
      "By measured figures, it sends 208 referrals a day and catches 21.71 frauds. That's 38 over capacity.",
      "Travel Was “Near” Far 30 referrals, 3.0 frauds",
    ]
    expect tab.count(css("dialog textarea")) == 0 and tab.is_disabled("Go back")
  })
}

test "the confirmation says what stands in the way" with test_tabs {
  play(() => {
    team = team_with_two_plans()
    set_capacity(team.maya, 170)
    tab = confirmation(team.maya, 1)
    expect tab.is_visible("This plan is 10 over capacity, so it can't be adopted.")
    expect tab.is_disabled("Go back")

    tab.click("Cancel")
    set_capacity(team.maya, 400)
    hold(team.maya, team.velocity, 3)
    change_settings(team.bo, team.travel, [setting(2, "Near", 110, 7.25)])
    tab.click(button)
    expect tab.is_disabled("Go back")
      and tab.texts(css("dialog li")) == [
        "Velocity is held at “High”. Release it on the sheet first.",
        "Travel no longer has “Far”. Its engineer can add it back.",
      ]
  })
}

// ## A setting that has gone

test "the confirmation gives the name that brings back a setting that was renamed and removed"
    with test_tabs {
  play(() => {
    team = team_with_two_plans()
    (near, far) = (setting(2, "Near", 110, 7.25), setting(3, "Far", 30, 3))
    change_settings(team.bo, team.travel, [near, setting(1, "Abroad", 30, 3)])
    for settings in [Settings([near]), Settings([near, far])] {
      change_settings(team.bo, team.travel, settings)
      tab = confirmation(team.maya, 1)
      expect tab.is_disabled("Go back")
        and tab.texts(css("dialog li")) == [
          "Travel no longer has “Far”, which was last named “Abroad”. Adding “Abroad” brings it back.",
        ]
    }

    change_settings(team.bo, team.travel, [near, far, setting(4, "Abroad", 30, 3)])
    tab = confirmation(team.maya, 1)
    tab.click("Go back")
    expect adopted(team.ann, 3) == ["Velocity Mid 90", "Travel Abroad 30", "Gift cards All 60"]
    expect tab.texts(css("dd")) == ["300", "180", "120 to spare", "21.5", "−4.25 vs. plan 2"]
  })
}

// The conflicts in going back to plan 1.
fn conflicts_in(db: State) -> List<Text> {
  maya = fake_user("maya")
  confirmation_for(db, maya, earlier_lines(db, maya, 1)).conflicts
}

test "a setting that went before the app kept track can't be brought back" {
  expect conflicts_in(state_that_adopted([setting(4, "Max", 200, 14), setting(1, "Low", 40, 6)]))
    == ["Velocity no longer has “Max”, and it can't be brought back."]
}

const names: List<Text> = ["Low", "Mid", "High", "Max", "MID", "Other"]

type RowId = Int where 1 <= it <= 4
type NameIndex = Int where 0 <= it <= 5
type Form = List<(RowId, NameIndex)> where 1 <= it.size <= 3
type Forms = List<Form> where it.size <= 6

// Returns none if a form couldn't send these rows.
fn after_saving(db: State, rows: List<Setting>) -> State? {
  var after = copy db
  _ = save_velocity(edit after, try Settings.of(rows))
  after
}

fn is_mended_by_adding(db: State, name: Str) -> Bool {
  rows = rules.one(fake_user("ann"), db, "v").details.settings + [setting(99, name, 1, 0)]
  after_saving(db, rows) is some(after) and conflicts_in(after).is_empty()
}

test "after any edits, adding the name that a refusal gives works, or it says that none would" (
  is_unrecorded: Bool,
  forms: Forms,
) {
  earlier = if is_unrecorded { setting(4, "Max", 200, 14) } else { setting(2, "Mid", 90, 11) }
  var db = state_that_adopted([earlier, setting(1, "Low", 40, 6)])
  for form in forms {
    db = after_saving(db, form.map(((id, name)) => setting(id, names[name], 1, 0))) else continue
    advice = conflicts_in(db).first() else continue
    expect advice.starts_with("Velocity no longer has “{earlier.name}”")
    if advice.ends_with("it can't be brought back.") {
      expect not names.any(name => is_mended_by_adding(db, name))
    } else {
      last_quoted = advice.split_text("“").list().last()?.cut_text("”").0 else panic("it names one")
      expect is_mended_by_adding(db, last_quoted)
    }
  }
}

// ## Measured figures

fn totals_in(tab: BrowserTab) -> List<Text> { tab.texts(css("dialog hgroup p, dialog .alert")) }

test "the confirmation warns of an excess by measured figures, which doesn't stop her"
    with test_tabs {
  play(() => {
    team = team_with_two_plans()
    tab = confirmation(team.maya, 1)
    expect totals_in(tab) == [
      "Its settings would be adopted as plan 3. By today's figures, that uses 180 of 300 daily reviews, and should catch 21.5 frauds.",
      "By measured figures, it sends 208 referrals a day and catches 21.71 frauds.",
    ]

    tab.click("Cancel")
    set_capacity(team.maya, 200)
    tab.click(button)
    expect totals_in(tab) == [
      "Its settings would be adopted as plan 3. By today's figures, that uses 180 of 200 daily reviews, and should catch 21.5 frauds.",
      "By measured figures, it sends 208 referrals a day and catches 21.71 frauds. That's 8 over capacity.",
    ]

    tab.click("Go back")
    expect tab.address() == "/plans/3" and adopted(team.ann, 3) == first_plan

    // Near has no measured figures, so it counts at Bo's.
    set_capacity(team.maya, 270)
    expect totals_in(confirmation(team.maya, 2)) == [
      "Its settings would be adopted as plan 4. By today's figures, that uses 260 of 270 daily reviews, and should catch 25.75 frauds.",
      "By measured figures, it sends 282 referrals a day and catches 25.96 frauds. That's 12 over capacity.",
    ]
  })
}

test "the confirmation has no measured totals if none of its settings is measured" with test_tabs {
  play(() => {
    team = team_with_two_plans()
    team.maya.send(Server.results.remove_day(Seen.of(team.maya.send(Server.days.one(march(2))))))
    expect totals_in(confirmation(team.maya, 1)) == [
      "Its settings would be adopted as plan 3. By today's figures, that uses 180 of 300 daily reviews, and should catch 21.5 frauds.",
    ]
  })
}

type Spare = Int where 0 <= it <= 40
type Since = lost_result | new_results | new_figures | new_rule | retirement

// All that a dialog says of its plan's totals, and each warning that it gives.
fn figures_in(tab: BrowserTab) -> (Text, List<Text>) {
  heading = tab.texts(css("dialog hgroup p")).join("")
  totals = heading.cut_text(" uses ").1 else panic("it gives no totals")
  (Text(totals.cut_text(" frauds.").0), tab.texts(css("dialog .alert")))
}

test "going back shows the same totals and warning as adopting those settings would" (
  to_second: Bool,
  since: Set<Since>,
  spare: Spare,
) with test_tabs {
  set_time_limit(5m)
  play(() => {
    team = team_with_two_plans()
    skip_to(march(20))
    set_capacity(team.maya, 1_000)
    adopt_draft(team.maya)
    for change in since {
      match change {
        :lost_result => remove_result(team.maya, 6, team.velocity)
        :new_results => _ = upload(team.maya, header + rows("Travel", 11, 17, 125, 6))
        :new_figures => change_settings(team.bo, team.gift_cards, [setting(3, "All", 45, 7.25)])
        :new_rule => _ = add_pilot(team.bo)
        :retirement => retire(team.bo, team.travel)
      }
    }

    number = if to_second { 2 } else { 1 }
    lines = going_back_review(team.maya, number).proposal.lines
    set_capacity(team.maya, lines.sum(line => Int(line.setting.referrals)) + spare)
    tab = confirmation(team.maya, number)
    going_back = figures_in(tab)
    tab.click("Cancel")

    for line in lines { hold(team.maya, line.rule_id, line.setting.id) }

    tab.click("Sheet")
    tab.click("Review and adopt")
    expect going_back == figures_in(tab)
  })
}
