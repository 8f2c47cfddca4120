// Going back, as the server does it. going_back_page.tests has its button and its confirmation.
import json
import tasks
import server/backend { fake_user }
import server/scenarios
import ../share/figures { RuleDetails, Settings, setting }
import ./days
import ./main { play }
import ./plans
import ./readings { adopted, marks, measured }
import ./rules
import ./samples { march }
import ./sheet
import ./team {
  Team, add_pilot, adopt_draft, adopting, change_settings, enter, first_plan, go_back,
  going_back_to, hold, manager, rename, retire, save_velocity, set_capacity, skip_to,
  state_that_adopted, team_with_two_plans, velocity,
}

with scenarios

// ## The new plan

test "the new plan has today's figures and names, and leaves out a retired rule" {
  play(() => {
    team = team_with_two_plans()
    change_settings(team.bo, team.travel, [setting(2, "Near", 20, 1), setting(1, "Abroad", 45, 3)])
    rename(team.ann, team.velocity, "Speed")
    retire(team.bo, team.gift_cards)
    go_back(team.maya, 1)
    expect adopted(team.ann, 3) == ["Speed Mid 90", "Travel Abroad 45"]
    expect adopted(team.ann, 1) == first_plan and marks(team.ann) == [1, none, none]
  })
}

test "a rule that the earlier plan doesn't have is at its lightest, unless it's held" {
  play(() => {
    team = team_with_two_plans()
    night = team.ann.send(Server.rules.add(RuleDetails { ..velocity(), name: "Night" }))
    adopt_draft(team.maya)
    expect adopted(team.ann, 3)[3] == "Night Mid 90"
    go_back(team.maya, 1)
    expect adopted(team.ann, 4) == first_plan + ["Night Low 40"]
    hold(team.maya, night, 2)
    go_back(team.maya, 1)
    expect adopted(team.ann, 5) == first_plan + ["Night Mid 90"]
  })
}

test "results count for a plan that went back as they do for any other" {
  play(() => {
    team = team_with_two_plans()
    go_back(team.maya, 1)
    skip_to(march(12))
    for day in [10, 11] { enter(team.maya, day, team.travel, 44, 3) }
    expect team.ann.send(Server.days.list())[..2].map(day => (day.date.day, day.plan_number))
      == [(11, 3), (10, 1)]
    expect measured(team.ann, team.travel) == ["Far 37/3.00 over 8"]
  })
}

// Scripts such as test/large_team.py find these fields by their place in a reply.
test "the sheet and a confirmation both have the review's fields at the top of their replies" {
  play(() => {
    maya = team_with_two_plans().maya
    set_capacity(maya, 69)
    for reply in [
      maya.post_call(Server.sheet.show()),
      maya.post_call(Server.going_back.review(1)),
    ] {
      fields = json.parse(reply.body)
      expect fields.at("proposal").at("number").int() == 3
      expect fields.at("obstacle").text().contains("over capacity")
      expect fields.at("in_force").item(1).at("setting").at("name").text() == "Near"
      expect fields.at("measured_totals").at("referrals").int() > 69
    }
  })
}

// ## Refusals

fn expect_refusal(team: Team, number: Int, message: Str) {
  (sheet_before, plans_before) = (team.ann.send(Server.sheet.show()), marks(team.ann))
  expect go_back(team.maya, number) fails e and e.message == message
  expect team.ann.send(Server.sheet.show()) == sheet_before and marks(team.ann) == plans_before
}

test "going back needs an earlier plan, a rule and something new" {
  play(() => {
    team = team_with_two_plans()
    for number in [0, 3] { expect_refusal(team, number, "There's no such plan.") }
    set_capacity(team.maya, 301)
    expect_refusal(team, 2, "This plan is already in force.")
    go_back(team.maya, 1)
    expect_refusal(team, 1, "This plan is already in force.")
    retire(team.ann, team.velocity)
    retire(team.bo, team.travel)
    retire(team.bo, team.gift_cards)
    expect_refusal(team, 2, "There are no rules to plan for.")
  })
}

test "going back can use all of today's capacity, by today's figures, but no more" {
  play(() => {
    team = team_with_two_plans()
    change_settings(team.bo, team.travel, [setting(1, "Far", 40, 3)])
    set_capacity(team.maya, 189)
    expect_refusal(team, 1, "This plan is 1 over capacity, so it can't be adopted.")
    set_capacity(team.maya, 190)
    go_back(team.maya, 1)
    expect team.ann.send(Server.plans.one(3)).capacity == 190
  })
}

test "going back never overrules a hold, and leaves the holds that agree with it" {
  play(() => {
    team = team_with_two_plans()
    hold(team.maya, team.velocity, 2)
    hold(team.maya, team.travel, 2)
    expect_refusal(team, 1, "Travel is held at “Near”. Release it on the sheet first.")

    // A hold on a setting that has gone holds nothing.
    change_settings(team.bo, team.travel, [setting(1, "Far", 30, 3)])
    go_back(team.maya, 1)
    expect adopted(team.ann, 3) == first_plan
    expect team.ann.send(Server.sheet.show()).held_ids == [team.velocity, team.travel]
  })
}

// ## A setting that has gone

test "going back waits for a setting that has been removed, and takes no other in its place" {
  play(() => {
    team = team_with_two_plans()
    near = setting(2, "Near", 110, 7.25)
    change_settings(team.bo, team.travel, [near])
    change_settings(team.bo, team.travel, [near, setting(1, "Abroad", 30, 3)])
    expect_refusal(team, 1, "Travel no longer has “Far”. Its engineer can add it back.")
    change_settings(team.bo, team.travel, [near, setting(7, "Far", 30, 3)])
    go_back(team.maya, 1)
    expect adopted(team.ann, 3) == first_plan
  })
}

// The conflicts in going back to plan 1.
fn conflicts_in(db: State) -> List<Text> {
  maya = fake_user("maya")
  confirmation_for(db, maya, earlier_lines(db, maya, 1)).conflicts
}

test "a setting that went before the app kept track can't be brought back" {
  expect conflicts_in(state_that_adopted([setting(4, "Max", 200, 14), setting(1, "Low", 40, 6)]))
    == ["Velocity no longer has “Max”, and it can't be brought back."]
}

const names: List<Text> = ["Low", "Mid", "High", "Max", "MID", "Other"]

type RowId = Int where 1 <= it <= 4
type NameIndex = Int where 0 <= it <= 5
type Form = List<(RowId, NameIndex)> where 1 <= it.size <= 3
type Forms = List<Form> where it.size <= 6

// Returns none if a form couldn't send these rows.
fn after_saving(db: State, rows: List<Setting>) -> State? {
  var after = copy db
  _ = save_velocity(edit after, try Settings.of(rows))
  after
}

fn is_mended_by_adding(db: State, name: Str) -> Bool {
  rows = rules.one(fake_user("ann"), db, "v").details.settings + [setting(99, name, 1, 0)]
  after_saving(db, rows) is some(after) and conflicts_in(after).is_empty()
}

test "after any edits, adding the name that a refusal gives works, or it says that none would" (
  is_unrecorded: Bool,
  forms: Forms,
) {
  earlier = if is_unrecorded { setting(4, "Max", 200, 14) } else { setting(2, "Mid", 90, 11) }
  var db = state_that_adopted([earlier, setting(1, "Low", 40, 6)])
  for form in forms {
    db = after_saving(db, form.map(((id, name)) => setting(id, names[name], 1, 0))) else continue
    advice = conflicts_in(db).first() else continue
    expect advice.starts_with("Velocity no longer has “{earlier.name}”")
    if advice.ends_with("it can't be brought back.") {
      expect not names.any(name => is_mended_by_adding(db, name))
    } else {
      last_quoted = advice.split_text("“").list().last()?.cut_text("”").0 else panic("it names one")
      expect is_mended_by_adding(db, last_quoted)
    }
  }
}

// ## Stale requests, races and crashes

type Meanwhile = new_plan | new_figures | new_rule | retirement | removal | new_capacity

test "nobody goes back if things have changed since they saw them" (meanwhile: Meanwhile) {
  play(() => {
    team = team_with_two_plans()
    hold(team.maya, team.velocity, 2)
    stale = going_back_to(team.maya, 1)
    match meanwhile {
      :new_plan => {
        hold(team.maya, team.gift_cards, 1)
        adopt_draft(manager("omar"))
        team.maya.send(Server.sheet.release([team.gift_cards]))
      }
      :new_figures => change_settings(team.bo, team.travel, [setting(1, "Far", 30, 2.99)])
      :new_rule => _ = add_pilot(team.bo)
      :retirement => retire(team.bo, team.travel)
      :removal => change_settings(team.bo, team.travel, [setting(2, "Near", 110, 7.25)])
      :new_capacity => set_capacity(manager("omar"), 299)
    }

    expect team.maya.send(stale) fails e and e.message.starts_with("Things have changed")
    expect marks(team.ann).all(mark => mark is none)
  })
}

test "of two managers who go back or adopt at once, one succeeds" {
  set_time_limit(2m)
  play(() => {
    managers = [team_with_two_plans().maya, manager("omar")]
    set_capacity(managers[1], 400)
    omar_adopts = each(false, true)
    call = going_back_to(managers[0], 1)
    requests = [copy call, if omar_adopts { adopting(managers[1]) } else { call }]
    simulate(only: [], () => {
      replies = tasks.map_index(2, i => managers[i].post_call(requests[i]))
      expect replies.count(reply => reply.status() == 200) == 1
      went_back = replies[0].status() == 200 or not omar_adopts
      expect marks(managers[0]) == [if went_back { 1 } else { none }, none, none]
    })
  })
}

test "going back adds one whole plan, even if the server crashes or its disk fails" {
  set_time_limit(2m)
  play(() => {
    maya = team_with_two_plans().maya
    (same_key, call) = (maya.with_header("idempotency-key", "going-back"), going_back_to(maya, 1))
    _ = simulate(() => same_key.post_call(call))
    expect same_key.send(call) == 3
    expect adopted(maya, 3) == first_plan and marks(maya) == [1, none, none]
  })
}
