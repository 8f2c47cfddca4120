import tasks
import server/scenarios { TestClient }
import ../share/figures { RuleDetails, setting }
import ./adoption { adopted }
import ./days
import ./in_force { march }
import ./main { play }
import ./measuring { measured }
import ./plans
import ./rules
import ./sheet
import ./team {
  Team, add_pilot, adopt_draft, adopting, change_settings, enter, go_back, going_back_to, manager,
  rename, retire, set_capacity, skip_to, team_with_two_plans, velocity,
}

with scenarios

const first_plan: List<Text> = ["Velocity Mid 90", "Travel Far 30", "Gift cards All 60"]

// Which plan each one went back to, with the newest first.
fn marks(client: TestClient) -> List<Int?> {
  client.send(Server.plans.list()).map(plan => plan.back_to)
}

fn expect_refusal(team: Team, number: Int, message: Str) {
  (sheet_before, plans_before) = (team.ann.send(Server.sheet.show()), marks(team.ann))
  expect go_back(team.maya, number) fails e and e.message == message
  expect team.ann.send(Server.sheet.show()) == sheet_before and marks(team.ann) == plans_before
}

test "the new plan has today's figures and names, and leaves out a retired rule" {
  play(() => {
    team = team_with_two_plans()
    change_settings(team.bo, team.travel, [setting(2, "Near", 20, 1), setting(1, "Abroad", 45, 3)])
    rename(team.ann, team.velocity, "Speed")
    retire(team.bo, team.gift_cards)
    go_back(team.maya, 1)
    expect adopted(team.ann, 3) == ["Speed Mid 90", "Travel Abroad 45"]
    expect adopted(team.ann, 1) == first_plan and marks(team.ann) == [1, none, none]
  })
}

test "a rule that the earlier plan doesn't have is at its lightest, unless it's held" {
  play(() => {
    team = team_with_two_plans()
    night = team.ann.send(Server.rules.add(RuleDetails { ..velocity(), name: "Night" }))
    adopt_draft(team.maya)
    expect adopted(team.ann, 3)[3] == "Night Mid 90"
    go_back(team.maya, 1)
    expect adopted(team.ann, 4) == first_plan + ["Night Low 40"]
    team.maya.send(Server.sheet.choose(night, 2))
    go_back(team.maya, 1)
    expect adopted(team.ann, 5) == first_plan + ["Night Mid 90"]
  })
}

test "going back can use all of today's capacity, by today's figures, but no more" {
  play(() => {
    team = team_with_two_plans()
    change_settings(team.bo, team.travel, [setting(1, "Far", 40, 3)])
    set_capacity(team.maya, 189)
    expect_refusal(team, 1, "This plan is 1 over capacity, so it can't be adopted.")
    set_capacity(team.maya, 190)
    go_back(team.maya, 1)
    expect team.ann.send(Server.plans.one(3)).capacity == 190
  })
}

test "going back never overrules a hold, and leaves the holds that agree with it" {
  play(() => {
    team = team_with_two_plans()
    team.maya.send(Server.sheet.choose(team.velocity, 2))
    team.maya.send(Server.sheet.choose(team.travel, 2))
    expect_refusal(team, 1, "Travel is held at “Near”. Release it on the sheet first.")

    // A hold on a setting that has gone holds nothing.
    change_settings(team.bo, team.travel, [setting(1, "Far", 30, 3)])
    go_back(team.maya, 1)
    expect adopted(team.ann, 3) == first_plan
    expect team.ann.send(Server.sheet.show()).held_ids == [team.velocity, team.travel]
  })
}

test "going back waits for a setting that has been removed, and takes no other in its place" {
  play(() => {
    team = team_with_two_plans()
    near = setting(2, "Near", 110, 7.25)
    change_settings(team.bo, team.travel, [near])
    change_settings(team.bo, team.travel, [near, setting(1, "Abroad", 30, 3)])
    expect_refusal(team, 1, "Travel no longer has “Far”. Its engineer can add it back.")
    change_settings(team.bo, team.travel, [near, setting(7, "Far", 30, 3)])
    go_back(team.maya, 1)
    expect adopted(team.ann, 3) == first_plan
  })
}

test "going back needs an earlier plan, a rule and something new" {
  play(() => {
    team = team_with_two_plans()
    for number in [0, 3] { expect_refusal(team, number, "There's no such plan.") }
    set_capacity(team.maya, 301)
    expect_refusal(team, 2, "This plan is already in force.")
    go_back(team.maya, 1)
    expect_refusal(team, 1, "This plan is already in force.")
    retire(team.ann, team.velocity)
    retire(team.bo, team.travel)
    retire(team.bo, team.gift_cards)
    expect_refusal(team, 2, "There are no rules to plan for.")
  })
}

test "results count for a plan that went back as they do for any other" {
  play(() => {
    team = team_with_two_plans()
    go_back(team.maya, 1)
    skip_to(march(12))
    for day in [10, 11] { enter(team.maya, day, team.travel, 44, 3) }
    expect team.ann.send(Server.days.list())[..2].map(day => (day.date.day, day.plan_number))
      == [(11, 3), (10, 1)]
    expect measured(team.ann, team.travel) == ["Far 37/3.00 over 8"]
  })
}

type Meanwhile = new_plan | new_figures | new_rule | retirement | removal | new_capacity

test "nobody goes back if things have changed since they saw them" (meanwhile: Meanwhile) {
  play(() => {
    team = team_with_two_plans()
    team.maya.send(Server.sheet.choose(team.velocity, 2))
    stale = going_back_to(team.maya, 1)
    match meanwhile {
      :new_plan => {
        team.maya.send(Server.sheet.choose(team.gift_cards, 1))
        adopt_draft(manager("omar"))
        team.maya.send(Server.sheet.release([team.gift_cards]))
      }
      :new_figures => change_settings(team.bo, team.travel, [setting(1, "Far", 30, 2.99)])
      :new_rule => _ = add_pilot(team.bo)
      :retirement => retire(team.bo, team.travel)
      :removal => change_settings(team.bo, team.travel, [setting(2, "Near", 110, 7.25)])
      :new_capacity => set_capacity(manager("omar"), 299)
    }

    expect team.maya.send(stale) fails e and e.message.starts_with("Things have changed")
    expect marks(team.ann).all(mark => mark is none)
  })
}

test "of two managers who go back or adopt at once, one succeeds" {
  set_time_limit(2m)
  play(() => {
    managers = [team_with_two_plans().maya, manager("omar")]
    set_capacity(managers[1], 400)
    omar_adopts = each(false, true)
    call = going_back_to(managers[0], 1)
    requests = [copy call, if omar_adopts { adopting(managers[1]) } else { call }]
    simulate(only: [], () => {
      replies = tasks.map_index(2, i => managers[i].post_call(requests[i]))
      expect replies.count(reply => reply.status() == 200) == 1
      went_back = replies[0].status() == 200 or not omar_adopts
      expect marks(managers[0]) == [if went_back { 1 } else { none }, none, none]
    })
  })
}

test "going back adds one whole plan, even if the server crashes or its disk fails" {
  set_time_limit(2m)
  play(() => {
    maya = team_with_two_plans().maya
    (same_key, call) = (maya.with_header("idempotency-key", "going-back"), going_back_to(maya, 1))
    _ = simulate(() => same_key.post_call(call))
    expect same_key.send(call) == 3
    expect adopted(maya, 3) == first_plan and marks(maya) == [1, none, none]
  })
}
