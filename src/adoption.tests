import calls { Edit }
import tasks
import test_tabs { css }
import server/scenarios { TestClient, kill, start, wait }
import ../share/figures { RuleDetails, setting }
import ./account
import ./main { play }
import ./plans { ShownPlan }
import ./readings { adopted, draft_review }
import ./rules
import ./samples { Drawn, drawn_rule }
import ./team {
  adopt_draft, adopting, change_settings, hold, manager, new_team, retire, set_capacity,
  team_with_two_plans, velocity,
}

with scenarios

test "a plan can use all of the capacity, but not one referral more" {
  play(() => {
    team = new_team(capacity: 259)
    hold(team.maya, team.travel, 2)
    expect adopt_draft(team.maya) fails e
      and e.message == "This plan is 1 over capacity, so it can't be adopted."
    set_capacity(team.maya, 260)
    adopt_draft(team.maya)
    expect adopted(team.ann, 1) == ["Velocity Mid 90", "Travel Near 110", "Gift cards All 60"]
  })
}

test "a plan needs a capacity, a rule, a manager and something new" {
  play(() => {
    maya = manager()
    expect adopt_draft(maya) fails e and e.message.starts_with("Enter the daily capacity")
    set_capacity(maya, 100)
    expect adopt_draft(maya) fails e and e.message == "There are no rules to plan for."
    ann = account.joined("ann")
    _ = ann.send(Server.rules.add(velocity()))
    expect adopt_draft(ann) fails e and e.kind is :forbidden
    adopt_draft(maya)
    expect adopt_draft(maya) fails e and e.message == "This plan is already in force."
  })
}

test "nothing that happens later rewrites an adopted plan" {
  play(() => {
    team = new_team()
    adopt_draft(team.maya)
    first = team.ann.send(Server.plans.one(1))

    change_settings(team.ann, team.velocity, [setting(2, "Middle", 95, 9)])
    retire(team.bo, team.travel)
    _ = team.maya.send(Server.account.rename(Edit.of("maya", "Maya")))
    set_capacity(team.maya, 100)
    adopt_draft(team.maya)
    kill()
    start([])
    expect team.ann.send(Server.plans.one(1)) == ShownPlan { ..first, is_in_force: false }
    expect adopted(team.ann, 2) == ["Velocity Middle 95", "Gift cards Off 0"]
  })
}

type Meanwhile = new_figures | new_rule | retirement | new_capacity | new_hold

test "a plan isn't adopted if it has changed since the manager saw it" (meanwhile: Meanwhile) {
  play(() => {
    team = new_team()
    stale = adopting(team.maya)
    match meanwhile {
      :new_figures => change_settings(team.bo, team.travel, [setting(1, "Far", 30, 2.99)])
      :new_rule => _ = team.bo.send(Server.rules.add(RuleDetails { ..velocity(), name: "Speed" }))
      :retirement => retire(team.bo, team.travel)
      :new_capacity => set_capacity(manager("omar"), 199)
      :new_hold => hold(manager("omar"), team.velocity, 1)
    }

    expect team.maya.send(stale) fails e and e.message.starts_with("The sheet has changed")
    expect adopted(team.maya, 1) fails e and e.kind is :not_found
  })
}

test "of two managers who adopt at once, one succeeds" {
  play(() => {
    managers = [new_team().maya, manager("omar")]
    call = adopting(managers[0])
    simulate(only: [], () => {
      replies = tasks.map_index(2, i => managers[i].post_call(call))
      expect replies.count(reply => reply.status() == 200) == 1
    })

    expect adopted(managers[0], 2) fails e and e.kind is :not_found
  })
}

test "an adoption that races with an engineer's edit has the figures that were seen, or is refused" {
  play(() => {
    team = new_team()
    call = adopting(team.maya)
    heavier =
      Edit.of(velocity(), RuleDetails { ..velocity(), settings: [setting(2, "Mid", 100, 11)] })
    simulate(only: [], () => {
      replies = tasks.map_index(2, i => {
        if i == 0 {
          team.maya.post_call(call)
        } else {
          team.ann.post_call(Server.rules.update(team.velocity, heavier))
        }
      })

      expect replies[1].status() == 200
      if replies[0].status() == 200 {
        expect adopted(team.maya, 1)[0] == "Velocity Mid 90"
      } else {
        expect replies[0].contains("The sheet has changed")
        expect team.maya.send(Server.plans.list()).is_empty()
      }
    })
  })
}

test "a plan is adopted once and whole, even if the server crashes or its disk fails" {
  play(() => {
    maya = new_team().maya
    (same_key, call) = (maya.with_header("idempotency-key", "first-plan"), adopting(maya))
    _ = simulate(() => same_key.post_call(call))
    expect same_key.send(call) == 1
    expect adopted(maya, 1) == ["Velocity Mid 90", "Travel Far 30", "Gift cards All 60"]
  })
}

// ## Through the page

test "a manager reviews a plan and adopts it once, even if the reply is lost" with test_tabs {
  play(() => {
    team = new_team()
    tab = team.maya.open_tab("/")
    tab.click("Travel: Near")
    expect tab.is_disabled("Review and adopt")
    expect tab.is_visible("This plan is 60 over capacity, so it can't be adopted.")

    tab.click("Gift cards: Off")
    tab.click("Review and adopt")
    expect tab.has_text(css("dialog"), "It uses 200 of 200 daily reviews, and should catch 18.25")
    expect tab.texts(css("dialog li")) == [
      "Velocity Mid 90 referrals, 11.0 frauds",
      "Travel Near 110 referrals, 7.25 frauds",
      "Gift cards Off 0 referrals, 0.0 frauds",
    ]

    tab.type("Note for the team (optional)", "Holiday travel")
    tab.set_network(each(:ok, :lost_reply(1)))
    tab.click("Adopt")
    wait(10s)
    expect tab.address() == "/plans/1" and tab.is_visible("Holiday travel")
    expect team.ann.send(Server.plans.list()).size == 1
  })
}

test "the review lists just what would change" with test_tabs {
  play(() => {
    team = new_team()
    adopt_draft(team.maya)
    retire(team.bo, team.gift_cards)
    set_capacity(team.maya, 210)
    tab = team.maya.open_tab("/")
    tab.click("Review and adopt")
    expect tab.has_text(css("dialog"), "It uses 200 of 210 daily reviews")
    expect tab.texts(css("dialog li"))
      == ["Travel Was “Far” Near 110 referrals, 7.25 frauds", "Gift cards Retired"]
  })
}

test "a new capacity is adopted with the same settings, though they measure over it"
    with test_tabs {
  play(() => {
    team = team_with_two_plans()
    set_capacity(team.maya, 270)
    tab = team.maya.open_tab("/")
    tab.click("Review and adopt")
    expect tab.texts(css("dialog p, dialog li")) == [
      "It uses 260 of 270 daily reviews, and should catch 25.75 frauds. Once adopted, it can be replaced but never changed.",
      "By measured figures, it sends 282 referrals a day and catches 25.96 frauds. That's 12 over capacity.",
      "Every rule keeps the setting that's in force.",
    ]

    tab.click("Adopt")
    expect tab.address() == "/plans/3" and tab.is_visible("Plan 3 is now in force.")
    expect tab.texts(css("dd")) == ["270", "260", "10 to spare", "25.75", "+0.0 vs. plan 2"]
    expect tab.texts(css("hgroup .badge")) == ["In force"]
  })
}

// The sheet's own reason is only beside its button.
test "a review that goes over capacity while it's open is refused when she presses" with test_tabs {
  play(() => {
    team = new_team()
    tab = team.maya.open_tab("/")
    tab.click("Review and adopt")
    hold(team.maya, team.travel, 2)
    wait(5s)
    expect tab.texts(css("dialog p")).size == 1 and tab.count(css("dialog textarea")) == 1
    for _ in 0..2 { tab.click("Adopt") }
    expect tab.has_text(css("dialog"), "This plan is 60 over capacity, so it can't be adopted.")
    expect team.maya.send(Server.plans.list()).is_empty()
  })
}

test "figures that change during the review stop the first press" with test_tabs {
  play(() => {
    team = new_team()
    tab = team.maya.open_tab("/")
    tab.click("Review and adopt")
    change_settings(team.bo, team.travel, [setting(1, "Far", 45, 3)])
    wait(5s)
    tab.click("Adopt")
    expect tab.has_text(css("dialog"), "has changed since")
    expect team.maya.send(Server.plans.list()).is_empty()
    tab.click("Adopt")
    expect adopted(team.maya, 1) == ["Velocity Mid 90", "Travel Far 45", "Gift cards All 60"]
  })
}

test "figures that change during the review are shown there, even if the totals don't move"
    with test_tabs {
  play(() => {
    team = new_team()
    tab = team.maya.open_tab("/")
    tab.click("Review and adopt")
    change_settings(team.bo, team.travel, [setting(1, "Far", 45, 3)])
    change_settings(team.ann, team.velocity, [setting(2, "Mid", 75, 11)])
    wait(5s)
    expect tab.has_text(css("dialog"), "It uses 180 of 200 daily reviews")
    expect tab.has_text(css("dialog li", showing: "Travel"), "45 referrals, 3.0 frauds")
  })
}

type Redrawn = (Drawn?, Drawn?, Drawn?)

test "each figure that's adopted was in the review, or was already in force" (
  has_plan: Bool,
  redrawn: Redrawn,
) with test_tabs {
  set_time_limit(5m)
  play(() => {
    team = new_team()
    if has_plan { adopt_draft(team.maya) }
    in_force = draft_review(team.maya).in_force
    for (engineer, id, drawn) in [
      (team.ann, team.velocity, redrawn.0),
      (team.bo, team.travel, redrawn.1),
      (team.bo, team.gift_cards, redrawn.2),
    ] {
      if drawn is some(figures) { change_settings(engineer, id, drawn_rule(figures)) }
    }

    set_capacity(team.maya, 300)
    tab = team.maya.open_tab("/")
    tab.click("Review and adopt")
    reviewed = tab.texts(css("dialog li"))
    tab.click("Adopt")
    for line in team.maya.send(Server.plans.one(if has_plan { 2 } else { 1 })).lines {
      if in_force.has(line) { continue }
      chosen = line.setting
      shown = "{chosen.name} {chosen.referrals} referrals, {chosen.frauds}"
      expect reviewed.any(
        row => row.starts_with(line.rule_name) and row.contains(shown.strip_suffix("0") else shown)
      )
    }
  })
}

// A browser scrolls to whatever has the focus, and the note comes after every rule.
test "the review opens at its totals, however long its list is" with test_tabs {
  play(() => {
    tab = new_team().maya.open_tab("/")
    tab.click("Review and adopt")
    expect tab.is_focused(css("dialog hgroup"))
  })
}
