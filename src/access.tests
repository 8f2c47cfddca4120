import calls { Seen }
import server/access_test { Customer }
import server/scenarios { TestClient, anonymous }
import server/two_worlds
import ../share/figures { RuleDetails, RuleName, setting }
import ./account { joined, signed_in }
import ./going_back
import ./handover { Ownership }
import ./main { play }
import ./people { id_of, invited }
import ./readings { draft_review }
import ./results
import ./roles { Role }
import ./rules
import ./samples { march }
import ./team {
  adopt_draft, change_settings, enter, header, hold, outcome, rows, set_capacity, skip_to,
  team_with_a_plan, the_week, upload, using_measured, velocity,
}

// This fails if a user can see or change what's another's, or use what's only for staff. It finds
// each export by itself, so one that the whole team may use has to be listed here.
test "each route keeps users apart" with scenarios {
  set_time_limit(5m)
  access_test.run(play_with_a_plan, set_up_users, [
    :shared("/_calls/account/join"),
    :shared("/_calls/reset/*"),
    :shared("/_calls/rules/list"),
    :shared("/_calls/rules/one"),
    :shared("/_calls/sheet/show"),
    :shared("/_calls/plans/*"),
    :shared("/_calls/drift/show"),
    :shared("/_calls/ranking/show"),
    :shared("/_calls/days/*"),
    :shared("/_calls/measuring/of_rule"),
  ])
}

// The test above lets a `:shared` route send anything. This one plays a scene twice, changing only
// a secret, and fails if any route then sends an outsider something different. So do the next two.
test "only a manager can tell what an engineer's email address is" with scenarios {
  set_time_limit(5m)
  two_worlds.run(play, worlds => {
    (admin, (bo, _)) = (signed_in("admin"), invited("bo"))
    _ = worlds.secretly_either(
      owner: admin,
      outsiders: [bo, anonymous()],
      () => admin.post_call(Server.people.invite("Ann", "ann@example.com", :engineer)),
      () => admin.post_call(Server.people.invite("Ann", "amy@example.com", :engineer)),
    )

    expect adopt_draft(bo) fails e and e.kind is :forbidden
    expect upload(bo, header) fails e and e.kind is :forbidden
    expect enter(bo, 2, "any", 1, 1) fails e and e.kind is :forbidden
  })
}

test "nobody outside the team can tell what's in a rule or a plan" with scenarios {
  set_time_limit(5m)
  two_worlds.run(play, worlds => {
    (admin, ann, leaver) = (signed_in("admin"), joined("ann"), disabled("omar", :manager))
    other = RuleDetails { name: "Night spend", settings: [setting(1, "Over $500", 20, 3)] }
    _ = worlds.secretly_either(
      owner: ann,
      outsiders: [leaver, anonymous()],
      () => ann.post_call(Server.rules.add(velocity())),
      () => ann.post_call(Server.rules.add(other)),
    )

    set_capacity(admin, 200)
    adopt_draft(admin)
  })
}

test "nobody outside the team can tell what's in a result" with scenarios {
  set_time_limit(5m)
  two_worlds.run(play, worlds => {
    (team, leaver) = (team_with_a_plan(), disabled("omar", :manager))
    _ = worlds.secretly_either(
      owner: team.maya,
      outsiders: [leaver, anonymous()],
      () => team.maya.post_call(Server.results.enter(march(2), team.travel, outcome(36, 3))),
      () => team.maya.post_call(Server.results.enter(march(3), team.velocity, outcome(99, 9))),
    )

    guess = Server.going_back.confirm(1, Seen.of(draft_review(team.maya).proposal), "")
    for outsider in [leaver, anonymous()] {
      expect upload(outsider, the_week()) fails e and e.kind is :signed_out
      expect outsider.send(guess) fails e and e.kind is :signed_out
    }
  })
}

// List what a lower role may use after `except`, so that a route that's added later is refused too.
const only_for_admins = """
  /_calls/people/* except /_calls/people/list /_calls/people/invite /_calls/people/withdraw
  /_calls/people/set_disabled
  """

const only_for_the_team = """
  /_calls/* except /_calls/account/join /_calls/account/sign_in /_calls/reset/* /_calls/session
  /_calls/sign_out
  """

// This is called for each of two users, on one server. If the test can't make an export work, it
// prints a line to add here, and a release waits for that.
fn set_up_users(name: Str) -> Customer {
  (user, signed_out, admin) = (joined(name), joined("old-{name}"), signed_in("admin"))
  expect signed_out.post("/_calls/sign_out", "").status() == 204
  ((clerk, _), (leaver, leaver_id)) = (invited("clerk-{name}", :manager), invited("left-{name}"))
  disabled_manager = disabled("gone-{name}", :manager)
  hold(admin, add_rule("Rule of {name}", user), 2)
  use_measured_figures(user, id_of(admin, name), admin)

  // This gives the leaver something to lose.
  handed = user.send(Server.rules.one(add_rule("Old rule of {name}", user)))
  ownership = Ownership { rule_id: handed.id, owner_id: handed.owner_id }
  admin.send(Server.handover.give(Seen.of(ownership), leaver_id))
  change_settings(leaver, handed.id, handed.details.settings)
  Customer {
    people: [user],
    staff: [copy admin, copy clerk],  // They may see every user's data.
    staff_only: [
      "/_calls/people/*",
      "/_calls/adoption/*",
      "/_calls/going_back/*",
      "/_calls/handover/*",
      "/_calls/results/*",
      "/_calls/sheet/* except /_calls/sheet/show",
    ],
    refused: [
      (signed_out, only_for_the_team),
      (disabled_manager, only_for_the_team),
      (copy clerk, only_for_admins),
      (clerk, "/_calls/rules/* except /_calls/rules/list /_calls/rules/one"),
    ],
    leavers: [(leaver, admin.new_call(Server.people.set_disabled(leaver_id, true)))],
  }
}

// Returns someone who signed in, and whose account was then disabled.
fn disabled(name: Str, role: Role) -> TestClient {
  (client, id) = invited(name, role)
  _ = signed_in("admin").send(Server.people.set_disabled(id, true))
  client
}

// The team has one capacity and one run of plans, so these come before either user does.
fn play_with_a_plan(scene: fn()) {
  play(() => {
    (admin, founder) = (signed_in("admin"), joined("founder"))
    _ = founder.send(Server.rules.add(velocity()))
    _ = founder.send(Server.rules.add(RuleDetails { ..velocity(), name: "Speed" }))
    set_capacity(admin, 1_000_000)  // This leaves room for the rules that the test makes up.
    adopt_draft(admin)
    skip_to(march(10))
    _ = upload(admin, header + rows("Velocity", 2, 8, 190, 13) + rows("Speed", 2, 8, 190, 13))
    scene()
  })
}

// The test can't make up an edit or a retirement, so this sends one of each for it to copy. Neither
// changes anything, so they work more than once.
fn add_rule(name: Str, engineer: TestClient) -> Text {
  details = RuleDetails { ..velocity(), name: RuleName.of(name) else panic("the name is short") }
  id = engineer.send(Server.rules.add(details))
  change_settings(engineer, id, details.settings)
  engineer.send(Server.rules.set_retired(Seen.of(engineer.send(Server.rules.one(id))), false))
  id
}

// Nor can it make up measured figures, so the engineer is handed a rule that has some. They're the
// setting's own, so using them changes nothing.
fn use_measured_figures(engineer: TestClient, engineer_id: Str, admin: TestClient) {
  rule = admin.send(Server.rules.list()).first_where(it => it.owner == "founder")
    else panic("the founder has a rule for each user")
  ownership = Ownership { rule_id: rule.id, owner_id: rule.owner_id }
  admin.send(Server.handover.give(Seen.of(ownership), engineer_id))
  engineer.send(using_measured(engineer, rule.id, 3))
}
