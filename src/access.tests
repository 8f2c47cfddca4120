import server/access_test { Customer }
import server/scenarios { TestClient, anonymous }
import server/two_worlds
import ../share/figures { RuleDetails, RuleName }
import ./account { joined, signed_in }
import ./main { play }
import ./people { invited }
import ./team { adopt_draft, retire, set_capacity, velocity }
import ./rules
import ./sheet

// This fails if a user can see or change what's another's, or use what's only for staff. It finds
// each export by itself, so keep it when you replace the example. If the app is meant to share
// something, list that here.
test "each route keeps users apart" with scenarios {
  set_time_limit(5m)
  access_test.run(play, set_up_users, [
    :shared("/_calls/account/join"),
    :shared("/_calls/reset/*"),
    :shared("/_calls/rules/list"),
    :shared("/_calls/rules/one"),
    :shared("/_calls/sheet/show"),
    :shared("/_calls/plans/*"),
    :shared("/_calls/drift/show"),
    :shared("/_calls/ranking/show"),
  ])
}

// The test above lets a `:shared` route send anything. This one plays a scene twice, changing only
// a secret, and fails if any route then sends an outsider something different. Copy it for each
// thing that your app hides, such as a private title or a bid.
test "only a manager can tell what an engineer's email address is" with scenarios {
  set_time_limit(5m)
  two_worlds.run(play, worlds => {
    (admin, (bo, _)) = (signed_in("admin"), invited("bo"))
    _ = worlds.secretly_either(
      owner: admin,
      outsiders: [bo, anonymous()],
      () => admin.post_call(Server.people.invite("Ann", "ann@example.com", :engineer)),
      () => admin.post_call(Server.people.invite("Ann", "amy@example.com", :engineer)),
    )

    expect adopt_draft(bo) fails e and e.kind is :forbidden
  })
}

// List what a lower role may use after `except`, so that a route that's added later is refused too.
const only_for_admins = """
  /_calls/people/* except /_calls/people/list /_calls/people/invite /_calls/people/withdraw
  /_calls/people/set_disabled
  """

// This is called for each of two users, on one server. If the test can't make an export work, it
// prints a line to add here, and a release waits for that.
fn set_up_users(name: Str) -> Customer {
  (user, signed_out, admin) = (joined(name), joined("old-{name}"), signed_in("admin"))
  expect signed_out.post("/_calls/sign_out", "").status() == 204
  ((clerk, _), (leaver, leaver_id)) =
    (invited("clerk-{name}", :manager), invited("left-{name}", :manager))
  plan_for_one_rule(name, user, admin)
  Customer {
    people: [user],
    staff: [copy admin, copy clerk],  // They may see every user's data.
    staff_only: [
      "/_calls/people/*",
      "/_calls/adoption/*",
      "/_calls/handover/*",
      "/_calls/sheet/* except /_calls/sheet/show",
    ],
    refused: [
      (
        signed_out,
        "/_calls/account/me /_calls/drift/* /_calls/plans/* /_calls/ranking/* /_calls/rules/* /_calls/sheet/*",
      ),
      (copy clerk, only_for_admins),
      (clerk, "/_calls/rules/* except /_calls/rules/list /_calls/rules/one"),
    ],
    leavers: [(leaver, admin.new_call(Server.people.set_disabled(leaver_id, true)))],
  }
}

// The test needs both users' plans to be the same size, so the rule is retired afterward.
fn plan_for_one_rule(name: Str, engineer: TestClient, manager: TestClient) {
  rule_name = RuleName.of("Rule of {name}") else panic("the test's names are short")
  id = engineer.send(Server.rules.add(RuleDetails { ..velocity(), name: rule_name }))
  set_capacity(manager, 1_000_000)  // This leaves room for the rules that the test makes up.
  manager.send(Server.sheet.choose(id, 2))
  adopt_draft(manager)
  retire(engineer, id)
}
