import calls { Edit }
import tasks
import test_tabs { css }
import server/scenarios
import ../share/figures { RuleDetails, setting }
import ./account { signed_in }
import ./main { play }
import ./people { invited }
import ./rules
import ./team { change_settings, manager, velocity }

with scenarios

test "a rule that's handed over keeps its figures, and only its new engineer can change them"
    with test_tabs {
  play(() => {
    ((ann, _), (bo, _), maya) = (invited("ann"), invited("bo"), manager())
    id = ann.send(Server.rules.add(velocity()))
    expect not ann.open_tab("/rules/{id}").is_visible("Hand over")
    tab = maya.open_tab("/rules/{id}")
    tab.click("Hand over")
    tab.type("New engineer", "bo (bo@example.com)")
    tab.click("Hand it over")
    expect tab.has_text(css("main hgroup"), "Kept by bo")
    expect bo.send(Server.rules.one(id)).details == velocity()
    expect change_settings(ann, id, [setting(1, "Low", 1, 1)]) fails e and e.kind is :forbidden
    change_settings(bo, id, [setting(1, "Low", 1, 1)])
  })
}

test "only a manager hands a rule over, to an active engineer, from the owner that they saw" {
  play(() => {
    ((ann, ann_id), (bo, bo_id), (maya, maya_id)) =
      (invited("ann"), invited("bo"), invited("maya", :manager))
    seen = Seen.of(Ownership { rule_id: ann.send(Server.rules.add(velocity())), owner_id: ann_id })
    expect bo.send(Server.handover.give(seen, bo_id)) fails e and e.kind is :forbidden

    _ = maya.send(Server.people.set_disabled(bo_id, true))
    for id in [maya_id, copy bo_id, "nobody"] {
      expect maya.send(Server.handover.give(seen, id)) fails e and e.kind is :invalid
    }

    _ = maya.send(Server.people.set_disabled(bo_id, false))
    signed_in("admin").send(Server.handover.give(seen, bo_id))
    expect maya.send(Server.handover.give(seen, ann_id)) fails e and e.code == "changed_elsewhere"
  })
}

test "an engineer who is promoted can no longer change their rule's figures" {
  play(() => {
    (ann, ann_id) = invited("ann")
    id = ann.send(Server.rules.add(velocity()))
    _ = signed_in("admin").send(Server.people.set_role(ann_id, :manager))
    expect change_settings(ann, id, [setting(1, "Low", 1, 1)]) fails e and e.kind is :forbidden
  })
}

test "someone who hasn't accepted their invitation isn't offered a rule" {
  play(() => {
    (maya, _) = (manager(), invited("ann"))
    maya.send(Server.people.invite("cy", "cy@example.com", :engineer))
    expect maya.send(Server.handover.engineers()).map(it => it.name) == ["ann"]
  })
}

test "nor can they be handed one by a call that skips the page" {
  play(() => {
    (maya, (ann, ann_id)) = (manager(), invited("ann"))
    seen = Seen.of(Ownership { rule_id: ann.send(Server.rules.add(velocity())), owner_id: ann_id })
    maya.send(Server.people.invite("cy", "cy@example.com", :engineer))
    cy = maya.send(Server.people.list()).first_where(it => it.is_invited) else panic("not listed")
    expect maya.send(Server.handover.give(seen, cy.id)) fails e and e.kind is :invalid
  })
}

test "a rule that's edited as it's handed over ends up with its new engineer" {
  play(() => {
    (maya, (ann, ann_id), (_, bo_id)) = (manager(), invited("ann"), invited("bo"))
    id = ann.send(Server.rules.add(velocity()))
    seen = Seen.of(Ownership { rule_id: id, owner_id: ann_id })
    edited = RuleDetails { ..velocity(), name: "Speed" }
    simulate(only: [], () => {
      replies = tasks.map_index(2, i => {
        if i == 0 {
          maya.post_call(Server.handover.give(seen, bo_id))
        } else {
          ann.post_call(Server.rules.update(id, Edit.of(velocity(), edited)))
        }
      })

      rule = maya.send(Server.rules.one(id))
      expect replies[0].status() == 200 and rule.owner == "bo"
      expect replies[1].status() == if rule.details == edited { 200 } else { 403 }
    })
  })
}
