import test_tabs { css }
import server/scenarios
import ../share/figures { setting }
import ./account { signed_in }
import ./main { play }
import ./people { invited }
import ./rules
import ./team { change_settings, manager, velocity }

with scenarios

test "a rule that's handed over keeps its figures, and only its new engineer can change them"
    with test_tabs {
  play(() => {
    ((ann, _), (bo, _), maya) = (invited("ann"), invited("bo"), manager())
    id = ann.send(Server.rules.add(velocity()))
    expect not ann.open_tab("/rules/{id}").is_visible("Hand over")
    tab = maya.open_tab("/rules/{id}")
    tab.click("Hand over")
    tab.type("New engineer", "bo (bo@example.com)")
    tab.click("Hand it over")
    expect tab.has_text(css("main hgroup"), "Kept by bo")
    expect bo.send(Server.rules.one(id)).details == velocity()
    expect change_settings(ann, id, [setting(1, "Low", 1, 1)]) fails e and e.kind is :forbidden
    change_settings(bo, id, [setting(1, "Low", 1, 1)])
  })
}

test "only a manager hands a rule over, to an active engineer, from the owner that they saw" {
  play(() => {
    ((ann, ann_id), (bo, bo_id), (maya, maya_id)) =
      (invited("ann"), invited("bo"), invited("maya", :manager))
    seen = Seen.of(Ownership { rule_id: ann.send(Server.rules.add(velocity())), owner_id: ann_id })
    expect bo.send(Server.handover.give(seen, bo_id)) fails e and e.kind is :forbidden

    maya.send(Server.people.set_disabled(bo_id, true))
    for id in [maya_id, copy bo_id, "nobody"] {
      expect maya.send(Server.handover.give(seen, id)) fails e and e.kind is :invalid
    }

    maya.send(Server.people.set_disabled(bo_id, false))
    signed_in("admin").send(Server.handover.give(seen, bo_id))
    expect maya.send(Server.handover.give(seen, ann_id)) fails e and e.code == "changed_elsewhere"
  })
}

test "an engineer who is promoted can no longer change their rule's figures" {
  play(() => {
    (ann, ann_id) = invited("ann")
    id = ann.send(Server.rules.add(velocity()))
    signed_in("admin").send(Server.people.set_role(ann_id, :manager))
    expect change_settings(ann, id, [setting(1, "Low", 1, 1)]) fails e and e.kind is :forbidden
  })
}

test "someone who hasn't accepted their invitation isn't offered a rule" {
  play(() => {
    (maya, _) = (manager(), invited("ann"))
    maya.send(Server.people.invite("cy", "cy@example.com", :engineer))
    expect maya.send(Server.handover.engineers()).map(it => it.name) == ["ann"]
  })
}
