import tasks
import test_tabs { BrowserTab, css }
import server/scenarios { anonymous, wait }
import ../share/figures { Settings, setting }
import ./account { joined, signed_in }
import ./main { play }
import ./team {
  change_settings, manager, retire, save_velocity, state_that_adopted, team_with_two_plans,
  velocity,
}

with scenarios

test "a new server has no rules, and a visitor can't list them" with test_tabs {
  play(() => {
    expect joined("ann").open_tab("/rules").is_visible("No rules yet")
    expect anonymous().send(Server.rules.list()) fails e and e.kind is :signed_out
  })
}

// Fills in a new rule, with its strictest setting first.
fn fill_in(tab: BrowserTab) {
  tab.type("Rule name", "Night spend")
  tab.click("Remove setting 2")
  tab.type("Name of setting 1", "Over $50")
  tab.type("Referrals for setting 1", "90")
  tab.type("Frauds for setting 1", "4.25")
  tab.type("Name of setting 2", "Over $500")
  tab.type("Referrals for setting 2", "20")
  tab.type("Frauds for setting 2", "3")
}

test "an engineer adds a rule once, whatever the network does" with test_tabs {
  play(() => {
    ann = joined("ann")
    tab = ann.open_tab("/rules")
    tab.click("New rule")
    fill_in(tab)
    tab.set_network(each(:ok, :lost_reply(1), :repeat(5s)))
    tab.click("Add rule")
    wait(45s)
    listed = ann.send(Server.rules.list())
    expect listed.size == 1 and listed[0].owner == "ann"
    expect listed[0].details.settings
      == [setting(3, "Over $500", 20, 3), setting(1, "Over $50", 90, 4.25)]
  })
}

test "a mistake in a rule is explained, and nothing is saved" with test_tabs {
  (field, typed, message) = each(
    ("Frauds for setting 2", "20.01", "can't catch more frauds than it has referrals"),
    ("Frauds for setting 2", "-1", "Enter a number from 0 to 1,000,000."),
    ("Referrals for setting 1", "-5", "Enter a whole number from 0 to 1,000,000."),
    ("Name of setting 2", "over $50", "each with a name of its own"),
    ("Rule name", "VELOCITY", "Another rule already has that name."),
  )

  play(() => {
    ann = joined("ann")
    _ = ann.send(Server.rules.add(velocity()))
    tab = ann.open_tab("/rules/new")
    fill_in(tab)
    tab.type(field, typed)
    tab.click("Add rule")
    expect tab.has_text(css("form"), message) and tab.value(field) == typed
    expect ann.send(Server.rules.list()).size == 1
  })
}

test "a manager can't add a rule" with test_tabs {
  play(() => {
    maya = manager()
    expect not maya.open_tab("/rules").is_visible("New rule")
    expect maya.open_tab("/rules/new").is_disabled("Add rule")
    expect maya.send(Server.rules.add(velocity())) fails e
      and e.message == "Only an engineer can add or change a rule."
  })
}

test "a rule's page shows each setting's extra referrals, extra frauds and yield" with test_tabs {
  play(() => {
    ann = joined("ann")
    id = ann.send(Server.rules.add(velocity()))
    tab = ann.open_tab("/rules/{id}")
    tab.click("Edit")
    tab.type("Frauds for setting 3", "10.75")
    tab.click("Add a setting")
    tab.type("Name of setting 4", "Off")
    tab.type("Referrals for setting 4", "0")
    tab.type("Frauds for setting 4", "0")
    tab.click("Save")
    expect tab.texts(css("tbody tr")) == [
      "Off 0 0.0 – – –",
      "Low 40 6.0 +40 +6.0 15.0 per 100",
      "Mid 90 11.0 +50 +5.0 10.0 per 100",
      "High 190 10.75 +100 −0.25 no gain",
    ]

    tab.click("Rules")
    expect tab.texts(css("tbody tr")) == ["Velocity ann Active 4 0 to 190 0.0 to 11.0 now"]
  })
}

test "neither another engineer, a manager nor an admin can change a rule" with test_tabs {
  play(() => {
    id = joined("ann").send(Server.rules.add(velocity()))
    for other in [joined("bo"), manager(), signed_in("admin")] {
      expect not other.open_tab("/rules/{id}").is_visible("Edit")
      expect change_settings(other, id, [setting(1, "Low", 1, 1)]) fails e and e.kind is :forbidden
      expect other.send(Server.rules.one(id)).details == velocity()
    }
  })
}

test "a rule's form takes eight settings, and only its engineer can save it" with test_tabs {
  play(() => {
    team = team_with_two_plans()
    tab = team.ann.open_tab("/rules/{team.velocity}/edit")
    for _ in 0..4 { tab.click("Add a setting") }
    expect not tab.is_disabled("Add a setting") and not tab.is_disabled("Save")
    tab.click("Add a setting")
    expect tab.is_disabled("Add a setting")
    tab.click("Cancel")
    expect tab.address() == "/rules/{team.velocity}"

    other = team.bo.open_tab("/rules/{team.velocity}/edit")
    expect other.is_visible("Only its own engineer can change this rule.")
    expect other.is_disabled("Save")
  })
}

test "an edit from an old screen doesn't undo a newer one" {
  play(() => {
    ann = joined("ann")
    id = ann.send(Server.rules.add(velocity()))
    change_settings(ann, id, [setting(1, "Low", 45, 6)])
    stale = Edit.of(velocity(), RuleDetails { ..velocity(), name: "Speed" })
    expect ann.send(Server.rules.update(id, stale)) fails e and e.code == "changed_elsewhere"
  })
}

test "only its engineer retires a rule, and they can restore it" with test_tabs {
  play(() => {
    ann = joined("ann")
    id = ann.send(Server.rules.add(velocity()))
    for other in [joined("bo"), manager()] {
      expect retire(other, id) fails e and e.kind is :forbidden
    }

    tab = ann.open_tab("/rules/{id}")
    tab.click("Retire")
    tab.click("Retire it")
    tab.click("Rules")
    expect tab.texts(css("tbody .status")) == ["Retired"]
    tab.click("Velocity")
    tab.click("Restore")
    expect not ann.send(Server.rules.one(id)).is_retired
  })
}

test "the server refuses impossible figures that didn't come from the form" {
  play(() => {
    (frauds, status) = each(("10", 200), ("10.01", 400), ("-1", 400))
    body = `{"details":{"name":"A","description":"","settings":[SETTING]}}`
      .replace("SETTING", `{"id":1,"name":"On","referrals":10,"frauds":FRAUDS}`)
      .replace("FRAUDS", frauds)
    ann = joined("ann").with_header("idempotency-key", "by-hand")
    expect ann.post("/_calls/rules/add", body).status() == status
  })
}

test "saving a rule as it was doesn't make its figures look fresh" {
  play(() => {
    ann = joined("ann")
    id = ann.send(Server.rules.add(velocity()))
    added_at = ann.send(Server.rules.one(id)).updated_at
    wait(1m)
    change_settings(ann, id, velocity().settings)
    expect ann.send(Server.rules.one(id)).updated_at == added_at
    change_settings(ann, id, [setting(1, "Low", 45, 6)])
    expect ann.send(Server.rules.one(id)).updated_at > added_at
  })
}

test "a rule can't be renamed as another, even a retired one" {
  play(() => {
    (ann, bo) = (joined("ann"), joined("bo"))
    retire(bo, bo.send(Server.rules.add(RuleDetails { ..velocity(), name: "Café" })))
    id = ann.send(Server.rules.add(velocity()))
    renamed = Edit.of(velocity(), RuleDetails { ..velocity(), name: " CAFE\u{301}" })
    expect ann.send(Server.rules.update(id, renamed)) fails e
      and e.message == "Another rule already has that name."
  })
}

test "of two engineers who take one name at once, one succeeds" {
  play(() => {
    engineers = [joined("ann"), joined("bo")]
    simulate(only: [], () => {
      replies = tasks.map_index(2, i => engineers[i].post_call(Server.rules.add(velocity())))
      expect replies.map(reply => reply.status()).sorted() == [200, 400]
      expect engineers[0].send(Server.rules.list()).size == 1
    })
  })
}

// Older data can have a hold or a plan whose setting has gone, and isn't in `Rule.removed`.
test "a new setting doesn't take over the hold or the count of one that went unrecorded" {
  var db = state_that_adopted([setting(5, "Max", 9, 1)])
  db.choices.put("v", 4)
  rows: Settings = [setting(each(1, 4, 5), "Minimal", 10, 2), setting(2, "Low", 40, 6)]
  expect save_velocity(edit db, rows).map(it => it.id) == [6, 1]
}

test "a new setting doesn't take over the days of one that only an earlier plan remembers" {
  var db = state_that_adopted([setting(4, "Max", 9, 1), setting(1, "Low", 40, 6)])
  rows: Settings = [setting(each(1, 4), "Minimal", 10, 2), setting(2, "Low", 40, 6)]
  expect save_velocity(edit db, rows).map(it => it.id) == [5, 1]
}

// ## Unsaved work

test "a new rule is still in its form after a look at the sheet" with test_tabs {
  play(() => {
    ann = joined("ann")
    tab = ann.open_tab("/rules/new")
    fill_in(tab)
    tab.click("Sheet")
    tab.back()
    expect tab.value("Rule name") == "Night spend"
    tab.click("Add rule")
    expect ann.send(Server.rules.list())[0].details.settings
      == [setting(3, "Over $500", 20, 3), setting(1, "Over $50", 90, 4.25)]
  })
}

type Row = Int where 1 <= it <= 3
type Entry = rename | add_setting | remove_setting(Row) | retype(Row, u8)
type Entries = List<Entry> where it.size <= 5
type Detour = reload | link_and_back | closed_tab

// An entry that the form has no place for is left out.
fn enter(tab: BrowserTab, entry: Entry) {
  count = tab.count(css("input[inputmode=numeric]"))
  match entry {
    :rename => tab.type("Rule name", "Night spend")
    :add_setting => tab.click("Add a setting")
    :remove_setting(row) => if count > 1 and row <= count { tab.click("Remove setting {row}") }
    :retype(row, figure) => if row <= count { tab.type("Referrals for setting {row}", "{figure}") }
  }
}

fn entered(tab: BrowserTab) -> List<Text> {
  var values = [tab.value("Rule name")].list()
  for row in 1..=tab.count(css("input[inputmode=numeric]")) {
    for part in ["Name of", "Referrals for", "Frauds for"] {
      values.push(tab.value("{part} setting {row}"))
    }
  }

  values
}

test "whatever was entered in a rule's form is there when its engineer comes back" (
  is_new: Bool,
  entries: Entries,
  detour: Detour,
) with test_tabs {
  set_time_limit(5m)
  play(() => {
    ann = joined("ann")
    id = ann.send(Server.rules.add(velocity()))
    address = if is_new { "/rules/new" } else { "/rules/{id}/edit" }
    var tab = ann.open_tab(address)
    for entry in entries { enter(tab, entry) }
    before = entered(tab)
    wait(2s)
    match detour {
      :reload => tab.reload()
      :link_and_back => {
        tab.click("Sheet")
        tab.back()
      }
      :closed_tab => {
        tab.close()
        tab = ann.open_tab(address)
      }
    }

    wait(2s)
    expect entered(tab) == before
  })
}

type Ending = saved | canceled | signed_out

test "a rule's form starts afresh once it's saved or canceled, or its engineer signs out" (
  is_new: Bool,
  ending: Ending,
) with test_tabs {
  play(() => {
    ann = joined("ann")
    id = ann.send(Server.rules.add(velocity()))
    address = if is_new { "/rules/new" } else { "/rules/{id}/edit" }
    tab = ann.open_tab(address)
    fill_in(tab)
    wait(2s)
    match ending {
      :saved => tab.click(if is_new { "Add rule" } else { "Save" })
      :canceled => tab.click("Cancel")
      :signed_out => {
        tab.click("Account menu")
        tab.click("Sign out")
        tab.type("Email", "ann@example.com")
        tab.type("Password", "a-password")
        tab.click("Sign in")
      }
    }

    tab.visit(address)
    wait(2s)
    saved_name = signed_in("admin").send(Server.rules.one(id)).details.name
    expect tab.value("Rule name") == if is_new { "" } else { saved_name }
    expect is_new or (saved_name == "Night spend") == (ending is :saved)
  })
}

test "an edit that was left unsaved doesn't undo figures that were saved since" with test_tabs {
  play(() => {
    ann = joined("ann")
    id = ann.send(Server.rules.add(velocity()))
    tab = ann.open_tab("/rules/{id}/edit")
    tab.type("Referrals for setting 1", "41")
    tab.click("Sheet")
    newer = [setting(1, "Low", 45, 6), setting(2, "Mid", 95, 11)]
    change_settings(ann, id, newer)
    tab.back()
    wait(2s)
    tab.click("Save")
    expect ann.send(Server.rules.one(id)).details.settings == newer
  })
}
