// The people and rules that the scenes share.
import calls { Edit, ExportCall, Seen }
import test_tabs { BrowserTab, css }
import time { Date }
import server/backend { fake_user }
import server/private_rows { Private }
import server/saved_state
import server/scenarios { TestClient, checkpoint, move_clock }
import ../share/figures {
  Entry, Outcome, Referrals, RuleDetails, RuleName, Setting, Settings, setting,
}
import ../share/measure { measured_for }
import ../share/plan { Line }
import ./adoption
import ./days
import ./going_back
import ./measuring
import ./people { invited }
import ./readings { draft_review, going_back_review }
import ./results { Counts }
import ./rules { RuleVersion, ShownRule }
import ./samples { march }
import ./sheet
import ./state { Plan, Rule, State }

pub fn manager(name: Str = "maya") -> TestClient { invited(name, :manager).0 }

pub fn velocity() -> RuleDetails {
  RuleDetails {
    name: "Velocity",
    settings: [setting(1, "Low", 40, 6), setting(2, "Mid", 90, 11), setting(3, "High", 190, 13)],
  }
}

fn travel() -> RuleDetails {
  RuleDetails {
    name: "Travel",
    settings: [setting(1, "Far", 30, 3), setting(2, "Near", 110, 7.25)],
  }
}

fn gift_cards() -> RuleDetails {
  RuleDetails {
    name: "Gift cards",
    settings: [setting(1, "Off", 0, 0), setting(2, "Large", 25, 0.5), setting(3, "All", 60, 7.5)],
  }
}

// Maya is the manager. Ann has the rule Velocity, and Bo has Travel and Gift cards.
pub data Team {
  maya: TestClient,
  ann: TestClient,
  bo: TestClient,
  velocity: Text,
  travel: Text,
  gift_cards: Text,
}

// The lightest settings send 70 referrals and catch 9 frauds. From there, the best steps are:
// - Gift cards to All, at 12.5 per 100, which makes 130 and 16.5.
// - Velocity to Mid, at 10 per 100, which makes 180 and 21.5.
// - Travel to Near, at 5.3 per 100, which makes 260 and 25.75.
// - Velocity to High, at 2 per 100, which makes 360 and 27.75.
pub fn new_team(capacity: Referrals? = 200) -> Team {
  (maya, ann, bo) = (manager(), invited("ann").0, invited("bo").0)
  if capacity is some(given) { set_capacity(maya, given) }
  Team {
    velocity: ann.send(Server.rules.add(velocity())),
    travel: bo.send(Server.rules.add(travel())),
    gift_cards: bo.send(Server.rules.add(gift_cards())),
    maya,
    ann,
    bo,
  }
}

pub fn set_capacity(client: TestClient, capacity: Referrals) {
  was = client.send(Server.sheet.show()).capacity
  _ = client.send(Server.sheet.set_capacity(Edit.of(was, some(capacity))))
}

pub fn change_settings(engineer: TestClient, id: Str, settings: Settings) {
  details = engineer.send(Server.rules.one(id)).details
  _ = engineer.send(Server.rules.update(id, Edit.of(details, RuleDetails { ..details, settings })))
}

pub fn retire(engineer: TestClient, id: Str) {
  engineer.send(Server.rules.set_retired(Seen.of(engineer.send(Server.rules.one(id))), true))
}

pub fn restore(engineer: TestClient, id: Str) {
  engineer.send(Server.rules.set_retired(Seen.of(engineer.send(Server.rules.one(id))), false))
}

pub fn hold(client: TestClient, rule_id: Str, setting_id: Int) {
  client.send(Server.sheet.choose(rule_id, setting_id))
}

// The call that would adopt the sheet as it is now.
pub fn adopting(client: TestClient) -> ExportCall<Int> {
  Server.adoption.adopt(Seen.of(draft_review(client).proposal), "")
}

pub fn adopt_draft(client: TestClient) { _ = client.send(adopting(client)) }

// The call that would go back to a plan, as its confirmation shows it now.
pub fn going_back_to(client: TestClient, number: Int) -> ExportCall<Int> {
  Server.going_back.confirm(number, Seen.of(going_back_review(client, number).proposal), "")
}

pub fn go_back(client: TestClient, number: Int) { _ = client.send(going_back_to(client, number)) }

// ## Results

// Sets the server's clock to this hour of a day, in UTC.
pub fn skip_to(date: Date, hour: Int = 9) {
  move_clock(Duration.from_ms((date.start_of_day() + 1h * hour).ms() - checkpoint().at))
}

// Plan 1 was adopted on the morning of 1 March, with Mid, Far and All. It's now 10 March.
pub fn team_with_a_plan() -> Team {
  team = new_team()
  adopt_draft(team.maya)
  skip_to(march(10))
  team
}

// That plan, as `readings.adopted` gives it.
pub const first_plan: List<Text> = ["Velocity Mid 90", "Travel Far 30", "Gift cards All 60"]

pub const header = "Date,Rule,Referrals,Frauds\n"

// A row for each day from `first` to `last` of March.
pub fn rows(name: Str, first: Int, last: Int, referrals: Int, frauds: Int) -> Text {
  march(first).through(march(last)).map(date => "{date},{name},{referrals},{frauds}\n").join("")
}

// The file for 2 to 8 March. Its days come to 190, 200, 210, 220, 230, 200 and 201 referrals.
pub fn the_week() -> Text {
  var file = header + rows("Travel", 2, 8, 36, 3) + rows("Gift cards", 2, 8, 54, 7)
  for i, referrals in [100, 110, 120, 130, 140, 110, 111] {
    file += rows("Velocity", i + 2, i + 2, referrals, referrals / 10)
  }

  file
}

pub fn uploading(bytes: [u8]) -> ExportCall<Counts> {
  Server.results.upload(calls.Upload {
    client_file_name: "results.csv",
    client_content_type: "text/csv",
    bytes,
  })
}

// Returns how many results were added, changed and unchanged.
pub fn upload(client: TestClient, file: Str) -> (Int, Int, Int) {
  counts = client.send(uploading(file))
  (counts.added, counts.changed, counts.unchanged)
}

pub fn choose_file(tab: BrowserTab, name: Str, text: Str) {
  tab.add_file(name, "text/csv", text)
  tab.type(css("input[type=file]"), name)
}

pub fn team_after_the_week() -> Team {
  team = team_with_a_plan()
  expect upload(team.maya, the_week()) == (21, 0, 0)
  team
}

// At 09:00 on 10 March, with a capacity of 300, plan 2 moved Travel to Near. It's now noon.
pub fn team_with_two_plans() -> Team {
  team = team_after_the_week()
  set_capacity(team.maya, 300)
  adopt_draft(team.maya)
  skip_to(march(10), hour: 12)
  team
}

// Returns the id of a new rule that has one setting.
pub fn add_pilot(engineer: TestClient, name: RuleName = "Pilot") -> Text {
  engineer.send(Server.rules.add(RuleDetails { name, settings: [setting(1, "On", 5, 1)] }))
}

pub fn rename(engineer: TestClient, id: Str, name: RuleName) {
  details = engineer.send(Server.rules.one(id)).details
  _ = engineer.send(Server.rules.update(id, Edit.of(details, RuleDetails { ..details, name })))
}

// At noon on 5 March, plan 2 moved Velocity to Low. At noon on 7 March, plan 3 moved it back. It's
// now 12 March, and the week has been uploaded.
pub fn team_with_three_plans() -> Team {
  team = new_team()
  adopt_draft(team.maya)
  for (day, setting_id) in [(5, 1), (7, 2)] {
    skip_to(march(day), hour: 12)
    hold(team.maya, team.velocity, setting_id)
    adopt_draft(team.maya)
  }

  skip_to(march(12))
  _ = upload(team.maya, the_week())
  team
}

// The call that would use a setting's measured figures as they are now, or its own if it has none.
pub fn using_measured(client: TestClient, rule_id: Str, setting_id: Int) -> ExportCall<()> {
  ShownRule { details, updated_at, is_retired, .. } = client.send(Server.rules.one(rule_id))
  own = details.settings.first_where(it => it.id == setting_id)
    else setting(setting_id, "None", 0, 0)
  mean = measured_for(own, client.send(Server.measuring.of_rule(rule_id)))
  rule = RuleVersion { id: rule_id, details, updated_at, is_retired }
  Server.rules.use_measured(Seen.of(rule), Seen.of(mean?.applied_to(own) else own))
}

pub fn outcome(referrals: Referrals, frauds: Referrals) -> Outcome { Outcome { referrals, frauds } }

pub fn enter(client: TestClient, day: Int, rule_id: Str, referrals: Referrals, frauds: Referrals) {
  client.send(Server.results.enter(march(day), rule_id, outcome(referrals, frauds)))
}

pub fn remove_result(client: TestClient, day: Int, rule_id: Str) {
  rule = client.send(Server.days.one(march(day))).rules.first_where(it => it.id == rule_id)
  seen = Entry { date: march(day), rule_id, outcome: rule?.outcome else panic("it has no result") }
  client.send(Server.results.remove(Seen.of(seen)))
}

// ## Without a server

// Ann has Velocity, whose id is "v", and a plan has been adopted with each of these settings in
// turn. One that Velocity doesn't have is as it would be in older data: not in `Rule.removed`.
pub fn state_that_adopted(settings: [Setting]) -> State {
  var db = State { capacity: 500 }
  db.rules.put("v", Private("ann", Rule { details: velocity(), updated_at: Moment.epoch() }))
  for i, adopted in settings {
    line = Line { rule_id: "v", rule_name: "Velocity", engineer: "Ann", setting: adopted }
    plan = Plan {
      capacity: 200,
      lines: [line],
      note: "",
      adopted_by: "Maya",
      adopted_at: Moment.epoch(),
    }

    db.plans.put(i + 1, Private("maya", plan))
  }

  db
}

// Saves Velocity's form as Ann, and returns the settings with the ids that they were given.
pub fn save_velocity(edit db: State, settings: Settings) -> Settings {
  var tx = saved_state.fake_tx("ann", Moment.epoch())
  was = rules.one(fake_user("ann"), db, "v").details
  change = Edit.of(was, RuleDetails { ..was, settings })
  rules.update(fake_user("ann"), edit db, edit tx, "v", change).settings
}
