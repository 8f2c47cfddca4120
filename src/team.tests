// The people and rules that the scenes share.
import calls { Edit, Seen }
import server/scenarios { TestClient }
import ../share/figures { RuleDetails, Settings, setting }
import ./people { invited }
import ./rules

pub fn manager(name: Str = "maya") -> TestClient { invited(name, :manager).0 }

pub fn velocity() -> RuleDetails {
  RuleDetails {
    name: "Velocity",
    settings: [setting(1, "Low", 40, 6), setting(2, "Mid", 90, 11), setting(3, "High", 190, 13)],
  }
}

pub fn change_settings(engineer: TestClient, id: Str, settings: Settings) {
  details = engineer.send(Server.rules.one(id)).details
  _ = engineer.send(Server.rules.update(id, Edit.of(details, RuleDetails { ..details, settings })))
}

pub fn retire(engineer: TestClient, id: Str) {
  engineer.send(Server.rules.set_retired(Seen.of(engineer.send(Server.rules.one(id))), true))
}
