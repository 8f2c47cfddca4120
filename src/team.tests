// The people and rules that the scenes share.
import server/scenarios { TestClient }
import ../share/figures { RuleDetails, setting }
import ./people { invited }

pub fn manager(name: Str = "maya") -> TestClient { invited(name, :manager).0 }

pub fn velocity() -> RuleDetails {
  RuleDetails {
    name: "Velocity",
    settings: [setting(1, "Low", 40, 6), setting(2, "Mid", 90, 11), setting(3, "High", 190, 13)],
  }
}
