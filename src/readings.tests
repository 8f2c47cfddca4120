// What the scenes read back from the server and the page, in forms that are easy to compare.
import test_tabs { BrowserTab, css }
import server/scenarios { TestClient }
import ../share/measure { measured_for }
import ./days
import ./going_back
import ./measuring
import ./plans
import ./proposals { Review }
import ./rules
import ./sheet

// ## The sheet

pub fn planned_names(tab: BrowserTab) -> List<Text> { tab.texts(css(".tile.planned .name")) }

pub fn totals(tab: BrowserTab) -> List<Text> { tab.texts(css("aside dd")) }

// The warning about days that were over capacity, if there's one.
pub fn warnings(client: TestClient) -> List<Text> {
  client.open_tab("/").texts(css(".overload strong"))
}

// ## Plans

pub fn draft_review(client: TestClient) -> Review { client.send(Server.sheet.show()).review.value }

pub fn going_back_review(client: TestClient, number: Int) -> Review {
  client.send(Server.going_back.review(number)).review.value
}

// Each of a plan's lines, as in "Velocity Mid 90".
pub fn adopted(client: TestClient, number: Int) -> List<Text> {
  lines = client.send(Server.plans.one(number)).lines
  lines.map(line => "{line.rule_name} {line.setting.name} {line.setting.referrals}")
}

// Which plan each one went back to, with the newest first.
pub fn marks(client: TestClient) -> List<Int?> {
  client.send(Server.plans.list()).map(plan => plan.back_to)
}

// ## Results

// Each recorded day and its real totals, as in "2 190/20.00", with the newest first.
pub fn recorded(client: TestClient) -> List<Text> {
  client.send(Server.days.list()).map(it => "{it.date.day} {it.real.referrals}/{it.real.frauds}")
}

// Each of a rule's settings that has measured figures, as in "Mid 118/11.71 over 7".
pub fn measured(client: TestClient, id: Str) -> List<Text> {
  all = client.send(Server.measuring.of_rule(id))
  client.send(Server.rules.one(id)).details.settings.filter_map(setting => {
    mean = try measured_for(setting, all)
    "{setting.name} {mean.referrals}/{mean.frauds} over {mean.day_count}"
  })
}
