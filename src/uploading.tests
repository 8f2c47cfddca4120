// Uploading files on the Results page, whatever the connection does.
import calls { Edit }
import test_tabs { BrowserTab, css, in_row }
import server/scenarios { wait }
import ./main { play }
import ./readings { recorded }
import ./results
import ./samples { march }
import ./team {
  Team, choose_file, header, outcome, rows, team_with_a_plan, team_with_two_plans, the_week,
}

with scenarios, test_tabs

test "a manager is told what became of each file, even if the reply is lost" {
  play(() => {
    tab = team_with_a_plan().maya.open_tab("/results")
    choose_file(tab, "bad.csv", the_week() + "2027-03-09,Velocty,1,1\n2027-03-09,Travel,5,6\n")
    expect tab.texts(css(".report strong, .report p, .report li")) == [
      "bad.csv was refused.",
      "Nothing was recorded, since the file has 2 bad rows.",
      "Line 23: No rule is named “Velocty”.",
      "Line 24: It has more frauds (6) than referrals (5).",
    ]

    tab.click("Dismiss bad.csv")
    tab.set_network(:lost_reply(1))
    choose_file(tab, "week.csv", the_week())
    wait(20s)
    expect tab.texts(css(".report")) == ["week.csv: 21 added, 0 changed and 0 unchanged."]
    expect tab.count(css("tbody tr")) == 7

    choose_file(tab, "late.csv", header + rows("Travel", 2, 3, 36, 3) + rows("Travel", 4, 4, 36, 4))
    expect tab.texts(css(".report")) == [
      "week.csv: 21 added, 0 changed and 0 unchanged.",
      "late.csv: 0 added, 1 changed and 2 unchanged.",
    ]
  })
}

// ## After a failure

fn reports(tab: BrowserTab) -> List<Text> { tab.texts(css(".report")) }

fn second_of_march(team: Team) -> Text { recorded(team.ann).last() else panic("it has results") }

// Maya chose a.csv while she was offline. It's listed as failed, and she's online again.
fn after_a_failure(team: Team) -> BrowserTab {
  tab = team.maya.open_tab("/results")
  tab.set_network(:offline)
  choose_file(tab, "a.csv", header + rows("Velocity", 2, 2, 50, 5))
  wait(1m)
  expect tab.has_text(css(".uploads li[data-stage=failed]"), "a.csv")
  tab.set_network(:ok)
  tab
}

test "removing a failed upload leaves a later correction alone" {
  play(() => {
    team = team_with_two_plans()
    tab = after_a_failure(team)
    choose_file(tab, "a.csv", header + rows("Velocity", 2, 2, 50, 5))
    expect reports(tab) == ["a.csv: 0 added, 1 changed and 0 unchanged."]
    expect second_of_march(team) == "2 140/15.00"

    tab.click("Mar 2, 2027")
    tab.click("Correct Velocity")
    tab.type("Referrals", "500")
    tab.type("Frauds", "10")
    tab.click("Save")
    tab.click("Results")
    tab.click("Remove")
    wait(1m)
    expect tab.count(css(".uploads li")) == 0 and reports(tab).is_empty()
    expect tab.texts(css("tbody tr")).last() == "Mar 2, 2027 Plan 1 180 21.5 590 20 390 over"
  })
}

test "a file doesn't wait for one that has failed, which is only recorded if it's tried again" {
  play(() => {
    team = team_with_two_plans()
    tab = after_a_failure(team)
    choose_file(tab, "b.csv", header + rows("Velocity", 2, 2, 300, 10))
    expect reports(tab) == ["b.csv: 0 added, 1 changed and 0 unchanged."]
    expect second_of_march(team) == "2 390/20.00"

    if each(false, true) {
      tab.click("Sheet")
      tab.click("Results")
    }

    tries_again = each(false, true)
    tab.click(in_row("a.csv", if tries_again { "Try again" } else { "Remove" }))
    wait(1m)
    expect reports(tab).has("a.csv: 0 added, 1 changed and 0 unchanged.") == tries_again
    expect second_of_march(team) == if tries_again { "2 140/15.00" } else { "2 390/20.00" }
  })
}

// ## Several files

fn fixes(second_rule: Str) -> Text {
  header + rows("Velocity", 2, 2, 300, 10) + rows(second_rule, 3, 3, 1, 1)
}

test "a refusal stays beside the next file's counts, until its file is chosen again" {
  play(() => {
    team = team_with_two_plans()
    tab = team.maya.open_tab("/results")
    tab.set_network(:late_request(3s))
    choose_file(tab, "fixes.csv", fixes("Velocty"))
    wait(each(1s, 5s))
    choose_file(tab, "march-9.csv", header + rows("Travel", 9, 9, 36, 3))
    wait(1m)
    expect reports(tab) == [
      "fixes.csv was refused. Nothing was recorded, since the file has 1 bad row. Line 3: No rule is named “Velocty”.",
      "march-9.csv: 1 added, 0 changed and 0 unchanged.",
    ]
    expect second_of_march(team) == "2 190/20.00"

    choose_file(tab, "fixes.csv", fixes("Velocity"))
    expect reports(tab) == [
      "march-9.csv: 1 added, 0 changed and 0 unchanged.",
      "fixes.csv: 0 added, 2 changed and 0 unchanged.",
    ]
  })
}

test "she's told which of the files that she dropped were canceled, and which it was too late for" {
  play(() => {
    team = team_with_two_plans()
    tab = team.maya.open_tab("/results")
    names = List.filled_by(5, i => "{i}.csv")
    for i, name in names {
      tab.add_file(name, "text/csv", header + rows("Velocity", 2, 2, i, 0))
    }

    tab.set_network(:late_request(10s))
    tab.drop_files(css(".drop-zone small.muted"), names.map(name => name[..]))

    // The first has already gone, the second is next, and the last is still waiting for its turn.
    for name in ["4.csv", "1.csv", "0.csv"] { tab.click(in_row(name, "Cancel")) }
    wait(1m)
    expect reports(tab).sorted() == [
      "0.csv: 0 added, 1 changed and 0 unchanged.",
      "1.csv was canceled, and wasn't recorded.",
      "2.csv: 0 added, 1 changed and 0 unchanged.",
      "3.csv: 0 added, 1 changed and 0 unchanged.",
      "4.csv was canceled, and wasn't recorded.",
    ]
    expect second_of_march(team) == "2 93/10.00"
  })
}

// ## Against a plain model

type Name = a | b | c
type Nth = Int where 0 <= it <= 2
type Connection = good | slow | losing_a_reply | down
type Press = choose(Name, is_bad: Bool) | try_again(Nth) | remove(Nth) | dismiss(Nth)
type Presses = List<Press> where it.size <= 5
type Afterward = stay | correct_by_hand | leave_and_return

// Maya makes her presses in quick succession, and then waits until no file is on its way.
data Round { connection: Connection, presses: Presses, afterward: Afterward }

type Rounds = List<Round> where it.size <= 4

// Each file gives Velocity a number of referrals for 2 March that no other file does. One that's
// tried again keeps its place in the list, but gets a new turn.
data Upload { name: Text, referrals: Int, is_bad: Bool, turn: Int = 0, has_failed: Bool = false }

data Model {
  listed: List<Upload> = [],
  reported: List<Upload> = [],
  turns: Int = 0,
  referrals: Int = 100,  // Velocity's, as recorded for 2 March.
}

// Returns the place in the list of one of the uploads that have failed, if any has.
fn Model.failed(self, nth: Nth) -> Int? {
  places = List.filled_by(@listed.size, i => i).filter(i => @listed[i].has_failed)
  if places.is_empty() { none } else { places[nth % places.size] }
}

fn Model.choose(edit self, place: Int) {
  @turns += 1
  @listed[place].turn = @turns
  @listed[place].has_failed = false
  name = copy @listed[place].name
  @reported.retain(it => it.name != name)
}

// The files that are on their way arrive in order, or else they all fail.
fn Model.settle(edit self, connection: Connection) {
  if connection is :down {
    for edit upload in @listed { upload.has_failed = true }
  }

  for upload in @listed.filter(it => not it.has_failed).sorted_by(it => it.turn) {
    if not upload.is_bad { @referrals = upload.referrals }
    @reported.push(upload)
  }

  @listed.retain(it => it.has_failed)
}

fn click_in_list(tab: BrowserTab, place: Int, button: Str) {
  tab.click(css(".uploads li:nth-child({place + 1}) button", text: button))
}

fn make_press(press: Press, tab: BrowserTab, edit model: Model) {
  match press {
    :choose(name, is_bad) => {
      upload = Upload { name: "{name.name}.csv", referrals: 200 + model.turns, is_bad }
      rule = if is_bad { "Rule {upload.referrals}" } else { "Velocity" }
      choose_file(tab, upload.name, header + rows(rule, 2, 2, upload.referrals, 10))
      model.listed.push(upload)
      model.choose(model.listed.size - 1)
    }
    :try_again(nth) => if model.failed(nth) is some(place) {
      click_in_list(tab, place, "Try again")
      model.choose(place)
    }
    :remove(nth) => if model.failed(nth) is some(place) {
      click_in_list(tab, place, "Remove")
      _ = model.listed.remove(place)
    }
    :dismiss(nth) => if not model.reported.is_empty() {
      place = nth % model.reported.size
      tab.click(css(".reports > :nth-child({place + 1}) button"))
      _ = model.reported.remove(place)
    }
  }
}

fn Upload.report(self) -> Text {
  if not @is_bad { return "{@name}: 0 added, 1 changed and 0 unchanged." }
  "{@name} was refused. Nothing was recorded, since the file has 1 bad row. Line 2: No rule is named “Rule {@referrals}”."
}

fn expect_same_page(tab: BrowserTab, model: Model) {
  listed =
    tab.texts(css(".uploads li")).map(row => (Text(row.cut(' ').0), row.contains("Try again")))
  expect listed == model.listed.map(it => (it.name, it.has_failed))
  expect reports(tab) == model.reported.map(it => it.report())
}

fn play_round(round: Round, team: Team, tab: BrowserTab, edit model: Model) {
  match round.connection {
    :good => {}
    :slow => tab.set_network(:late_request(10s), optional: true)
    :losing_a_reply => tab.set_network(:lost_reply(1), optional: true)
    :down => tab.set_network(:offline)
  }

  for press in round.presses {
    make_press(press, tab, edit model)
    if round.connection is :good { model.settle(:good) }
    expect_same_page(tab, model)
  }

  wait(1m)
  tab.set_network(:ok)
  wait(10s)
  model.settle(round.connection)
  expect_same_page(tab, model)
  expect second_of_march(team) == "2 {model.referrals + 90}/20.00"
  match round.afterward {
    :stay => {}
    :correct_by_hand => {
      change = Edit.of(outcome(model.referrals, 10), outcome(500, 10))
      _ = team.maya.send(Server.results.correct(march(2), team.velocity, change))
      model.referrals = 500
    }
    :leave_and_return => {
      tab.click("Plans")
      tab.click("Results")
      model.reported.clear()
    }
  }
}

test "each file is listed at once, and is recorded and reported in order unless it's removed" (
  first: Presses,
  rounds: Rounds,
) {
  set_time_limit(5m)
  play(() => {
    team = team_with_two_plans()
    tab = team.maya.open_tab("/results")
    var model = Model {}

    // An outage first gives the later rounds some failures to deal with.
    for round in [Round { connection: :down, presses: first, afterward: :stay }] + rounds {
      play_round(round, team, tab, edit model)
    }
  })
}
