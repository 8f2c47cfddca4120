// Uploading files on the Results page, whatever the connection does.
import test_tabs { BrowserTab, css, in_row }
import server/scenarios { wait }
import ./main { play }
import ./team { Team, header, recorded, rows, team_with_a_plan, team_with_two_plans, the_week }

with scenarios, test_tabs

fn choose_file(tab: BrowserTab, name: Str, text: Str) {
  tab.add_file(name, "text/csv", text)
  tab.type(css("input[type=file]"), name)
}

test "a manager is told what became of each file, even if the reply is lost" {
  play(() => {
    tab = team_with_a_plan().maya.open_tab("/results")
    choose_file(tab, "bad.csv", the_week() + "2027-03-09,Velocty,1,1\n2027-03-09,Travel,5,6\n")
    expect tab.texts(css(".report strong, .report p, .report li")) == [
      "bad.csv was refused.",
      "Nothing was recorded, since the file has 2 bad rows.",
      "Line 23: No rule is named “Velocty”.",
      "Line 24: It has more frauds (6) than referrals (5).",
    ]

    tab.set_network(:lost_reply(1))
    choose_file(tab, "week.csv", the_week())
    wait(20s)
    expect tab.texts(css(".report")) == ["week.csv: 21 added, 0 changed and 0 unchanged."]
    expect tab.count(css("tbody tr")) == 7

    choose_file(tab, "late.csv", header + rows("Travel", 2, 3, 36, 3) + rows("Travel", 4, 4, 36, 4))
    expect tab.texts(css(".report")) == ["late.csv: 0 added, 1 changed and 2 unchanged."]
  })
}

// ## After a failure

fn reports(tab: BrowserTab) -> List<Text> { tab.texts(css(".report")) }

fn second_of_march(team: Team) -> Text { recorded(team.ann).last() else panic("it has results") }

// Maya chose a.csv while she was offline. It's listed as failed, and she's online again.
fn after_a_failure(team: Team) -> BrowserTab {
  tab = team.maya.open_tab("/results")
  tab.set_network(:offline)
  choose_file(tab, "a.csv", header + rows("Velocity", 2, 2, 50, 5))
  wait(1m)
  expect tab.has_text(css(".uploads li[data-stage=failed]"), "a.csv")
  tab.set_network(:ok)
  tab
}

test "removing a failed upload leaves a later correction alone" {
  play(() => {
    team = team_with_two_plans()
    tab = after_a_failure(team)
    choose_file(tab, "a.csv", header + rows("Velocity", 2, 2, 50, 5))
    expect reports(tab) == ["a.csv: 0 added, 1 changed and 0 unchanged."]
    expect second_of_march(team) == "2 140/15.00"

    tab.click("Mar 2, 2027")
    tab.click("Correct Velocity")
    tab.type("Referrals", "500")
    tab.type("Frauds", "10")
    tab.click("Save")
    tab.click("Results")
    tab.click("Remove")
    wait(1m)
    expect tab.count(css(".uploads li")) == 0 and reports(tab).is_empty()
    expect tab.texts(css("tbody tr")).last() == "Mar 2, 2027 Plan 1 180 21.5 590 20 390 over"
  })
}

test "a file doesn't wait for one that has failed, which is only recorded if it's tried again" {
  play(() => {
    team = team_with_two_plans()
    tab = after_a_failure(team)
    choose_file(tab, "b.csv", header + rows("Velocity", 2, 2, 300, 10))
    expect reports(tab) == ["b.csv: 0 added, 1 changed and 0 unchanged."]
    expect second_of_march(team) == "2 390/20.00"

    if each(false, true) {
      tab.click("Sheet")
      tab.click("Results")
    }

    tries_again = each(false, true)
    tab.click(in_row("a.csv", if tries_again { "Try again" } else { "Remove" }))
    wait(1m)
    expect reports(tab).has("a.csv: 0 added, 1 changed and 0 unchanged.") == tries_again
    expect second_of_march(team) == if tries_again { "2 140/15.00" } else { "2 390/20.00" }
  })
}
