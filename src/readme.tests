// Follows the example in README.md, press by press.
import test_tabs { BrowserTab, css, open_tab }
import server/scenarios { checkpoint }
import ./account { mailed_code, sign_in_by_form, signed_in }
import ./main { play }
import ./readings { planned_names, totals }
import ./samples { march }
import ./team { choose_file, header, skip_to }

fn add_rule(tab: BrowserTab, name: Str, figures: [(Str, Str)]) {
  tab.click("Rules")
  tab.click("New rule")
  tab.type("Rule name", name)
  for i, (referrals, frauds) in figures {
    tab.type("Referrals for setting {i + 1}", referrals)
    tab.type("Frauds for setting {i + 1}", frauds)
  }

  if figures.size == 2 { tab.click("Remove setting 3") }
  tab.click("Add rule")
}

test "the README's example gives the figures that it says" with scenarios, test_tabs {
  play(() => {
    (tab, since) = (signed_in("admin").open_tab("/"), checkpoint())
    tab.click("People")
    tab.type("Their name", "Ann")
    tab.type("Their email", "ann@example.com")
    tab.click("Invite")

    ann = open_tab("/reset#{mailed_code("ann", since)}")
    ann.type("Password", "a-password")
    ann.click("Set password")
    ann.click("Sign in with it")
    sign_in_by_form(ann, "ann", "a-password")
    add_rule(ann, "Velocity", [("40", "6"), ("90", "11"), ("190", "13")])
    add_rule(ann, "Travel", [("30", "3"), ("110", "7.25")])

    tab.click("Sheet")
    expect planned_names(tab) == ["Lenient", "Lenient"]
    expect totals(tab) == ["70", "No capacity yet", "9.0"]
    tab.type("Daily capacity", "150")
    tab.click("Set")
    expect planned_names(tab) == ["Standard", "Lenient"]
    expect totals(tab) == ["120", "30 to spare", "14.0"]
    expect tab.texts(css(".foot b")) == ["10.0 per 100", "2.0 per 100", "5.3 per 100"]
    tab.click("Review and adopt")
    expect tab.has_text(
      css("dialog"),
      "It uses 120 of 150 daily reviews, and should catch 14.0 frauds.",
    )
    tab.click("Adopt")
    expect tab.is_visible("Plan 1 is now in force.")

    file = header + "2027-03-02,Velocity,125,12\n2027-03-02,Travel,36,3\n"
    tab.click("Results")
    skip_to(march(2), hour: 23)
    choose_file(tab, "results.csv", file)
    expect tab.is_visible("Line 2: 2027-03-02 hasn't ended yet, in UTC.")
    skip_to(march(3), hour: 0)
    choose_file(tab, "results.csv", file)
    expect tab.is_visible("results.csv: 2 added, 0 changed and 0 unchanged.")
    expect tab.texts(css("tbody tr")) == ["Mar 2, 2027 Plan 1 120 14.0 161 15 11 over"]
  })
}
