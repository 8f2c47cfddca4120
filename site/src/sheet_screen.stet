// The tuning sheet. A manager works on it, and engineers watch.
import icons { Icon }
import ../../src/account
import ../../src/drift
import ../../src/sheet
import ./drift_notice { DriftNotice }
import ./layout { Shell }
import ./sheet_summary { Summary }
import ./sheet_table { SheetTable }

view SheetScreen() at "/" in Shell {
  live shown = await Server.sheet.show()
  live since_adoption = await Server.drift.show()
  live me = await Server.account.me()

  <title>"Tuning sheet"</title>
  <main class="flow">
    if @shown.rules.is_empty() {
      <NoRules manages={@me.manages}/>
    } else {
      <div class="with-aside">
        <div class="stack">
          <hgroup>
            <h1>"Tuning sheet"</h1>
            <p>
              "Each stricter setting shows its yield: the extra frauds per 100 extra referrals."
            </p>
          </hgroup>
          if @since_adoption is some(found) { <DriftNotice drift={found}/> }
          <SheetTable rules={@shown.rules} manages={@me.manages}/>
        </div>
        <Summary sheet={@shown} manages={@me.manages}/>
      </div>
    }
  </main>
}

view NoRules(manages: Bool) {
  <div class="empty">
    <Icon name={icons.sliders_horizontal}/>
    <h1>"There are no rules to tune yet"</h1>
    <p>
      "Engineers enter their rules' settings. The manager then enters the team's capacity, and this sheet suggests a plan."
    </p>
    if manages {
      <a class="button primary" href="/people">"Invite engineers"</a>
    } else {
      <a class="button primary" href="/rules/new">"Add a rule"</a>
    }
  </div>
}
