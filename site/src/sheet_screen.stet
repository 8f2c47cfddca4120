// The tuning sheet. A manager works on it, and engineers watch.
import icons { Icon }
import widgets/tabs
import ../../src/account
import ../../src/days
import ../../src/drift
import ../../src/ranking
import ../../src/sheet
import ./drift_notice { DriftNotice }
import ./layout { Shell }
import ./overload_notice { OverloadNotice }
import ./ranking_table { RankingTable }
import ./sheet_summary { Summary }
import ./sheet_table { SheetTable }

table Tab  | title: Str {
  settings | "Settings by rule"
  steps    | "Steps by yield"
}

view SheetScreen(edit show: Tab = :settings) at "/" in Shell {
  live shown = await Server.sheet.show()
  live ranked = await Server.ranking.show()
  live since_adoption = await Server.drift.show()
  live lately = await Server.days.recent()
  live me = await Server.account.me()

  <title>"Tuning sheet"</title>
  <main class="flow">
    if @shown.rules.is_empty() {
      if @since_adoption is some(found) { <DriftNotice drift={found}/> }
      if @lately is some(recent) { <OverloadNotice recent={recent}/> }
      <NoRules manages={@me.manages}/>
    } else {
      <div class="with-aside">
        <div class="stack">
          <hgroup>
            <h1>"Tuning sheet"</h1>
            <p>
              "Each stricter setting shows its yield: the extra frauds per 100 extra referrals."
            </p>
          </hgroup>
          if @since_adoption is some(found) { <DriftNotice drift={found}/> }
          if @lately is some(recent) { <OverloadNotice recent={recent}/> }
          <tabs.Tabs
            id="sheet"
            aria-label="Views"
            items={Tab.all}
            selected={@show}
            on.select={@show = value}
          >
            view label(item) { {item.title} }
          </tabs.Tabs>
          <tabs.Panel id="sheet" class="stack">
            match @show {
              :settings => <SheetTable rules={@shown.rules} manages={@me.manages}/>
              :steps => <RankingTable ranking={@ranked} capacity={@shown.capacity}/>
            }
          </tabs.Panel>
        </div>
        <Summary sheet={@shown} ranking={@ranked} manages={@me.manages}/>
      </div>
    }
  </main>
}

view NoRules(manages: Bool) {
  <div class="empty">
    <Icon name={icons.sliders_horizontal}/>
    <h1>"There are no rules to tune yet"</h1>
    <p>
      "Engineers enter their rules' settings. The manager then enters the team's capacity, and this sheet suggests a plan."
    </p>
    if manages {
      <a class="button primary" href="/people">"Invite engineers"</a>
    } else {
      <a class="button primary" href="/rules/new">"Add a rule"</a>
    }
  </div>
}
