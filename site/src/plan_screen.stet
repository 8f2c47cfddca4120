// One adopted plan, as it was on the day, and how it differs from the one before.
import browser
import fields
import icons { Icon }
import locale
import extra/data_table
import ../../share/plan { Line, change_in, dropped, totals_of }
import ../../src/account
import ../../src/drift
import ../../src/plans { ShownPlan }
import ./drift_notice { DriftNotice }
import ./going_back { BackTo, GoBackButton }
import ./layout { Shell }
import ./load_meter { Spare }
import ./plan_csv { as_csv }
import ./words

view PlanScreen(number: Int) at "/plans/{number}" in Shell {
  live adopted = await Server.plans.one(number)
  live since_adoption = await Server.drift.show()
  live me = await Server.account.me()
  live left_out = dropped(@adopted.previous else [], @adopted.lines).map(line => line.rule_name)

  <title>"Plan {number}"</title>
  <main class="flow">
    <header>
      <hgroup>
        <div class="row">
          <h1>"Plan {number}"</h1>
          if @adopted.is_in_force {
            <span class="badge success">"In force"</span>
          } else {
            <a class="badge" href="/plans/{number + 1}">"Replaced by plan {number + 1}"</a>
          }
          if @adopted.back_to is some(earlier) { <BackTo number={earlier}/> }
        </div>
        <p>"Adopted by {@adopted.adopted_by} on {locale.date_time(@adopted.adopted_at)}"</p>
      </hgroup>
      if @me.manages and not @adopted.is_in_force { <GoBackButton earlier={@adopted}/> }
      <button on.click={Files.download(File([as_csv(@adopted.lines)], "plan-{number}.csv"))}>
        <Icon name={icons.download}/>
        "Download CSV"
      </button>
    </header>
    if not @adopted.note.is_blank() { <p class="note">{@adopted.note}</p> }
    <PlanTotals adopted={@adopted}/>
    if @since_adoption is some(found) and found.plan_number == number {
      <DriftNotice drift={found}/>
    }
    <LinesTable lines={@adopted.lines} previous={@adopted.previous}/>
    if not @left_out.is_empty() {
      <p class="muted">"Retired since plan {number - 1}: {locale.list(@left_out)}"</p>
    }
  </main>
}

view PlanTotals(adopted: ShownPlan) {
  live totals = totals_of(adopted.lines)

  <dl class="stats">
    <div>
      <dt>"Daily capacity"</dt>
      <dd>{words.referrals(adopted.capacity)}</dd>
    </div>
    <div>
      <dt>"Referrals a day"</dt>
      <dd>{words.referrals(@totals.referrals)}</dd>
      <dd><Spare referrals={@totals.referrals} capacity={adopted.capacity}/></dd>
    </div>
    <div>
      <dt>"Frauds caught a day"</dt>
      <dd>{words.frauds(@totals.frauds)}</dd>
      if adopted.previous is some(previous) {
        change = @totals.frauds - totals_of(previous).frauds
        <dd>"{words.frauds_change(change)} vs. plan {adopted.number - 1}"</dd>
      }
    </div>
  </dl>
}

data LineRow { line: Line, change: Text }

LineRow is fields.Fields

view LinesTable(lines: [Line], previous: List<Line>?) {
  live columns = [
    data_table.column("line.rule_name", "Rule", cell_class: "wrap"),
    data_table.column("line.engineer", "Engineer"),
    data_table.column("line.setting.name", "Setting"),
    data_table.column("change", "Since the plan before", hidden: previous is none),
    data_table.column("line.setting.referrals", "Referrals"),
    data_table.column("line.setting.frauds", "Frauds caught"),
  ]
  live rows = lines.map(line => LineRow {
    line,
    change: words.line_change(change_in(line, previous else [])),
  })

  live table = data_table.table(@rows, row => row.line.rule_id, @columns)

  <data_table.Table table={@table} label="The plan's settings">
    view cell(row, field) {
      setting = row.line.setting
      match field {
        "line.rule_name" => <a class="row-link" href="/rules/{row.line.rule_id}">
          {row.line.rule_name}
        </a>
        "line.setting.name" => <strong>{setting.name}</strong>
        "line.setting.referrals" => "{words.referrals(setting.referrals)}"
        "line.setting.frauds" => "{words.frauds(setting.frauds)}"
        else => "{@table.cell_text(row, field)}"
      }
    }
  </data_table.Table>
  if lines.size > 10 { <data_table.Footer table={@table}/> }
}
