// Every day that has results, with the newest first.
import fields
import locale
import extra/data_table
import ../../src/account
import ../../src/days { DaySummary }
import ./layout { Shell }
import ./result_actions { EnterButton }
import ./results_upload { ResultsUpload }
import ./words

data DayRow { day: DaySummary, excess: Int }

DayRow is fields.Fields

view ResultsScreen() at "/results" in Shell {
  live recorded = await Server.days.list()
  live me = await Server.account.me()

  <title>"Results"</title>
  <main class="flow">
    <header>
      <hgroup>
        <h1>"Results"</h1>
        <p>"What the rules really sent each day, from midnight to midnight UTC."</p>
      </hgroup>
      if @me.manages { <EnterButton/> }
    </header>
    if @me.manages { <ResultsUpload/> }
    <DaysTable recorded={@recorded}/>
  </main>
}

view DaysTable(recorded: [DaySummary]) {
  live columns = [
    data_table.column("day.date", "Day"),
    data_table.column("day.plan_number", "Plan"),
    data_table.column("day.expected.referrals", "Planned referrals"),
    data_table.column("day.expected.frauds", "Planned frauds"),
    data_table.column("day.real.referrals", "Real referrals"),
    data_table.column("day.real.frauds", "Real frauds"),
    data_table.column("excess", "Over capacity"),
  ]
  live rows = recorded.map(day => DayRow { day, excess: max(0, day.real.referrals - day.capacity) })
  live table = data_table.table(@rows, row => "{row.day.date}", @columns)

  <data_table.Table table={@table} label="Recorded days" empty="No results have been recorded yet">
    view cell(row, field) {
      day = row.day
      match field {
        "day.date" => {
          <a class="row-link" href="/results/{day.date}">{locale.date(day.date)}</a>
          if day.missing_count > 0 { " " <span class="badge warning">"Incomplete"</span> }
        }
        "day.plan_number" => "Plan {day.plan_number}"
        "day.expected.referrals" => "{words.referrals(day.expected.referrals)}"
        "day.expected.frauds" => "{words.frauds(day.expected.frauds)}"
        "day.real.referrals" => "{words.referrals(day.real.referrals)}"
        "day.real.frauds" => "{words.real_frauds(day.real.frauds)}"
        "excess" if row.excess > 0 => <strong class="danger">
          "{words.referrals(row.excess)} over"
        </strong>
        else => <span class="muted">"–"</span>
      }
    }
  </data_table.Table>
  if recorded.size > 10 { <data_table.Footer table={@table}/> }
}
