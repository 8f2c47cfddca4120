// One day's results, beside what its plan expected of each rule.
import fields
import locale
import time { Date }
import extra/data_table
import ../../share/figures { Entry }
import ../../src/account
import ../../src/days { DayRule, DaySummary }
import ./layout { Shell }
import ./load_meter { Spare }
import ./result_actions { CorrectDialog, EnterButton, EnterDialog, RemoveButton, RemoveDayButton }
import ./table_columns { figure_column }
import ./words

view DayScreen(date: Date) at "/results/{date}" in Shell {
  live day = await Server.days.one(date)
  live me = await Server.account.me()
  live missing = @day.rules.filter(rule => rule.is_missing).map(rule => rule.name)

  <title>"Results for {locale.date(date)}"</title>
  <main class="flow">
    <header>
      <hgroup>
        <div class="row">
          <h1>{locale.date(date, style: :full)}</h1>
          <a class="badge" href="/plans/{@day.summary.plan_number}">
            "Plan {@day.summary.plan_number}"
          </a>
          if not @missing.is_empty() { <span class="badge warning">"Incomplete"</span> }
        </div>
        <p>"Last changed by {@day.changed_by} on {locale.date_time(@day.changed_at)}"</p>
      </hgroup>
      if @me.manages {
        <EnterButton date={date}/>
        <RemoveDayButton day={@day}/>
      }
    </header>
    <DayTotals summary={@day.summary} is_complete={@missing.is_empty()}/>
    if not @missing.is_empty() { <MissingNotice names={@missing}/> }
    <RulesTable date={date} rules={@day.rules} manages={@me.manages}/>
  </main>
}

view DayTotals(summary: DaySummary, is_complete: Bool) {
  <dl class="stats">
    <div>
      <dt>"Referrals"</dt>
      <dd>{words.referrals(summary.real.referrals)}</dd>
      <dd>"{words.referrals(summary.expected.referrals)} planned"</dd>
    </div>
    <div>
      <dt>"Frauds caught"</dt>
      <dd>{words.real_frauds(summary.real.frauds)}</dd>
      <dd>"{words.frauds(summary.expected.frauds)} planned"</dd>
    </div>
    <div>
      <dt>"The plan's capacity"</dt>
      <dd>{words.referrals(summary.capacity)}</dd>
      // A missing result could use up any room that seems to be left.
      if is_complete or summary.real.referrals > summary.capacity {
        <dd><Spare referrals={summary.real.referrals} capacity={summary.capacity}/></dd>
      }
    </div>
  </dl>
}

// Missing rules come last in the table, which may be many pages on.
view MissingNotice(names: [Text]) {
  live who = if names.size <= 5 {
    locale.list(names)
  } else {
    names.size.with_noun("rule", "rules")
  }

  <p class="alert warning">"The totals leave out {@who}, for which there's no result."</p>
}

data RuleRow { name: Text, mark: Text, rule: DayRule }

RuleRow is fields.Fields

fn RuleRow.new(rule: DayRule) -> RuleRow {
  mark = if rule.is_missing { "Missing" } else if rule.planned is none { "Not in plan" } else { "" }
  RuleRow { name: rule.name, mark, rule }
}

view RulesTable(date: Date, rules: [DayRule], manages: Bool) {
  // The dialog is outside the table, since a row can move to another page while it's open.
  var open_id: Text? = none
  live is_only_one = rules.count(rule => rule.outcome is not none) == 1
  live columns = [
    data_table.column("name", "Rule", cell_class: "wrap", also_shows: ["mark"]),
    data_table.column("setting", "Setting", has_data: false),
    figure_column("planned_referrals", "Planned referrals"),
    figure_column("planned_frauds", "Planned frauds"),
    figure_column("real_referrals", "Real referrals"),
    figure_column("real_frauds", "Real frauds"),
    figure_column("overrun", "Overrun"),
    data_table.Column { ..data_table.actions_column("Actions", width: 170), hidden: not manages },
  ]
  live table = data_table.table(rules.map(rule => RuleRow(rule)), row => row.rule.id, @columns)

  if rules.size > 10 { <data_table.Search table={@table} label="Find a rule"/> }
  <data_table.Table table={@table} label="Results by rule">
    view cell(row, field) {
      rule = row.rule
      match (field, rule.planned, rule.outcome) {
        ("name", _, _) => {
          <a href="/rules/{rule.id}">{rule.name}</a>
          if row.mark != "" {
            " " <span class="badge" class.warning={rule.is_missing}>{row.mark}</span>
          }
        }
        ("setting", some(setting), _) => <strong>{setting.name}</strong>
        ("planned_referrals", some(setting), _) => "{words.referrals(setting.referrals)}"
        ("planned_frauds", some(setting), _) => "{words.frauds(setting.frauds)}"
        ("real_referrals", _, some(outcome)) => "{words.referrals(outcome.referrals)}"
        ("real_frauds", _, some(outcome)) => "{locale.number(outcome.frauds)}"
        ("overrun", _, _) if rule.overrun is some(overrun) => <span class.danger={overrun > 0}>
          {words.referrals_change(overrun)}
        </span>
        ("actions", _, _) => <div class="row">
          verb = if rule.outcome is none { "Enter" } else { "Correct" }
          <button class="small ghost" aria-label="{verb} {rule.name}" on.click={@open_id = rule.id}>
            {verb}
          </button>
          if rule.outcome is some(outcome) {
            entry = Entry { date, rule_id: rule.id, outcome }
            <RemoveButton entry={entry} name={rule.name} is_only_one={@is_only_one}/>
          }
        </div>
        else => <span class="muted">"–"</span>
      }
    }
  </data_table.Table>
  if rules.size > 10 { <data_table.Footer table={@table}/> }
  if rules.first_where(rule => rule.id == @open_id) is some(rule) {
    if rule.outcome is some(outcome) {
      <CorrectDialog date={date} rule={rule} outcome={outcome} on.close={@open_id = none}/>
    } else {
      <EnterDialog date={date} rule={rule} on.close={@open_id = none}/>
    }
  }
}
