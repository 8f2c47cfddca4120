// One rule, and what each of its stricter settings would add.
import fields
import icons { Icon }
import extra/data_table
import widgets/relative_time { RelativeTime }
import ../../share/figures { Setting }
import ../../share/steps { Step, step_up_to }
import ../../src/account
import ../../src/rules
import ./layout { Shell }
import ./rule_actions { HandOverButton, RetireButton }
import ./words

view RuleScreen(id: Text) at "/rules/{id}" in Shell {
  live rule = await Server.rules.one(id)
  live me = await Server.account.me()

  <title>{@rule.details.name}</title>
  <main class="flow">
    <header>
      <hgroup>
        <h1>{@rule.details.name}</h1>
        <p>
          "Kept by {@rule.owner} · updated " <RelativeTime at={@rule.updated_at} is_past={true}/>
        </p>
      </hgroup>
      if @me.manages { <HandOverButton rule={@rule}/> }
      if @rule.may_edit {
        <RetireButton rule={@rule}/>
        <a class="button primary" href="/rules/{id}/edit"><Icon name={icons.pencil}/>"Edit"</a>
      }
    </header>
    if @rule.is_retired {
      <p class="alert">"This rule is retired, so new plans leave it out."</p>
    }
    if not @rule.details.description.is_blank() { <p class="note">{@rule.details.description}</p> }
    <SettingsTable settings={@rule.details.settings} in_force={@rule.in_force}/>
  </main>
}

data SettingRow { position: Int, name: Text }

SettingRow is fields.Fields

view SettingsTable(settings: [Setting], in_force: Setting?) {
  live columns = [
    data_table.column("name", "Setting", sortable: false),
    figure_column("referrals", "Referrals a day"),
    figure_column("frauds", "Frauds caught a day"),
    figure_column("extra_referrals", "Extra referrals"),
    figure_column("extra_frauds", "Extra frauds"),
    figure_column("rate", "Yield"),
  ]
  live rows = List.filled_by(settings.size, i => SettingRow { position: i, name: settings[i].name })
  live table = data_table.table(@rows, row => row.name, @columns)

  <data_table.Table table={@table} label="Settings">
    view cell(row, field) {
      setting = settings.get(row.position) else return
      match (field, step_up_to(settings, row.position)) {
        ("name", _) => {
          <strong>{setting.name}</strong>
          if setting.id == in_force?.id { " " <span class="badge success">"In force"</span> }
        }
        ("referrals", _) => "{words.referrals(setting.referrals)}"
        ("frauds", _) => "{words.frauds(setting.frauds)}"
        ("extra_referrals", some(step)) => "{words.referrals_change(step.extra_referrals())}"
        ("extra_frauds", some(step)) => "{words.frauds_change(step.extra_frauds())}"
        ("rate", some(step)) => <div>
          <div>{words.rate(step)}</div>
          if words.baseline(settings, row.position) is some(baseline) {
            <small class="muted">{baseline}</small>
          }
        </div>
        else => <span class="muted">"–"</span>
      }
    }
  </data_table.Table>
}

fn figure_column(field: Str, label: Str) -> data_table.Column {
  data_table.column(field, label, numeric: true, has_data: false)
}
