// One rule, and what each of its stricter settings would add.
import calls
import fields
import icons { Icon }
import extra/data_table
import widgets/relative_time { RelativeTime }
import ../../share/figures { Setting }
import ../../share/measure { Measured, measured_for }
import ../../share/steps { Step, step_up_to }
import ../../src/account
import ../../src/measuring
import ../../src/rules { RuleVersion, ShownRule }
import ./layout { Shell }
import ./measured_figures { OffEstimate }
import ./rule_actions { HandOverButton, RetireButton, UseMeasuredButton }
import ./table_columns { figure_column }
import ./words

view RuleScreen(id: Text) at "/rules/{id}" in Shell {
  live rule = await Server.rules.one(id)
  live measured = await Server.measuring.of_rule(id)
  live me = await Server.account.me()

  <title>{@rule.details.name}</title>
  <main class="flow">
    <header>
      <hgroup>
        <h1>{@rule.details.name}</h1>
        <p>
          "Kept by {@rule.owner} · updated " <RelativeTime at={@rule.updated_at} is_past={true}/>
        </p>
      </hgroup>
      if @me.manages { <HandOverButton rule={@rule}/> }
      if @rule.may_edit {
        <RetireButton rule={@rule}/>
        <a class="button primary" href="/rules/{id}/edit"><Icon name={icons.pencil}/>"Edit"</a>
      }
    </header>
    if @rule.is_retired {
      <p class="alert">"This rule is retired, so new plans leave it out."</p>
    }
    if not @rule.details.description.is_blank() { <p class="note">{@rule.details.description}</p> }
    <SettingsTable rule={@rule} measured={@measured}/>
  </main>
}

data SettingRow { position: Int, name: Text }

SettingRow is fields.Fields

view SettingsTable(rule: ShownRule, measured: [Measured]) {
  live settings = rule.details.settings

  // The rows share this, or using one setting's figures would look like someone else's edit to the
  // next.
  live decision = calls.deciding_on(RuleVersion {
    id: rule.id,
    details: rule.details,
    updated_at: rule.updated_at,
    is_retired: rule.is_retired,
  })

  live columns = [
    data_table.column("name", "Setting", sortable: false),
    figure_column("referrals", "Referrals a day"),
    figure_column("frauds", "Frauds caught a day"),
    data_table.column("measured", "Measured", hidden: measured.is_empty(), has_data: false),
    figure_column("extra_referrals", "Extra referrals"),
    figure_column("extra_frauds", "Extra frauds"),
    figure_column("rate", "Yield"),
  ]
  live rows =
    List.filled_by(@settings.size, i => SettingRow { position: i, name: @settings[i].name })
  live table = data_table.table(@rows, row => row.name, @columns)

  <data_table.Table table={@table} label="Settings">
    view cell(row, field) {
      setting = @settings.get(row.position) else return
      match (field, step_up_to(@settings, row.position)) {
        ("name", _) => {
          <strong>{setting.name}</strong>
          if setting.id == rule.in_force?.id { " " <span class="badge success">"In force"</span> }
        }
        ("referrals", _) => "{words.referrals(setting.referrals)}"
        ("frauds", _) => "{words.frauds(setting.frauds)}"
        ("measured", _) if measured_for(setting, measured) is some(mean) => {
          <MeasuredCell setting={setting} mean={mean}>
            if rule.may_edit and mean.applied_to(setting) != setting {
              <UseMeasuredButton seen_rule={@decision.seen} setting={mean.applied_to(setting)}/>
            }
          </MeasuredCell>
        }
        ("extra_referrals", some(step)) => "{words.referrals_change(step.extra_referrals())}"
        ("extra_frauds", some(step)) => "{words.frauds_change(step.extra_frauds())}"
        ("rate", some(step)) => <div>
          <div>{words.rate(step)}</div>
          if words.baseline(@settings, row.position) is some(baseline) {
            <small class="muted">{baseline}</small>
          }
        </div>
        else => <span class="muted">"–"</span>
      }
    }
  </data_table.Table>
}

view MeasuredCell(setting: Setting, mean: Measured, children: view()) {
  <div class="measured">
    <div>"{words.referrals(mean.referrals)} referrals, {words.frauds(mean.frauds)} frauds"</div>
    <div>
      <small class="muted">"over {mean.day_count} days"</small>
      if mean.is_off_estimate(setting) { " " <OffEstimate/> }
    </div>
    children()
  </div>
}
