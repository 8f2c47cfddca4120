// The sheet's rows. Each has a rule, and a tile for each of its settings.
import fields
import icons { Icon }
import extra/data_table
import ../../share/figures { Setting }
import ../../share/measure { measured_for }
import ../../share/steps { step_up_to }
import ../../src/sheet { SheetRule }
import ./measured_figures { OffEstimate }
import ./words

data Row { rule: SheetRule }

Row is fields.Fields

pub view SheetTable(rules: [SheetRule], manages: Bool) {
  live columns = [
    data_table.column("rule.name", "Rule", width: 180, cell_class: "wrap", also_shows: [
      "rule.owner",
    ]),
    data_table.column("settings", "Settings", cell_class: "wrap", has_data: false),
  ]
  live table = data_table.table(rules.map(rule => Row { rule }), row => row.rule.id, @columns)

  <div class="row">
    <data_table.Search table={@table} label="Find a rule or engineer"/>
    if manages {
      <small class="muted">"Pick a setting to hold its rule there."</small>
    }
    <div class="row end">
      <small class="legend"><SuggestedMark/>"Suggested"</small>
      <small class="legend"><InForceMark/>"In force"</small>
    </div>
  </div>
  <data_table.Table table={@table} label="Settings for each rule" class="sheet">
    view cell(row, field) {
      if field == "settings" {
        <Tiles rule={row.rule} manages={manages}/>
      } else {
        <RuleTitle rule={row.rule} manages={manages}/>
      }
    }
  </data_table.Table>
  if rules.size > 10 { <data_table.Footer table={@table}/> }
}

view RuleTitle(rule: SheetRule, manages: Bool) {
  <div class="title">
    <a href="/rules/{rule.id}">{rule.name}</a>
    <small class="muted">{rule.owner}</small>
    if rule.reason is not :suggested {
      <div class="row">
        match rule.reason {
          :held => <span class="badge primary"><Icon name={icons.pin}/>"Held"</span>
          :held_setting_removed => <span class="badge warning">"Held setting removed"</span>
          else => <span class="badge">"Refitted"</span>
        }
        if manages and rule.reason is not :refitted {
          <button
            class="link small"
            aria-label="Release {rule.name}"
            on.click={await Server.sheet.release([rule.id])}
          >
            "Release"
          </button>
        }
      </div>
    }
  </div>
}

view Tiles(rule: SheetRule, manages: Bool) {
  <div class="tiles">
    for position, setting in rule.settings {
      is_planned = setting == rule.planned
      if manages {
        <button
          class="plain tile"
          class.planned={is_planned}
          aria-label="{rule.name}: {setting.name}"
          aria-describedby="figures-{rule.id}-{setting.id} measured-{rule.id}-{setting.id}"
          aria-pressed={is_planned}
          on.click={await Server.sheet.choose(rule.id, setting.id)}
        >
          <TileFace rule={rule} setting={setting} position={position}/>
        </button>
      } else {
        <div class="tile" class.planned={is_planned} aria-current={if is_planned { "true" }}>
          <TileFace rule={rule} setting={setting} position={position}/>
        </div>
      }
    }
  </div>
}

view TileFace(rule: SheetRule, setting: Setting, position: Int) {
  step = step_up_to(rule.settings, position)

  <div class="name">{setting.name}</div>
  <div class="figures" id="figures-{rule.id}-{setting.id}">
    <div class="line">
      <div><b>{words.referrals(setting.referrals)}</b>" referrals"</div>
      if step is some(up) { <div>{words.referrals_change(up.extra_referrals())}</div> }
    </div>
    <div class="line">
      <div><b>{words.frauds(setting.frauds)}</b>" frauds"</div>
      if step is some(up) { <div>{words.frauds_change(up.extra_frauds())}</div> }
    </div>
    <div class="line foot">
      if step is some(up) { <b>{words.rate(up)}</b> } else { "lightest" }
      <div class="marks">
        if setting == rule.suggested { <SuggestedMark/> }
        if setting.id == rule.in_force?.id { <InForceMark/> }
      </div>
    </div>
    if words.baseline(rule.settings, position) is some(baseline) {
      <div class="line baseline">{baseline}</div>
    }
  </div>
  <div id="measured-{rule.id}-{setting.id}">
    if measured_for(setting, rule.measured) is some(mean) {
      <div class="measured">
        <div class="line">"Measured, {mean.day_count} days"</div>
        <div class="line"><div><b>{words.referrals(mean.referrals)}</b>" referrals"</div></div>
        <div class="line"><div><b>{words.frauds(mean.frauds)}</b>" frauds"</div></div>
        if mean.is_off_estimate(setting) { <OffEstimate/> }
      </div>
    }
  </div>
}

view SuggestedMark() {
  <span class="mark suggested" role="img" aria-label="Suggested">
    <Icon name={icons.sparkles}/>
  </span>
}

view InForceMark() {
  <span class="mark in-force" role="img" aria-label="In force"><Icon name={icons.flag}/></span>
}
