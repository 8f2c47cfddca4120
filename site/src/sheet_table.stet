// The sheet's rows. Each has a rule, and a tile for each of its settings.
import fields
import icons { Icon }
import extra/data_table
import ../../share/figures { Setting }
import ../../share/steps { Step, step_up_to }
import ../../src/sheet { SheetRule }
import ./words

data Row { rule: SheetRule }

Row is fields.Fields

pub view SheetTable(rules: [SheetRule]) {
  live columns = [
    data_table.column("rule.name", "Rule", width: 180, cell_class: "wrap", also_shows: [
      "rule.owner",
    ]),
    data_table.column("settings", "Settings", cell_class: "wrap", has_data: false),
  ]
  live table = data_table.table(rules.map(rule => Row { rule }), row => row.rule.id, @columns)

  <div class="row">
    <data_table.Search table={@table} label="Find a rule or engineer"/>
    <small class="legend end"><SuggestedMark/>"Suggested"</small>
  </div>
  <data_table.Table table={@table} label="Settings for each rule" class="sheet">
    view cell(row, field) {
      if field == "settings" { <Tiles rule={row.rule}/> } else { <RuleTitle rule={row.rule}/> }
    }
  </data_table.Table>
  if rules.size > 10 { <data_table.Footer table={@table}/> }
}

view RuleTitle(rule: SheetRule) {
  <div class="title">
    <a href="/rules/{rule.id}">{rule.name}</a>
    <small class="muted">{rule.owner}</small>
  </div>
}

view Tiles(rule: SheetRule) {
  <div class="tiles">
    for i, setting in rule.settings {
      <div class="tile" class.planned={setting == rule.suggested}>
        <TileFace setting={setting} step={step_up_to(rule.settings, i)}>
          if setting == rule.suggested { <SuggestedMark/> }
        </TileFace>
      </div>
    }
  </div>
}

view TileFace(setting: Setting, step: Step?, children: view()) {
  <div class="name">{setting.name}</div>
  <div class="line">
    <div><b>{words.referrals(setting.referrals)}</b>" referrals"</div>
    if step is some(up) { <div>{words.referrals_change(up.extra_referrals())}</div> }
  </div>
  <div class="line">
    <div><b>{words.frauds(setting.frauds)}</b>" frauds"</div>
    if step is some(up) { <div>{words.frauds_change(up.extra_frauds())}</div> }
  </div>
  <div class="line foot">
    if step is some(up) { <b>{words.rate(up)}</b> } else { "lightest" }
    <div class="marks">children()</div>
  </div>
}

view SuggestedMark() {
  <span class="mark suggested" role="img" aria-label="Suggested">
    <Icon name={icons.sparkles}/>
  </span>
}
