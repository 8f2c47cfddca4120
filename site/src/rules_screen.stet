// Every rule, with who looks after it and what it can cost and catch.
import fields
import icons { Icon }
import extra/data_table { DataTable }
import widgets/relative_time { RelativeTime }
import ../../share/figures { Frauds }
import ../../src/account
import ../../src/rules { ShownRule }
import ./layout { Shell }
import ./words

type Status = active | retired

data RuleRow {
  id: Text,
  name: Text,
  owner: Text,
  status: Status,
  in_force: Text,
  setting_count: Int,
  fewest_referrals: Int,
  most_referrals: Int,
  fewest_frauds: Frauds,
  most_frauds: Frauds,
  updated_at: Moment,
}

RuleRow is fields.Fields

fn RuleRow.new(rule: ShownRule) -> RuleRow {
  settings = rule.details.settings
  referrals = settings.map(setting => setting.referrals).sorted()
  frauds = settings.map(setting => setting.frauds).sorted()
  RuleRow {
    id: rule.id,
    name: rule.details.name,
    owner: rule.owner,
    status: if rule.is_retired { :retired } else { :active },
    in_force: if rule.in_force is some(setting) { setting.name } else { "" },
    setting_count: settings.size,
    fewest_referrals: referrals[0],
    most_referrals: referrals[settings.size - 1],
    fewest_frauds: frauds[0],
    most_frauds: frauds[settings.size - 1],
    updated_at: rule.updated_at,
  }
}

view RulesScreen() at "/rules" in Shell {
  live all_rules = await Server.rules.list()
  live me = await Server.account.me()
  live columns = [
    data_table.column("name", "Rule"),
    data_table.column("owner", "Engineer", filter: true),
    data_table.column("status", "Status", filter: true),
    data_table.column("in_force", "In force"),
    data_table.column("setting_count", "Settings"),
    data_table.column("most_referrals", "Referrals a day"),
    data_table.column("most_frauds", "Frauds caught a day"),
    data_table.column("updated_at", "Updated"),
  ]
  live rows = @all_rules.map(rule => RuleRow(rule))
  live table = data_table.table(@rows, row => row.id, @columns, default_sort: "status,name")

  <title>"Rules"</title>
  <main class="flow">
    <header>
      <hgroup>
        <h1>"Rules"</h1>
        <p>"Each rule refers suspicious payments to a reviewer. Its engineer keeps its figures."</p>
      </hgroup>
      if not @me.manages {
        <a class="button primary" href="/rules/new"><Icon name={icons.plus}/>"New rule"</a>
      }
    </header>
    <DataTable table={@table} label="All rules" empty="No rules yet">
      view cell(row, field) {
        match field {
          "name" => <a class="row-link" href="/rules/{row.id}">{row.name}</a>
          "status" => <span class="status" class.success={row.status is :active}>
            {@table.cell_text(row, field)}
          </span>
          "in_force" => <strong>{row.in_force}</strong>
          "most_referrals" => "{words.span(words.referrals(row.fewest_referrals), words.referrals(row.most_referrals))}"
          "most_frauds" => "{words.span(words.frauds(row.fewest_frauds), words.frauds(row.most_frauds))}"
          "updated_at" => <RelativeTime at={row.updated_at} is_past={true}/>
          else => "{@table.cell_text(row, field)}"
        }
      }
    </DataTable>
  </main>
}
