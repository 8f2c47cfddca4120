// Every rule, with who looks after it and what it can cost and catch.
import fields
import icons { Icon }
import extra/data_table { DataTable }
import widgets/relative_time { RelativeTime }
import ../../src/account
import ../../src/rules { ShownRule }
import ./layout { Shell }

data RuleRow { id: Text, name: Text, owner: Text, updated_at: Moment }

RuleRow is fields.Fields

fn RuleRow.new(rule: ShownRule) -> RuleRow {
  RuleRow { id: rule.id, name: rule.details.name, owner: rule.owner, updated_at: rule.updated_at }
}

view RulesScreen() at "/" in Shell {
  live all_rules = await Server.rules.list()
  live me = await Server.account.me()
  live columns = [
    data_table.column("name", "Rule"),
    data_table.column("owner", "Engineer", filter: true),
    data_table.column("updated_at", "Updated"),
  ]
  live table = data_table.table(@all_rules.map(rule => RuleRow(rule)), row => row.id, @columns)

  <title>"Rules"</title>
  <main class="flow">
    <header>
      <hgroup>
        <h1>"Rules"</h1>
        <p>"Each rule refers suspicious payments to a reviewer. Its engineer keeps its figures."</p>
      </hgroup>
      if not @me.manages {
        <a class="button primary" href="/rules/new"><Icon name={icons.plus}/>"New rule"</a>
      }
    </header>
    <DataTable table={@table} label="All rules" empty="No rules yet">
      view cell(row, field) {
        match field {
          "updated_at" => <RelativeTime at={row.updated_at} is_past={true}/>
          else => "{@table.cell_text(row, field)}"
        }
      }
    </DataTable>
  </main>
}
