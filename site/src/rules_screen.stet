// Every rule, with who looks after it and what it can cost and catch.
import fields
import extra/data_table { DataTable }
import ../../src/rules { ShownRule }
import ./layout { Layout }

data RuleRow { id: Text, name: Text, owner: Text, updated_at: Moment }

RuleRow is fields.Fields

fn RuleRow.new(rule: ShownRule) -> RuleRow {
  RuleRow { id: rule.id, name: rule.details.name, owner: rule.owner, updated_at: rule.updated_at }
}

view RulesScreen() at "/" in Layout {
  live all_rules = await Server.rules.list()
  live columns = [
    data_table.column("name", "Rule"),
    data_table.column("owner", "Engineer", filter: true),
    data_table.column("updated_at", "Updated"),
  ]
  live table = data_table.table(@all_rules.map(rule => RuleRow(rule)), row => row.id, @columns)

  <title>"Rules"</title>
  <header>
    <h1>"Rules"</h1>
    <button on.click={Server.sign_out("/")}>"Sign out"</button>
  </header>
  <DataTable table={@table} label="Rules" empty="No rules yet"/>
}
