// Every plan that has been adopted, with the newest first.
import fields
import locale
import extra/data_table { DataTable }
import ../../share/figures { Totals }
import ../../src/plans { ListedPlan }
import ./going_back { BackTo }
import ./layout { Shell }
import ./words

data PlanRow { plan: ListedPlan, totals: Totals }

PlanRow is fields.Fields

view PlansScreen() at "/plans" in Shell {
  live adopted = await Server.plans.list()
  live columns = [
    data_table.column("plan.number", "Plan", sortable: false),
    data_table.column("plan.adopted_at", "Adopted"),
    data_table.column("plan.adopted_by", "By"),
    data_table.column("plan.note", "Note", sortable: false, cell_class: "wrap"),
    data_table.column("plan.capacity", "Capacity"),
    data_table.column("totals.referrals", "Referrals"),
    data_table.column("totals.frauds", "Frauds caught"),
  ]
  live rows = @adopted.map(plan => PlanRow { plan, totals: plan.totals.value })
  live table = data_table.table(@rows, row => "{row.plan.number}", @columns)

  <title>"Adopted plans"</title>
  <main class="flow">
    <hgroup>
      <h1>"Adopted plans"</h1>
      <p>"Each keeps the daily figures that it was adopted with."</p>
    </hgroup>
    <DataTable
      table={@table}
      label="All plans"
      empty="No plan has been adopted yet"
      class="numbered"
    >
      view cell(row, field) {
        plan = row.plan
        match field {
          "plan.number" => {
            <a class="row-link" href="/plans/{plan.number}">"Plan {plan.number}"</a>
            if plan.number == @adopted.size { " " <span class="badge success">"In force"</span> }
            if plan.back_to is some(earlier) { " " <BackTo number={earlier}/> }
          }
          "plan.adopted_at" => "{locale.date_time(plan.adopted_at)}"
          "plan.capacity" => "{words.referrals(plan.capacity)}"
          "totals.referrals" => "{words.referrals(row.totals.referrals)}"
          "totals.frauds" => "{words.frauds(row.totals.frauds)}"
          else => "{@table.cell_text(row, field)}"
        }
      }
    </DataTable>
  </main>
}
