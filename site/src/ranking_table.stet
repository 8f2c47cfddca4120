// The suggestion's steps in order, with what the plan adds up to after each.
import fields
import extra/data_table
import ../../src/ranking { RankedStep, Ranking }
import ./table_columns { figure_column }
import ./words

data Row { ranked: RankedStep }

Row is fields.Fields

pub view RankingTable(ranking: Ranking, capacity: Int?) {
  live columns = [
    data_table.column("ranked.rule_name", "Step", sortable: false, cell_class: "wrap"),
    figure_column("rate", "Yield"),
    figure_column("referrals", "Referrals"),
    figure_column("frauds", "Frauds caught"),
    data_table.column("outcome", "Outcome", has_data: false),
  ]
  live rows = ranking.steps.map(ranked => Row { ranked })
  live table = data_table.table(@rows, row => "{row.ranked.number}", @columns)

  <p class="muted">
    "At their lightest, the rules send {words.referrals(ranking.start.referrals)} referrals and catch {words.frauds(ranking.start.frauds)} frauds. "
    "From there, the suggestion keeps taking the step with the best yield that still fits. "
    "That's a good guide, though another mix can sometimes catch more."
  </p>
  <data_table.Table
    table={@table}
    label="Steps in order"
    empty="No stricter setting catches more fraud"
  >
    view cell(row, field) {
      <StepCell ranked={row.ranked} field={field} capacity={capacity}/>
    }
  </data_table.Table>
  if @rows.size > 10 { <data_table.Footer table={@table}/> }
}

view StepCell(ranked: RankedStep, field: Str, capacity: Int?) {
  (step, totals) = (ranked.step, ranked.totals)

  match field {
    "rate" => <strong>{words.rate(step)}</strong>
    "referrals" => <TwoLines
      main={words.referrals_change(step.extra_referrals())}
      detail="{words.referrals(totals.referrals)} in all"
    />
    "frauds" => <TwoLines
      main={words.frauds_change(step.extra_frauds())}
      detail="{words.frauds(totals.frauds)} in all"
    />
    "outcome" if ranked.is_taken => <span class="status success">"Taken"</span>
    "outcome" => <span class="status">
      if capacity is some(limit) {
        "Would be {words.referrals(totals.referrals - limit)} over"
      } else {
        "No capacity yet"
      }
    </span>
    else => <TwoLines
      main="{ranked.number}. {ranked.rule_name}"
      detail="{step.from.name} → {step.to.name}"
    />
  }
}

view TwoLines(main: Str, detail: Str) {
  <div><div>{main}</div><small class="muted">{detail}</small></div>
}
