// Reads a CSV file of results. It gives every row of the file, or refuses it and says why.
import calls { CallError, Problem }
import csv
import time { Date }
import unicode
import ../share/figures { Entry, Outcome, Referrals }
import ./in_force { History }
import ./results_rows { BadRow, Column, Row, Rows, rows_of }

const max_faults_shown = 10

// What a row is checked against. `rule_ids` is by the `unicode.name_key` of each rule's name.
pub data Context { rule_ids: Map<Text, Text>, history: History, now: Moment }

// The line that each day and rule was first on.
type FirstLines = Map<(Date, Text), Int>

pub fn read(bytes: [u8], context: Context) -> List<Entry> {
  Rows { separator, split, bad, .. } = take rows_of(bytes)
  var entries = List<Entry>(), bad_rows = bad, first_lines = FirstLines()
  for row in split {
    entry = entry_in(row, separator, context, edit first_lines) catch BadRow(bad_row) {
      bad_rows.push(bad_row)
      continue
    }

    entries.push(entry)
  }

  if not bad_rows.is_empty() { fail refusal(bad_rows) }
  entries
}

fn refusal(take bad_rows: List<BadRow>) -> CallError {
  count = bad_rows.size.with_noun("bad row", "bad rows")
  more = if bad_rows.size > max_faults_shown {
    " These are the first {max_faults_shown}."
  } else {
    ""
  }

  bad_rows.sort_by(bad => bad.line)
  bad_rows.truncate(max_faults_shown)
  CallError {
    ..calls.invalid("Nothing was recorded, since the file has {count}.{more}"),
    others: bad_rows.map(bad => Problem { field: none, message: "Line {bad.line}: {bad.reason}" }),
  }
}

// ## One row
// Each of these fails with a BadRow.

// A row with bad figures is still the first for its day and rule.
fn entry_in(
  row: Row,
  separator: csv.Separator,
  context: Context,
  edit first_lines: FirstLines,
) -> Entry {
  (date, rule_id) = (date_in(row, context), rule_in(row, context))
  first_line = copy first_lines.get_or_insert((date, rule_id), row.line)
  outcome = outcome_in(row, separator)
  if first_line != row.line {
    fail row.fault("Line {first_line} has the same day and rule.")
  }

  Entry { date, rule_id, outcome }
}

fn date_in(row: Row, context: Context) -> Date {
  date = Date.parse(row.date)
    else fail row.fault("{quoted(row.date)} isn't a real date, written as 2027-03-02.")
  if in_force.date_fault(context.history, date, context.now) is some(reason) {
    fail row.fault(reason)
  }

  date
}

fn rule_in(row: Row, context: Context) -> Text {
  context.rule_ids.get(unicode.name_key(row.rule))
    else fail row.fault("No rule is named {quoted(row.rule)}.")
}

fn outcome_in(row: Row, separator: csv.Separator) -> Outcome {
  referrals =
    figure_in(row.referrals, separator) else fail row.fault(not_a_figure(:referrals, row.referrals))
  frauds = figure_in(row.frauds, separator) else fail row.fault(not_a_figure(:frauds, row.frauds))
  if frauds > referrals {
    fail row.fault("It has more frauds ({frauds}) than referrals ({referrals}).")
  }

  Outcome { referrals, frauds }
}

// ## One cell

fn figure_in(cell: Str, separator: csv.Separator) -> Referrals? {
  number = try cell.replace(",", "").parse_digits(10)

  // Between semicolons, 1,200 means 1.2.
  if cell.has(',') and not (separator == ',' and cell == number.with_commas()) { return none }
  Referrals.of(number)
}

fn not_a_figure(column: Column, cell: Str) -> Text {
  "{column.title} must be a whole number from 0 to 1,000,000, and not {quoted(cell)}."
}

// A cell may be far too long to show.
fn quoted(cell: Str) -> Text {
  start = cell.first_bytes(320)
  if start == cell { "“{cell}”" } else { "“{start}…”" }
}
