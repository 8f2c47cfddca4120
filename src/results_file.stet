// Reads a CSV file of results. It gives every row of the file, or refuses it and says why.
import calls { CallError, Problem }
import csv
import time { Date }
import unicode
import ../share/figures { Outcome, Referrals }
import ./in_force { History }
import ./results { Entry }

const max_rows = 20_000
const max_faults_shown = 10

table Column | title: Str {
  date       | "Date"
  rule       | "Rule"
  referrals  | "Referrals"
  frauds     | "Frauds"
}

// `positions` has one for each Column, in that order.
data Header { positions: List<Int>, width: Int }

// A row's cells in those columns, without the spaces around them.
data Cells { date: Text, rule: Text, referrals: Text, frauds: Text }

type BadRow { reason: Text }

// What a row is checked against. `rule_ids` is by the `unicode.name_key` of each rule's name.
pub data Context { rule_ids: Map<Text, Text>, history: History, now: Moment }

pub fn read(bytes: [u8], context: Context) -> List<Entry> {
  separator = separator_of(bytes)
  var entries = List<Entry>(), faults = List<Problem>(), first_lines = Map<(Date, Text), Int>()
  for (line, cells, fault) in rows_of(bytes, separator) {
    entry = {
      if fault is some(reason) { fail BadRow { reason } }
      (date, rule_id) = (date_in(cells.date, context), rule_in(cells.rule, context))
      first_line = copy first_lines.get_or_insert((date, rule_id), line)
      outcome = outcome_in(cells, separator)
      if first_line != line {
        fail BadRow { reason: "Line {first_line} has the same day and rule." }
      }

      Entry { date, rule_id, outcome }
    } catch BadRow(bad) {
      faults.push(Problem { field: none, message: "Line {line}: {bad.reason}" })
      continue
    }

    entries.push(entry)
  }

  if not faults.is_empty() { fail refusal(faults) }
  entries
}

fn refusal(take faults: List<Problem>) -> CallError {
  count = faults.size.with_noun("bad row", "bad rows")
  more = if faults.size > max_faults_shown {
    " These are the first {max_faults_shown}."
  } else {
    ""
  }

  faults.truncate(max_faults_shown)
  CallError {
    ..calls.invalid("Nothing was recorded, since the file has {count}.{more}"),
    others: faults,
  }
}

// ## Lines and columns

// Some versions of Excel for the Mac end a line with CR alone.
fn line_end(bytes: [u8]) -> u8 {
  if bytes.has('\n') { '\n' } else { '\r' }
}

// Excel uses semicolons wherever a decimal is written with a comma, so this looks at the header.
fn separator_of(bytes: [u8]) -> csv.Separator {
  for line in bytes.split(line_end(bytes)) {
    (by_comma, by_semicolon) = (titles_in(line, ','), titles_in(line, ';'))
    if by_comma + by_semicolon > 0 {
      return if by_semicolon > by_comma { ';' } else { ',' }
    }
  }

  ','
}

fn titles_in(line: [u8], separator: u8) -> Int {
  var count = 0
  for cell in line.split(separator) {
    name = cell.replace("\"", "")
    count += Column.all.count(column => name.trim().equals_no_case_ascii(column.title))
  }

  count
}

// Each row that isn't blank, with the line that it starts on, and any fault in how it's written.
fn rows_of(bytes: [u8], separator: csv.Separator) -> List<(Int, Cells, Text?)> {
  var reader = csv.line_reader(separator), header: Header? = none
  var rows = List<(Int, Cells, Text?)>()
  blank = Cells { date: "", rule: "", referrals: "", frauds: "" }
  for text in bytes.split(line_end(bytes)) {
    match reader.add_line(text) {
      :need_input => {}
      :invalid(kind) => {
        if header is none { fail calls.invalid("Line {reader.line}: {unreadable(kind)}") }
        rows.push((reader.line, blank, unreadable(kind)))
      }
      :row => if header is some(columns) {
        if reader.row.size <= columns.width {
          cells = columns.cells_in(reader.row)
          if cells != blank { rows.push((reader.line, cells, none)) }
        } else if not is_blank(reader.row) {
          rows.push((reader.line, blank, "It has more cells than the header."))
        }
      } else if not is_blank(reader.row) {
        header = header_in(reader.row, reader.line)
      }
    }

    if rows.size > max_rows {
      fail calls.invalid("A file can have {max_rows.with_commas()} rows at most. Split this one.")
    }
  }

  if reader.end() is :invalid(kind) { rows.push((reader.line, blank, unreadable(kind))) }
  if header is none and rows.is_empty() { fail calls.invalid("The file is empty.") }
  rows
}

fn unreadable(kind: csv.ErrorKind) -> Text {
  if kind is :invalid_utf8 { return "It isn't UTF-8 text. Save the file as “CSV UTF-8”." }
  "It can't be read as CSV: {kind.message()}."
}

fn is_blank(cells: [Text]) -> Bool { cells.all(cell => unicode.trim(cell).is_empty()) }

fn header_in(cells: [Text], line: Int) -> Header {
  names = cells.map(cell => unicode.name_key(cell))
  var positions = List<Int>()
  for column in Column.all {
    name = unicode.name_key(column.title)
    position = names.find(name)
      else fail calls.invalid("Line {line}: The header has no {column.title} column.")
    if names.count(other => other == name) > 1 {
      fail calls.invalid("Line {line}: The header has more than one {column.title} column.")
    }

    positions.push(position)
  }

  Header { positions, width: cells.size }
}

// A row may leave off its last cells, which are then blank.
fn Header.cells_in(self, row: [Text]) -> Cells {
  // In a wider row, nothing says which cell is in which column.
  proved require row.size <= @width

  cells = @positions.map(position => Text(unicode.trim(row.get(position) else "")))
  Cells { date: cells[0], rule: cells[1], referrals: cells[2], frauds: cells[3] }
}

// ## Cells

fn date_in(cell: Str, context: Context) -> Date {
  date = Date.parse(cell)
    else fail BadRow { reason: "{quoted(cell)} isn't a real date, written as 2027-03-02." }
  if results.date_fault(context.history, date, context.now) is some(reason) {
    fail BadRow { reason }
  }

  date
}

fn rule_in(cell: Str, context: Context) -> Text {
  context.rule_ids.get(unicode.name_key(cell))
    else fail BadRow { reason: "No rule is named {quoted(cell)}." }
}

fn outcome_in(cells: Cells, separator: csv.Separator) -> Outcome {
  referrals = figure_in(cells.referrals, :referrals, separator)
  frauds = figure_in(cells.frauds, :frauds, separator)
  if frauds > referrals {
    fail BadRow { reason: "It has more frauds ({frauds}) than referrals ({referrals})." }
  }

  Outcome { referrals, frauds }
}

fn figure_in(cell: Str, column: Column, separator: csv.Separator) -> Referrals {
  if cell.replace(",", "").parse_digits(10) is some(number)
      and Referrals.of(number) is some(figure) {
    // Between semicolons, 1,200 means 1.2.
    if not cell.has(',') or (separator == ',' and cell == number.with_commas()) { return figure }
  }

  fail BadRow {
    reason: "{column.title} must be a whole number from 0 to 1,000,000, and not {quoted(cell)}.",
  }
}

// A cell may be far too long to show.
fn quoted(cell: Str) -> Text {
  start = cell.first_bytes(320)
  if start == cell { "“{cell}”" } else { "“{start}…”" }
}
