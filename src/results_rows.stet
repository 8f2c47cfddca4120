// Splits a CSV file of results into rows, by its header's columns. What the cells mean is left to
// results_file.stet.
import calls
import csv
import unicode

const max_rows = 20_000

pub table Column | title: Str {
  date           | "Date"
  rule           | "Rule"
  referrals      | "Referrals"
  frauds         | "Frauds"
}

// The line that a row starts on, and its cells in those columns, without the spaces around them.
pub data Row { line: Int, date: Text, rule: Text, referrals: Text, frauds: Text }

pub data BadRow { line: Int, reason: Text }

pub fn Row.fault(self, take reason: Text) -> BadRow { BadRow { line: @line, reason } }

// All of a file's rows that aren't blank. The bad ones are those that can't be split into columns.
pub data Rows {
  separator: csv.Separator,
  header: Header? = none,
  split: List<Row> = [],
  bad: List<BadRow> = [],
}

pub fn rows_of(bytes: [u8]) -> Rows {
  var rows = Rows { separator: separator_of(bytes) }
  var reader = csv.line_reader(rows.separator)
  for text in bytes.split(line_end(bytes)) {
    match reader.add_line(text) {
      :need_input => {}
      :row => rows.add(reader.line, reader.row)
      :invalid(kind) => rows.add_unreadable(reader.line, kind)
    }

    rows.check_limit()
  }

  if reader.end() is :invalid(kind) {
    rows.bad.push(BadRow { line: reader.line, reason: unreadable(kind) })
  }

  if rows.header is none and rows.bad.is_empty() { fail calls.invalid("The file is empty.") }
  rows
}

// The first line that isn't blank is the header.
fn Rows.add(edit self, line: Int, cells: [Text]) {
  header = @header else {
    if not is_blank(cells) { @header = header_in(cells, line) }
    return
  }

  if cells.size <= header.width {
    if header.row_in(cells, line) is some(row) { @split.push(row) }
  } else if not is_blank(cells) {
    @bad.push(BadRow { line, reason: "It has more cells than the header." })
  }
}

// Without a header, no later row could be read either.
fn Rows.add_unreadable(edit self, line: Int, kind: csv.ErrorKind) {
  if @header is none { fail calls.invalid("Line {line}: {unreadable(kind)}") }
  @bad.push(BadRow { line, reason: unreadable(kind) })
}

fn Rows.check_limit(self) {
  if @split.size + @bad.size > max_rows {
    fail calls.invalid("A file can have {max_rows.with_commas()} rows at most. Split this one.")
  }
}

fn unreadable(kind: csv.ErrorKind) -> Text {
  if kind is :invalid_utf8 { return "It isn't UTF-8 text. Save the file as “CSV UTF-8”." }
  "It can't be read as CSV: {kind.message()}."
}

fn is_blank(cells: [Text]) -> Bool { cells.all(cell => unicode.trim(cell).is_empty()) }

// ## The header

// `positions` has one for each Column, in that order.
pub data Header { positions: List<Int>, width: Int }

fn header_in(cells: [Text], line: Int) -> Header {
  names = cells.map(cell => unicode.name_key(cell))
  var positions = List<Int>()
  for column in Column.all {
    name = unicode.name_key(column.title)
    position = names.find(name)
      else fail calls.invalid("Line {line}: The header has no {column.title} column.")
    if names.count(other => other == name) > 1 {
      fail calls.invalid("Line {line}: The header has more than one {column.title} column.")
    }

    positions.push(position)
  }

  Header { positions, width: cells.size }
}

// Returns none if all four columns are blank. A row may leave off its last cells, which then are.
fn Header.row_in(self, cells: [Text], line: Int) -> Row? {
  // In a wider row, nothing says which cell is in which column.
  proved require cells.size <= @width

  named = @positions.map(position => unicode.trim(cells.get(position) else ""))
  if named.all(cell => cell.is_empty()) { return none }
  Row { line, date: named[0], rule: named[1], referrals: named[2], frauds: named[3] }
}

// ## How the file is written

// Some versions of Excel for the Mac end a line with CR alone.
fn line_end(bytes: [u8]) -> u8 {
  if bytes.has('\n') { '\n' } else { '\r' }
}

// Excel uses semicolons wherever a decimal is written with a comma, so this looks at the header.
fn separator_of(bytes: [u8]) -> csv.Separator {
  for line in bytes.split(line_end(bytes)) {
    (by_comma, by_semicolon) = (titles_in(line, ','), titles_in(line, ';'))
    if by_comma + by_semicolon > 0 {
      return if by_semicolon > by_comma { ';' } else { ',' }
    }
  }

  ','
}

fn titles_in(line: [u8], separator: u8) -> Int {
  var count = 0
  for cell in line.split(separator) {
    name = cell.replace("\"", "")
    count += Column.all.count(column => name.trim().equals_no_case_ascii(column.title))
  }

  count
}
