import server/scenarios
import ./main { play }
import ./readings { recorded }
import ./samples { march }
import ./state { Plan }
import ./team { header, outcome, rows, team_with_a_plan, team_with_two_plans, upload, uploading }

// It's 10 March, and a plan has been in force since the year 1970.
fn context() -> Context {
  plan = Plan { capacity: 1, lines: [], note: "", adopted_by: "Maya", adopted_at: Moment.epoch() }
  names = [("Velocity", "v"), ("Café, \"late\"", "c")]
  Context {
    rule_ids: Map.of(names, ((name, id)) => (unicode.name_key(name), Text(id))),
    history: [(1, plan)],
    now: march(10).start_of_day(),
  }
}

fn said(error: CallError) -> List<Text> {
  [error.message] + (error.others else []).map(it => it.message)
}

fn refusal_of(bytes: [u8]) -> List<Text> {
  _ = read(bytes, context()) catch e { return said(e) }
  []
}

test "a file with bad rows is refused with their lines and reasons, and nothing is recorded"
    with scenarios {
  play(() => {
    team = team_with_a_plan()
    file = """
      Date,Rule,Referrals,Frauds
      2027-03-09,Velocity,100,10
      2027-03-01,Travel,30,3
      2027-03-10,Travel,30,3
      2027-02-30,Travel,30,3
      2027-03-09,Velocty,30,3
      2027-03-09,Travel,5,6
      2027-03-09,Gift cards,12.5,3
      2027-03-09, velocity,100,10
      """
    expect team.maya.send(uploading(file)) fails e
      and said(e) == [
        "Nothing was recorded, since the file has 7 bad rows.",
        "Line 3: No plan was in force when 2027-03-01 began.",
        "Line 4: 2027-03-10 hasn't ended yet, in UTC.",
        "Line 5: “2027-02-30” isn't a real date, written as 2027-03-02.",
        "Line 6: No rule is named “Velocty”.",
        "Line 7: It has more frauds (6) than referrals (5).",
        "Line 8: Referrals must be a whole number from 0 to 1,000,000, and not “12.5”.",
        "Line 9: Line 2 has the same day and rule.",
      ]
    expect recorded(team.maya).is_empty()
  })
}

test "a file from Excel is read, whichever separator it has" {
  file = "\u{feff}Frauds|Note|RULE|| Date |Referrals|Note\r\n"
    + "3|\"two\r\nlines; a, b\"|\"CAFE\u{301}, \"\"late\"\"\"||2027-03-02|36|\r\n"
    + "||||||\r\n\r\n  \r\n|only a note|||||\r\n"
    + " 0 ||velocity||2027-03-09|1000000"
  expect read(file.replace("|", each(",", ";")), context()) == [
    Entry { date: march(2), rule_id: "c", outcome: outcome(36, 3) },
    Entry { date: march(9), rule_id: "v", outcome: outcome(1_000_000, 0) },
  ]
}

test "a line may end in LF, CR LF or CR" {
  file = (header + rows("Velocity", 2, 3, 1, 1)).replace("\n", each("\n", "\r\n", "\r"))
  expect read(file, context()).map(it => it.date) == [march(2), march(3)]
}

test "a line's number counts blank lines, and the lines inside a cell" {
  file = "\nDate,Rule,Referrals,Frauds,Note\n\n2027-03-02,Velocity,1,1,\"a\nb\"\n2027-03-02,Velocity,1,1\n"
  expect refusal_of(file)[1..] == ["Line 6: Line 4 has the same day and rule."]
}

test "a figure is a whole number from 0 to 1,000,000" {
  cell = each("", "-1", "+1", "1.0", "1e3", "1 2", "1000001", "99999999999999999999", "1,5", ",100")
  expect refusal_of("{header}2027-03-02,Velocity,1000000,\"{cell}\"")[1..]
    == ["Line 2: Frauds must be a whole number from 0 to 1,000,000, and not “{cell}”."]
}

test "thousands may be marked, but only where they can't be mistaken" {
  expect read("{header}2027-03-02,Velocity,\"1,200\",5", context())[0].outcome == outcome(1_200, 5)
  expect refusal_of("{header}2027-03-02,Velocity,1,000,5")[1..]
    == ["Line 2: It has more cells than the header."]
  expect refusal_of("Date;Rule;Referrals;Frauds\n2027-03-02;Velocity;1,200;0").size == 2
}

test "a row with more cells than the header is refused, even if the extra ones are blank"
    with scenarios {
  play(() => {
    team = team_with_two_plans()
    file = each(
      "Date,Rule,Referrals,Frauds,Note\n2027-03-02,Velocity,1,000,5,",
      "Date,Rule,Frauds,Referrals,Note\n2027-03-02,Velocity,1,1,200,",
    )
    expect team.maya.send(uploading(file)) fails e
      and said(e)[1..] == ["Line 2: It has more cells than the header."]
    expect recorded(team.ann).last() == "2 190/20.00"
  })
}

test "a row may be narrower than the header, and a blank line may be wider" with scenarios {
  play(() => {
    team = team_with_two_plans()
    file = """
      Date,Rule,Referrals,Frauds,Note
      2027-03-02,Velocity,"1,000",5,
      2027-03-03,Velocity,300,10
      ,,,,,,,,
      """
    expect upload(team.maya, file) == (0, 2, 0)
    expect recorded(team.ann)[5..] == ["3 390/20.00", "2 1090/15.00"]
  })
}

test "the header names each column once" {
  expect refusal_of("Date,Rule,Frauds\n") == ["Line 1: The header has no Referrals column."]
  expect refusal_of("Date,Rule,Referrals,Frauds,rule\n")
    == ["Line 1: The header has more than one Rule column."]
  expect refusal_of(each("", "\u{feff}\r\n")) == ["The file is empty."]
  expect read(header, context()).is_empty()
}

test "a header alone records nothing, and one that can't be read is the only fault" with scenarios {
  play(() => {
    maya = team_with_two_plans().maya
    expect upload(maya, header) == (0, 0, 0)
    expect maya.send(uploading(concat(["Date,Rule,Referrals,Frauds,Caf", [0xe9], "\n"]))) fails e
      and said(e) == ["Line 1: It isn't UTF-8 text. Save the file as “CSV UTF-8”."]
  })
}

test "a row with bad figures is the first for its day and rule, but one that's too wide isn't"
    with scenarios {
  play(() => {
    maya = team_with_two_plans().maya
    written = [
      "Travel,36,3,x",
      "Travel,36,3",
      "Velocity,5,6",
      "Velocity,6,5",
      "{"x".repeat(321)},1,1",
    ]
    expect maya.send(uploading(header + written.map(row => "2027-03-09,{row}\n").join(""))) fails e
      and said(e) == [
        "Nothing was recorded, since the file has 4 bad rows.",
        "Line 2: It has more cells than the header.",
        "Line 4: It has more frauds (6) than referrals (5).",
        "Line 5: Line 4 has the same day and rule.",
        "Line 6: No rule is named “{"x".repeat(320)}…”.",
      ]
    expect recorded(maya).first() == "8 201/21.00"
  })
}

test "a quote that's never closed is one more bad row, even in the header or beyond the limit" {
  unclosed = "It can't be read as CSV: a quote isn't closed."
  expect refusal_of("\"Date,Rule\nx")
    == ["Nothing was recorded, since the file has 1 bad row.", "Line 1: {unclosed}"]
  lines = List.filled_by(20_000, i => "{Date.from_day_number(i + 1)},Velocity,1,1\n")
  expect refusal_of(header + lines.join("") + "\"open")[1..] == ["Line 20002: {unclosed}"]
}

test "a line that can't be read doesn't hide the faults after it" {
  file =
    concat([header, "2027-03-02,Caf", [0xe9], ",1,1\n2027-03-02,a\"b,1,1\n2027-03-02\n\"open\nx"])
  expect refusal_of(file)[1..] == [
    "Line 2: It isn't UTF-8 text. Save the file as “CSV UTF-8”.",
    "Line 3: It can't be read as CSV: {csv.ErrorKind.bare_quote.message()}.",
    "Line 4: No rule is named “”.",
    "Line 5: It can't be read as CSV: a quote isn't closed.",
  ]
}

test "only the first ten bad rows are listed" {
  refused = refusal_of(header + rows("Velocity", 10, 20, 1, 1))
  expect refused[0]
    == "Nothing was recorded, since the file has 11 bad rows. These are the first 10."
  expect refused.size == 11 and refused[10] == "Line 11: 2027-03-19 hasn't ended yet, in UTC."
}

test "a file has 20,000 rows at most, not counting its header or blank lines" {
  lines = List.filled_by(20_001, i => "{Date.from_day_number(i)},Velocity,1,1\n\n")
  expect read(header + lines[1..].join(""), context()).size == 20_000
  expect refusal_of(header + lines.join(""))
    == ["A file can have 20,000 rows at most. Split this one."]
}

type Few = Int where 1 <= it <= 9

test "whatever another column holds, and wherever it is, the rows are read as written" (
  written: List<(Few, Referrals, Referrals, Text)>,
  turns: Few,
  has_semicolons: Bool,
) {
  var writer = csv.Writer.for_programs(if has_semicolons { ';' } else { ',' })
  var table: List<List<Text>> = [["Date", "Rule", "Referrals", "Frauds", "Note"]]
  var entries = List<Entry>()
  for (day, a, b, note) in written {
    if entries.any(it => it.date == march(day)) { continue }
    entries.push(Entry { date: march(day), rule_id: "v", outcome: outcome(max(a, b), min(a, b)) })
    table.push(["{march(day)}", "Velocity", "{max(a, b)}", "{min(a, b)}", note])
  }

  for cells in table { writer.write_row(cells[turns % 5..] + cells[..turns % 5]) }
  expect read(writer.take_text(), context()) == entries
}

table Filler   | cell: Str {
  empty        | ""
  spaces       | "  "
  empty_quotes | "\"\""
  figure       | "7"
}

type Fillers = List<Filler> where it.size <= 4
type Lines = List<(Bool, Fillers)> where it.size <= 8
type NoteCount = Int where 0 <= it <= 2

// Each line has a result or else four empty cells, and then any number of others.
test "just the lines that are wider than the header and aren't blank are refused" (
  note_count: NoteCount,
  lines: Lines,
  has_semicolons: Bool,
) {
  var file = "Date,Rule,Referrals,Frauds{",Note".repeat(note_count)}\n"
  var entries = List<Entry>(), faults = List<Text>()
  for i, (has_result, others) in lines {
    file += if has_result { "{march(i + 1)},Velocity,9,1" } else { ",,," }
    file += others.map(it => ",{it.cell}").join("") + "\n"
    if others.size > note_count and (has_result or others.has(:figure)) {
      faults.push("Line {i + 2}: It has more cells than the header.")
    } else if has_result {
      entries.push(Entry { date: march(i + 1), rule_id: "v", outcome: outcome(9, 1) })
    }
  }

  if has_semicolons { file = file.replace(",", ";") }
  if faults.is_empty() {
    expect read(file, context()) == entries
  } else {
    expect read(file, context()) fails e and said(e)[1..] == faults
  }
}

test "any bytes are read or refused" (bytes: List<u8>, has_header: Bool) {
  expect refusal_of(concat([if has_header { header } else { "" }, bytes])).size <= 11
}
