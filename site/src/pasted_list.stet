// Reads a list of prospects that was typed, or copied from a spreadsheet.
import calls
import csv
import unicode
import ../../share/details { Batch, Details, Identity, Notes, ProspectName, ShortText, identity }
import ./list_columns { Column, Detail }

// People type a space before a quoted cell, and a spreadsheet may copy a cell's own quotes as they
// are.
const as_typed = csv.Leniency { quotes: :allow_bare, trim_around_quotes: true }
const as_copied = csv.Leniency { quotes: :allow_stray }

// `lines` has the line on which each of the batch's rows begins.
pub data PastedList { batch: Batch, lines: List<Int> }

data PastedRow { line: Int, cells: List<Text> }

// A heading says which column is which. Without one, each line has a name, and then perhaps a
// company, a phone, an email and notes. One bad line refuses the whole list, so that nobody goes
// missing unnoticed.
pub fn read(text: Str) -> PastedList {
  separator: csv.Separator = if text.has('\t') { '\t' } else { ',' }
  repaired = csv.repair(text, separator, if separator == ',' { as_typed } else { as_copied })
  var reader = csv.reader(repaired, separator), found = List<Details>(), lines = List<Int>()
  var first_rows = Map<Identity, PastedRow>()
  var columns = list_columns.without_heading, has_heading = false
  loop {
    has_row = reader.next() catch e { fail bad_quotes(e.line) }
    if not has_row { break }
    (cells, line) = (reader.row, reader.line)
    if found.is_empty() and not has_heading and list_columns.from_heading(cells) is some(titled) {
      check_split(cells, titled, separator, line)
      if not titled.any(it => it.is_name()) { fail problem("The heading needs a Name column.") }
      (columns, has_heading) = (titled, true)
      continue
    }

    check_split(cells, columns, separator, line)
    if cells.all(cell => cell.is_blank()) { continue }
    (details, row) =
      (read_row(cells, columns, has_heading, line), PastedRow { line, cells: copy cells })
    check_same_person(first_rows.get_or_insert(identity(details), row), row, columns)
    found.push(details)
    lines.push(line)
  }

  batch = Batch.of(found) else fail problem("Add from 1 to 500 prospects at a time.")
  PastedList { batch, lines }
}

// The server would skip the later row as a repeat, but a column such as "Surname" may show that
// it's someone else.
fn check_same_person(first: PastedRow, later: PastedRow, columns: [Column]) {
  if first.line == later.line { return }
  for at, column in columns {
    :extra(title) = column else continue
    (one, other) = (first.cells.get(at) else "", later.cells.get(at) else "")
    if unicode.name_key(one) != unicode.name_key(other) {
      fail problem(
        "Lines {first.line} and {later.line} differ in “{title}”, but have the same name, company, phone and email. Change one of those, or remove a line."
      )
    }
  }
}

// Refuses a row that's valid CSV, but wasn't split where its writer meant.
fn check_split(cells: [Text], columns: [Column], separator: csv.Separator, line: Int) {
  // A quoted cell may have several lines. But between two stray quotes, such as ditto marks,
  // they're other people's rows.
  for at, cell in cells {
    if cell.has('\t') { fail bad_quotes(line) }
    (first_line, some(later_lines)) = cell.cut('\n') else continue
    if column_at(columns, at).is_name() or later_lines.has(separator) { fail bad_quotes(line) }

    // If rows don't begin with a name, the second quote may be in the next row's first cell. Then
    // this cell has the end of one row, and those after it have the rest of the next.
    may_join_rows = not columns[0].is_name() and at < cells.size - 1
    if may_join_rows and (first_line.is_blank() or first_line.has(separator)) {
      fail bad_quotes(line)
    }
  }

  // A spreadsheet puts tabs in all of its rows, so this one was typed.
  if separator == '\t' and cells.size == 1 and cells[0].has(',') {
    fail problem("Line {line} has commas, but another line has a tab. Use just one or the other.")
  }
}

fn read_row(cells: [Text], columns: [Column], has_heading: Bool, line: Int) -> Details {
  var given = Map.of(Detail.all, detail => (detail, Text(""))), extra_lines = List<Text>()
  for at, cell in cells {
    match column_at(columns, at) {
      :gives(detail) => given[detail] = unicode.trim(cell)
      :extra(_) | :untitled if cell.is_blank() => {}
      :extra(title) => extra_lines.push("{title}: {unicode.trim(cell)}")
      :untitled if has_heading => fail problem("Line {line} has a cell with no title above it.")
      :untitled => fail problem("Line {line} has more than five columns.")
    }
  }

  given[:full_name] = join_filled([given[:full_name], given[:first_name], given[:last_name]], " ")
  if given[:full_name].is_empty() { fail problem("Line {line} has no name.") }
  if not extra_lines.is_empty() {
    given[:notes] = Notes.of(join_filled([given[:notes]] + extra_lines, "\n"))
      else fail problem("Line {line}'s notes and extra columns come to over 2,000 characters.")
  }

  to_details(given) else fail problem("Something on line {line} is too long.")
}

fn to_details(given: Map<Detail, Text>) -> Details? {
  Details {
    name: try ProspectName.of(given[:full_name]),
    company: try ShortText.of(given[:company]),
    phone: try ShortText.of(given[:phone]),
    email: try ShortText.of(given[:email]),
    notes: try Notes.of(given[:notes]),
  }
}

fn column_at(columns: [Column], at: Size) -> Column { columns.get(at) else :untitled }

fn join_filled(parts: [Text], gap: Str) -> Text { parts.filter(it => not it.is_blank()).join(gap) }

fn bad_quotes(line: Int) -> calls.CallError {
  problem("Line {line} can't be read. Check its quotation marks.")
}

fn problem(message: Str) -> calls.CallError { calls.invalid(message, field: "list") }
