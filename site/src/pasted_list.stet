// Reads a list of prospects that was typed, or copied from a spreadsheet.
import calls
import csv
import unicode
import ../../share/details { Batch, Details, Notes, ProspectName, ShortText }

// People type a space before a quoted cell, and a spreadsheet may copy a cell's own quotes as they
// are.
const as_typed = csv.Leniency { quotes: :allow_bare, trim_around_quotes: true }
const as_copied = csv.Leniency { quotes: :allow_stray }

// Each line has a name, and then perhaps a company, a phone, an email and notes. One bad line
// refuses the whole list, so that nobody goes missing unnoticed.
pub fn read(text: Str) -> Batch {
  separator: csv.Separator = if text.has('\t') { '\t' } else { ',' }
  repaired = csv.repair(text, separator, if separator == ',' { as_typed } else { as_copied })
  var reader = csv.reader(repaired, separator), found = List<Details>()
  loop {
    has_row = reader.next() catch e { fail bad_quotes(e.line) }
    if not has_row { break }
    check_split(reader.row, separator, reader.line)
    is_heading = found.is_empty() and cell(reader.row, 0).equals_no_case_ascii("name")
    if is_heading or reader.row.all(cell => cell.is_blank()) { continue }
    found.push(read_row(reader.row, reader.line))
  }

  Batch.of(found) else fail problem("Add from 1 to 500 prospects at a time.")
}

// Refuses a row that's valid CSV, but wasn't split where its writer meant.
fn check_split(cells: [Text], separator: csv.Separator, line: Int) {
  // A quoted cell may have several lines. But between two stray quotes, such as ditto marks,
  // they're other people's rows.
  has_other_rows =
    cells[0].has('\n') or cells.any(it => it.has('\t') or it.cut('\n').1?.has(separator) == true)
  if has_other_rows { fail bad_quotes(line) }

  // A spreadsheet puts tabs in all of its rows, so this one was typed.
  if separator == '\t' and cells.size == 1 and cells[0].has(',') {
    fail problem("Line {line} has commas, but another line has a tab. Use just one or the other.")
  }
}

fn read_row(cells: [Text], line: Int) -> Details {
  if cells.size > 5 and not cells[5..].all(cell => cell.is_blank()) {
    fail problem("Line {line} has more than five columns.")
  }

  if cells[0].is_blank() { fail problem("Line {line} has no name.") }
  to_details(cells) else fail problem("Something on line {line} is too long.")
}

fn to_details(cells: [Text]) -> Details? {
  Details {
    name: try ProspectName.of(cell(cells, 0)),
    company: try ShortText.of(cell(cells, 1)),
    phone: try ShortText.of(cell(cells, 2)),
    email: try ShortText.of(cell(cells, 3)),
    notes: try Notes.of(cell(cells, 4)),
  }
}

fn cell(cells: [Text], column: Size) -> Text { unicode.trim(cells.get(column) else "") }

fn bad_quotes(line: Int) -> calls.CallError {
  problem("Line {line} can't be read. Check its quotation marks.")
}

fn problem(message: Str) -> calls.CallError { calls.invalid(message, field: "list") }
