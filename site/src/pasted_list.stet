// Reads a list of prospects that was typed, or copied from a spreadsheet.
import calls
import csv
import ../../share/details { Batch, Details, Notes, ProspectName, ShortText }

// Each line has a name, and then perhaps a company, a phone, an email and notes. One bad line
// refuses the whole list, so that nobody goes missing unnoticed.
pub fn read(text: Str) -> Batch {
  separator: csv.Separator = if text.has('\t') { '\t' } else { ',' }
  repaired = csv.repair(text, separator, csv.Leniency { quotes: :allow_bare })
  var reader = csv.reader(repaired, separator), found = List<Details>()
  loop {
    has_row = reader.next() catch e {
      fail problem("Line {e.line} can't be read. Check its quotation marks.")
    }

    if not has_row { break }
    is_heading = found.is_empty() and reader.row[0].trim().equals_no_case_ascii("name")
    if is_heading or reader.row.all(cell => cell.is_blank()) { continue }
    found.push(read_row(reader.row, reader.line))
  }

  Batch.of(found) else fail problem("Add from 1 to 500 prospects at a time.")
}

fn read_row(cells: [Text], line: Int) -> Details {
  if cells.size > 5 and not cells[5..].all(cell => cell.is_blank()) {
    fail problem("Line {line} has more than five columns.")
  }

  if cells[0].is_blank() { fail problem("Line {line} has no name.") }
  to_details(cells) else fail problem("Something on line {line} is too long.")
}

fn to_details(cells: [Text]) -> Details? {
  Details {
    name: try ProspectName.of(cell(cells, 0)),
    company: try ShortText.of(cell(cells, 1)),
    phone: try ShortText.of(cell(cells, 2)),
    email: try ShortText.of(cell(cells, 3)),
    notes: try Notes.of(cell(cells, 4)),
  }
}

fn cell(cells: [Text], column: Size) -> Text { cells.get(column)?.trim() else "" }

fn problem(message: Str) -> calls.CallError { calls.invalid(message, field: "list") }
