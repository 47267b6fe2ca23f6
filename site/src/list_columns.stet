// Which column of a pasted list is which.
import unicode

pub type Detail = full_name | first_name | last_name | company | phone | email | notes

// README.md lists these.
table detail_titled(folded_title: Str) -> Detail? {
  "name" or "full name"                  => :full_name
  "first name"                           => :first_name
  "last name"                            => :last_name
  "company" or "company name"            => :company
  "phone" or "phone number"              => :phone
  "email" or "e-mail" or "email address" => :email
  "notes"                                => :notes
  else                                   => none
}

// The known titles are all ASCII.
fn fold(title: Str) -> Text { unicode.trim(title).lower_ascii() }

// An `extra` column goes into the notes.
pub type Column = gives(Detail) | extra(title: Text) | untitled

pub fn Column.is_name(self) -> Bool { self is :gives(:full_name | :first_name | :last_name) }

pub const without_heading: List<Column> = [
  :gives(:full_name), :gives(:company), :gives(:phone), :gives(:email), :gives(:notes),
]

// Returns none if the row isn't a heading. No two of the columns give the same detail.
pub fn from_heading(cells: [Text]) -> List<Column>? {
  known = cells.filter_map(cell => detail_titled(fold(cell)))
  if known.size < 2 and not known.any(detail => Column.gives(detail).is_name()) { return none }

  var taken = Set<Detail>(), columns = List<Column>()
  if known.has(:full_name) { taken = Set.of([Detail.first_name, :last_name]) }
  for cell in cells {
    if cell.is_blank() {
      columns.push(:untitled)
    } else if detail_titled(fold(cell)) is some(detail) and taken.add(detail) {
      columns.push(:gives(detail))
    } else {
      columns.push(:extra(unicode.trim(cell)))
    }
  }

  columns
}
