fn people_in(list: Str) -> Batch { read(list).batch }

test "rows from a spreadsheet are split at tabs, and their heading is skipped" {
  rows = "Ida \"Iz\" Lee\tAcme, Inc.\t555 0100\tida@example.com\tMet in May\r\n\t\r\n"
  expect people_in("Name\tCompany\r\n" + rows) fails e and e.message.contains("no title above it")
  expect people_in("Name\tCompany\tPhone\tEmail\tNotes\r\n" + rows) == [
    Details {
      name: "Ida \"Iz\" Lee",
      company: "Acme, Inc.",
      phone: "555 0100",
      email: "ida@example.com",
      notes: "Met in May",
    },
  ]
}

test "typed rows are split at commas, and need only a name" {
  expect people_in("Ida, Acme\n\nJoe")
    == [Details { name: "Ida", company: "Acme" }, Details { name: "Joe" }]
}

test "a mistake is reported with its line" {
  expect people_in("Ida\n\n,Acme") fails e and e.message == "Line 3 has no name."
  expect people_in("a,b,c,d,e,f") fails e and e.message == "Line 1 has more than five columns."
  expect people_in("a".repeat(101)) fails e and e.message == "Something on line 1 is too long."
  expect people_in("Ida\n\"Joe") fails e and e.message.starts_with("Line 2 can't be read.")
  expect people_in("a\n".repeat(each(0, 501))) fails e and e.message.contains("1 to 500")
}

test "ditto marks don't make someone go missing" {
  expect people_in("Ida\tAcme\nJoe\t\"\nKim\t\"\nLou\tBeta") fails e
    and e.message == "Line 2 can't be read. Check its quotation marks."
}

test "a stray tab doesn't turn each typed line into one long name" {
  expect people_in("Ida, Acme, 555\t\nJoe, Beta, 556") fails e
    and e.message == "Line 2 has commas, but another line has a tab. Use just one or the other."
}

test "ordinary quotes and spaces are read as they were meant" {
  expect people_in(`Ida, "Acme, Inc."`) == [Details { name: "Ida", company: "Acme, Inc." }]
  expect people_in("\"Iz\" Lee\tAcme") == [Details { name: `"Iz" Lee`, company: "Acme" }]
  expect people_in("Name\u{a0}\nIda\u{a0}") == [Details { name: "Ida" }]
}

// What a cell means, how a spreadsheet copies it, and how someone would type it.
table Sample | meant: Str   | copied: Str    | typed: Str {
  empty      | ""           | ""             | ""
  word       | "Acme"       | "Acme"         | "Acme"
  spaced     | "Acme"       | "Acme\u{a0}"   | " Acme "
  comma      | "Acme, Inc." | "Acme, Inc."   | `"Acme, Inc."`
  inches     | `27"`        | `27"`          | `27"`
  nickname   | `"Iz" Lee`   | `"Iz" Lee`     | `"""Iz"" Lee"`
  two_lines  | "one\ntwo"   | "\"one\ntwo\"" | "\"one\ntwo\""
  ditto      | `"`          | `"`            | `"`
  unclosed   | `"Call me`   | `"Call me`     | `"Call me`
}

fn Sample.opens_a_quote(self) -> Bool { self is :ditto | :unclosed }

// Each row has the four cells that follow the name.
fn list_of(rows: [[Sample; 4]], is_typed: Bool) -> List<Text> {
  List.filled_by(rows.size, i => if is_typed {
    "Person {i}, " + rows[i].map(it => it.typed).join(", ")
  } else {
    "Person {i}\t" + rows[i].map(it => it.copied).join("\t")
  })
}

fn check_nobody_is_lost(lines: [Text], heading: Str = "") {
  found = people_in(heading + lines.join("\n")) catch _ { return }
  expect found.map(details => Text(details.name)) == List.filled_by(lines.size, i => "Person {i}")
}

test "a list is either refused, or has everyone in it" (rows: [[Sample; 4]; 2], is_typed: Bool) {
  var lines = list_of(rows, is_typed)
  check_nobody_is_lost(lines)
  lines[0].add("\t")
  check_nobody_is_lost(lines)
}

test "a list that leaves no quote open is read exactly" (cells: [Sample; 4], is_typed: Bool) {
  if cells.any(it => it.opens_a_quote()) { return }
  expect people_in(list_of([cells, cells], is_typed).join("\n")) == List.filled_by(2, i => Details {
    name: "Person {i}",
    company: cells[0].meant,
    phone: cells[1].meant,
    email: cells[2].meant,
    notes: cells[3].meant,
  })
}

test "no text makes it panic" (text: Text) {
  _ = people_in(text) catch _ { return }
}

// A slash stands for a new line. The list is tried with its commas, and with tabs in their place.
fn read_either_way(list: Str) -> Batch {
  people_in(list.replace(" / ", "\n").replace(",", each(",", "\t")))
}

test "a heading says which column is which" {
  expect read_either_way("Name, Email, Phone / Ida Lee, ida@example.com, 555 0100")
    == [Details { name: "Ida Lee", phone: "555 0100", email: "ida@example.com" }]
  expect read_either_way("COMPANY NAME, full name / Beta, Joe Kim")
    == [Details { name: "Joe Kim", company: "Beta" }]
}

test "first and last names are joined, and the columns that aren't used go into the notes" {
  heading = "First Name, Last Name, Title, Company, Phone, Phone Number, Notes"
  rows = "Ida, Lee, CFO, Acme, 555 0100, 555 0199, Met in May / , Kim, , Beta"
  expect read_either_way("{heading} / {rows}") == [
    Details {
      name: "Ida Lee",
      company: "Acme",
      phone: "555 0100",
      notes: "Met in May\nTitle: CFO\nPhone Number: 555 0199",
    },
    Details { name: "Kim", company: "Beta" },
  ]
  expect read_either_way("First name, Name / Lou, Lou Park")
    == [Details { name: "Lou Park", notes: "First name: Lou" }]
}

test "a heading needs a name, and a cell needs a title" {
  expect read_either_way("Contact, Company, Phone / Ida Lee, Acme, 555 0100") fails e
    and e.message == "The heading needs a Name column."
  expect read_either_way("Name, Company / Ida Lee, Acme / Joe Kim, Beta, 555 0101") fails e
    and e.message == "Line 3 has a cell with no title above it."
}

test "one title that isn't for a name doesn't make a heading" {
  expect read_either_way("Ida Lee, Acme, 555 0100, ida@example.com, Email / Joe Kim") == [
    Details {
      name: "Ida Lee",
      company: "Acme",
      phone: "555 0100",
      email: "ida@example.com",
      notes: "Email",
    },
    Details { name: "Joe Kim" },
  ]
}

test "a heading may follow blank rows, and isn't one of the 500" {
  expect read_either_way(" / , / Email, Name" + " / , Ida".repeat(500)).size == 500
  expect read_either_way("Email, Name") fails e and e.message.contains("1 to 500")
}

test "only the first row can be a heading" {
  expect read_either_way("Ida / Joe, Name")[1] == Details { name: "Joe", company: "Name" }
  expect read_either_way("Name, Prefers, Or / Ida, Phone, Email")
    == [Details { name: "Ida", notes: "Prefers: Phone\nOr: Email" }]
}

test "the extra columns count toward the notes' 2,000 characters" {
  list = "Name, Title, Notes / Joe / Ida, CFO, " + "я".repeat(2_000 - "\nTitle: CFO".size)
  expect read_either_way(list)[1].notes.char_count() == 2_000
  expect read_either_way(list + "я") fails e
    and e.message == "Line 3's notes and extra columns come to over 2,000 characters."
}

test "a note may have several lines wherever it is, and a name never may" {
  expect read_either_way(`Notes,Name / "one / two",Ida`)
    == [Details { name: "Ida", notes: "one\ntwo" }]
  expect people_in("Company, Name, Notes\n, Ida, \"one, two\nthree\"")
    == [Details { name: "Ida", notes: "one, two\nthree" }]
  expect read_either_way(`First name,Last name / Ida,"Lee / Joe"`) fails e
    and e.message == "Line 2 can't be read. Check its quotation marks."
}

// Every known title, two others, and a column that has none.
table Title     | written: Str    | gives: Str {
  just_name     | "Name"          | "name"
  full_name     | "FULL NAME"     | "name"
  first_name    | "First Name"    | "first"
  last_name     | "last name"     | "last"
  company       | "Company"       | "company"
  company_name  | "Company name"  | "company"
  phone         | "phone"         | "phone"
  phone_number  | "Phone Number"  | "phone"
  email         | "Email"         | "email"
  e_mail        | "E-Mail"        | "email"
  email_address | "Email address" | "email"
  notes         | "Notes"         | "notes"
  job           | "Job TITLE"     | ""
  nickname      | "Nickname"      | ""
  untitled      | ""              | ""
}

type NameTitle = Title where it is :just_name | :full_name | :first_name | :last_name

// What a row should be saved as, by README.md's rules. It's none if the list should be refused.
fn filed_by_hand(titles: [Title], cells: [Text]) -> Details? {
  has_whole_name = titles.any(it => it.gives == "name")
  var filed = Map<Text, Text>(), other_lines = List<Text>()
  for i, title in titles {
    is_needless = title.gives == "" or (has_whole_name and title is :first_name | :last_name)
    if not is_needless and not filed.has(title.gives) {
      filed[title.gives] = cells[i]
    } else if cells[i] != "" {
      if title is :untitled { return none }
      other_lines.push("{title.written}: {cells[i]}")
    }
  }

  name: Text =
    filed.get("name") else "{filed.get("first") else ""} {filed.get("last") else ""}".trim()
  Details {
    name: try ProspectName.of(name),
    company: filed.get("company") else "",
    phone: filed.get("phone") else "",
    email: filed.get("email") else "",
    notes: "{filed.get("notes") else ""}\n{other_lines.join("\n")}".trim(),
  }
}

// Each is a title, and whether the cell under it is filled in.
type FewColumns = List<(Title, Bool)> where it.size <= 20

test "under any heading, a list is refused or each cell is saved where its title says" (
  others: FewColumns,
  name: (NameTitle, Bool),
  name_at: u8,
  is_typed: Bool,
) {
  var columns: List<(Title, Bool)> = copy others
  columns.insert(name_at % (others.size + 1), name)
  titles = columns.map(it => it.0)
  cells = List.filled_by(columns.size, i => if columns[i].1 { "cell {i}" } else { "" })
  gap = if is_typed { " , " } else { " \t " }
  list = "{gap}\n{titles.map(it => it.written).join(gap)}\n{cells.join(gap)}"

  if filed_by_hand(titles, cells) is some(details) {
    expect people_in(list) == [details]
  } else {
    expect people_in(list) fails _
  }
}

// The rows are shorter than the heading, so two that ran together would still fit under it.
test "a list whose names aren't first is either refused, or has everyone in it" {
  (is_typed, first) = (each(true, false), Sample.all[each(0..Sample.all.size)])
  gap = if is_typed { ", " } else { "\t" }
  for last in Sample.all {
    for next in Sample.all {
      // That's just how a cell of two lines is written.
      if last is :unclosed and next is :ditto | :inches { continue }
      cells = [first, last, next].map(it => Text(if is_typed { it.typed } else { it.copied }))
      check_nobody_is_lost(
        ["{cells[0]}{gap}Person 0{gap}{cells[1]}", "{cells[2]}{gap}Person 1"],
        heading: "Notes,Name,Company,Phone,Email\n".replace(",", gap),
      )
    }
  }
}

// Ways to write a cell. Those that mean the same differ only in case, or in the spaces around them.
table Person  | written: Str | meant: Str {
  emile       | "Émile"      | "emile"
  loud_emile  | " ÉMILE"     | "emile"
  other_emile | "Emile"      | "another emile"
}

table Extra  | written: Str | meant: Str {
  blank      | ""           | ""
  smith      | "Smith"      | "smith"
  loud_smith | "SMITH "     | "smith"
  park       | "Park"       | "park"
}

// The second Phone is an extra column, and Notes isn't.
const with_extras = "Surname,Name,Phone,Notes,Phone"

data Row { surname: Extra, name: Person, phone: Extra, notes: Extra, second_phone: Extra }

// A blank last cell is left off.
fn Row.typed(self) -> Text {
  start = "{@surname.written},{@name.written},{@phone.written},{@notes.written}"
  if @second_phone is :blank { start } else { "{start},{@second_phone.written}" }
}

// The server skips a repeat, and with it whatever only that row's extra columns say.
test "a list is refused exactly when a row would be skipped that may be someone else" (
  rows: [Row; 4],
) {
  var reasons = List<Text>()
  for j, later in rows {
    for i, row in rows[..j] {
      if row.name.meant != later.name.meant or row.phone.meant != later.phone.meant { continue }
      lines = "Lines {i + 2} and {j + 2} differ in"
      if row.surname.meant != later.surname.meant { reasons.push("{lines} “Surname”") }
      if row.second_phone.meant != later.second_phone.meant { reasons.push("{lines} “Phone”") }
    }
  }

  list = "{with_extras}\n{rows.map(row => row.typed()).join("\n")}"
  if reasons.is_empty() {
    expect people_in(list).size == rows.size
  } else {
    expect people_in(list) fails e and reasons.any(reason => e.message.starts_with(reason))
  }
}
