test "rows from a spreadsheet are split at tabs, and their heading is skipped" {
  pasted =
    "Name\tCompany\r\nIda \"Iz\" Lee\tAcme, Inc.\t555 0100\tida@example.com\tMet in May\r\n\t\r\n"
  expect read(pasted) == [
    Details {
      name: "Ida \"Iz\" Lee",
      company: "Acme, Inc.",
      phone: "555 0100",
      email: "ida@example.com",
      notes: "Met in May",
    },
  ]
}

test "typed rows are split at commas, and need only a name" {
  expect read("Ida, Acme\n\nJoe")
    == [Details { name: "Ida", company: "Acme" }, Details { name: "Joe" }]
}

test "a mistake is reported with its line" {
  expect read("Ida\n\n,Acme") fails e and e.message == "Line 3 has no name."
  expect read("a,b,c,d,e,f") fails e and e.message == "Line 1 has more than five columns."
  expect read("a".repeat(101)) fails e and e.message == "Something on line 1 is too long."
  expect read("Ida\n\"Joe") fails e and e.message.starts_with("Line 2 can't be read.")
  expect read("a\n".repeat(each(0, 501))) fails e and e.message.contains("1 to 500")
}

test "ditto marks don't make someone go missing" {
  expect read("Ida\tAcme\nJoe\t\"\nKim\t\"\nLou\tBeta") fails e
    and e.message == "Line 2 can't be read. Check its quotation marks."
}

test "a stray tab doesn't turn each typed line into one long name" {
  expect read("Ida, Acme, 555\t\nJoe, Beta, 556") fails e
    and e.message == "Line 2 has commas, but another line has a tab. Use just one or the other."
}

test "ordinary quotes and spaces are read as they were meant" {
  expect read(`Ida, "Acme, Inc."`) == [Details { name: "Ida", company: "Acme, Inc." }]
  expect read("\"Iz\" Lee\tAcme") == [Details { name: `"Iz" Lee`, company: "Acme" }]
  expect read("Name\u{a0}\nIda\u{a0}") == [Details { name: "Ida" }]
}

test "no text makes it panic" (text: Text) {
  _ = read(text) catch _ { return }
}
