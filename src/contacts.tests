test "a spreadsheet's export is read by its column names" {
  found = parse("\u{feff}Name, Email\r\n\"Lee, Ann\", Ann@a.example \r\n,\r\nBob,bob@b.example\r\n")
  expect found.map(contact => contact.person) == ["ann@a.example", "bob@b.example"]
  expect found[0].address.as_str() == "Ann@a.example" and found[0].cells["name"] == "Lee, Ann"
  expect found[1].line == 4
}

test "someone who is listed twice is one contact" {
  found = parse("email,name\nann@a.example,Ann\nANN+demo@a.example,Annie\n")
  expect found.map(contact => contact.cells["name"]) == ["Ann"]
}

test "a bad row is reported with its line" {
  expect parse("name\nAnn\n") fails Mistake {
    message: "contacts.csv, line 1: no column is named email",
  }

  expect parse("email\na@a.example\n\"b@b.example, c@c.example\"\n") fails Mistake {
    message: "contacts.csv, line 3: \"b@b.example, c@c.example\" isn't an address",
  }

  expect parse(each("", "email,name\na@a.example\n", "email,Email\n")) fails Mistake { .. }
}

fn colleagues_in(text: Str) -> List<Text> {
  parse(text).map(contact => contact.colleague?.as_str() else "nobody")
}

test "a cc cell names a colleague, unless it's blank or the contact" {
  rows = "ann@a, Raj+x@A \nbob@b, \ncleo@c,CLEO+work@c\ndan@d,Raj+x@A\n"
  expect colleagues_in("email,{each("cc", " CC ")}\n{rows}")
    == ["Raj+x@A", "nobody", "nobody", "Raj+x@A"]
  expect colleagues_in("email,bcc\nann@a,raj@a\n") == ["nobody"]
}

test "a bad cc is reported with its line, unless its row is a repeat" {
  cell = each("raj", "raj@a, sue@a", "Raj <raj@a>", "raj@a\nBcc: sue@a", "bob+<x>@b")
  problem = (colleagues_in("email,cc\nann@a,\nbob@b,\"{cell}\"\n").join(" ")) catch e { e.message }
  expect problem == "contacts.csv, line 3: \"{cell}\" isn't an address"
  expect colleagues_in("email,cc\nann@a,\nANN@a,\"{cell}\"\n") == ["nobody"]
}

test "opt-outs may have comments, and any spelling of an address" {
  text = "\u{feff}# by phone\r\n\r\n Ann+x@A.example\t# in May\nb#b@b.example"
  expect parse_opt_outs(text) == ["ann@a.example", "b#b@b.example"]
}

test "a comment ends at a CR, as in a file that a spreadsheet saved for a Mac" {
  expect parse_opt_outs("# by phone\rann@a.example\r") == ["ann@a.example"]
}

type Line = blank | comment | plain(u8) | tagged(u8) | annotated(u8)

test "every opt-out in a file is read, and nothing else" (lines: List<Line>) {
  line_end = each("\n", "\r\n", "\r")
  written = lines.map(line => match line {
    :blank => " "
    :comment => "# nobody@a.example"
    :plain(n) => "p{n}@a.example"
    :tagged(n) => "\tP{n}+news@A.example"
    :annotated(n) => "p{n}@a.example #by phone"
  })

  expected = lines.filter_map(line => match line {
    :blank | :comment => none
    :plain(n) | :tagged(n) | :annotated(n) => "p{n}@a.example"
  })

  expect parse_opt_outs(written.join(line_end)) == expected
}

test "an opt-out that can't be understood isn't skipped" {
  line = each("ann", "@a.example", "a@a.example b@b.example", "Ann <a@a.example>", "a@a.example.")
  problem = (parse_opt_outs("# list\n{line}\n").join(" ")) catch e { e.message }
  expect problem == "opt-outs.txt, line 2: \"{line}\" isn't an address"
}

test "no text makes either reader panic" (text: Text) {
  _ = parse("email,name\n{text}") catch _ { [] }
  _ = parse("email,cc\nann@a,{text}") catch _ { [] }
  _ = parse_opt_outs(text) catch _ { [] }
}
