// Reads contacts.csv and opt-outs.txt. A line that can't be understood is a failure, since skipping
// it could mean writing to someone who asked her not to.
import csv
import smtp
import ./address
import ./mistake { Mistake }

pub type Contact {
  pub readonly person: Text,
  pub readonly address: smtp.Address,
  pub readonly colleague: smtp.Address?,  // whom she wants copied
  pub readonly line: Int,
  pub readonly cells: Map<Text, Text>,  // by the column's name in lower case
}
  claim @person == address.person(@address.as_str())
  // The colleague is the row's own cc cell as it's spelled, unless that's blank or the same person.
  claim {
    cell = @cells.get("cc") else ""
    if cell.is_empty() or address.person(cell) == @person {
      @colleague is none
    } else {
      @colleague is some(other) and other.as_str() == cell
    }
  }

// Returns the address to copy on this contact's message, if there is one.
pub fn Contact.cc(self, off_limits: Set<Text>) -> smtp.Address? {
  colleague = try @colleague
  if off_limits.has(address.person(colleague.as_str())) { none } else { colleague }
}

// Returns each person's first row, in the file's order.
pub fn parse(text: Str) -> List<Contact> {
  parse_rows(text) catch csv.ParseError(e) {
    fail mistake.at_line("contacts.csv", e.line, e.kind.message().text())
  }
}

fn parse_rows(text: Str) -> List<Contact> {
  var rows = csv.named_reader(text, ',')
  rows.rename_columns(name => name.trim().lower_ascii())
  email_column = rows.names.find("email")
    else fail mistake.at_line("contacts.csv", 1, "no column is named email")

  var contacts = List<Contact>(), seen = Set<Text>()
  while rows.next() {
    if rows.row.all(cell => cell.is_blank()) { continue }
    parsed = parse_address(rows.row[email_column].trim(), "contacts.csv", rows.line)
    person = address.person(parsed.as_str())
    if seen.has(person) { continue }
    seen.add(person)

    var cells = Map<Text, Text>()
    for column, name in rows.names { cells[name] = rows.row[column].trim() }
    colleague = parse_colleague(cells.get("cc") else "", person, rows.line)
    contacts.push(Contact { person, address: parsed, colleague, line: rows.line, cells })
  }

  contacts
}

fn parse_colleague(cell: Str, person: Str, line: Int) -> smtp.Address? {
  if cell.is_empty() { return none }
  parsed = parse_address(cell, "contacts.csv", line)
  if address.person(cell) == person { none } else { parsed }
}

// Returns the people in a list of addresses, one on each line. A # at the start of a word begins a
// comment.
pub fn parse_opt_outs(text: Str) -> List<Text> {
  var people = List<Text>()
  plain = text.trim_prefix("\u{feff}").replace("\r\n", "\n").replace("\r", "\n")
  for index, line in plain.lines() {
    words = line.words().list()
    comment = words.find_where(word => word.starts_with("#")) else words.size
    email = words[..comment].join(" ")
    if email.is_empty() { continue }
    _ = parse_address(email, "opt-outs.txt", index + 1)
    people.push(address.person(email))
  }

  people
}

fn parse_address(email: Str, file: Str, line: Int) -> smtp.Address {
  smtp.Address.parse(email) else fail mistake.at_line(file, line, "\"{email}\" isn't an address")
}
