// A template is a Subject line, a blank line and a body. In both, {{name}} stands for the contact's
// cell in the column called name.
import ./contacts { Contact }
import ./mistake

type Piece = words(Text) | column(Text)

pub type Template { pub readonly name: Text, subject: List<Piece>, body: List<Piece> }

pub data Letter { subject: Text, body: Text }

pub fn parse(name: Str, text: Str) -> Template {
  file = "templates/{name}"
  lines = text.trim_prefix("\u{feff}").lines()
  subject = (lines.first()?.strip_prefix("Subject:") else "").trim()
  if subject.is_empty() or has_control_character(subject) {
    fail mistake.at_line(file, 1, "expected \"Subject:\" and a subject")
  }

  if lines.size < 3 or not lines[1].is_blank() or lines[2..].all(line => line.is_blank()) {
    fail mistake.at_line(file, 2, "expected a blank line, and then the message")
  }

  var body = List<Piece>()
  for index in 2..lines.size { body.append(pieces_of("{lines[index]}\n", file, index + 1)) }
  Template { name, subject: pieces_of(subject, file, 1), body }
}

fn pieces_of(line: Str, file: Str, line_number: Int) -> List<Piece> {
  var pieces = List<Piece>(), rest = line
  while rest.cut_text(`{{`) is (words, some(opened)) {
    (column, some(after)) =
      opened.cut_text(`}}`) else fail mistake.at_line(file, line_number, `a {{ has no }}`)
    pieces.push(:words(words))
    pieces.push(:column(column.trim().lower_ascii()))
    rest = after
  }

  pieces.push(:words(rest))
  pieces
}

// Fails if a cell that it needs is blank, so that nobody gets "Hi ,".
pub fn Template.fill(self, contact: Contact) -> Letter {
  subject = @join(@subject, contact)
  if has_control_character(subject) {
    fail @misfit(contact, "would have a line break or a control character in its subject")
  }

  Letter { subject, body: @join(@body, contact) }
}

fn Template.join(self, pieces: [Piece], contact: Contact) -> Text {
  var text = ""
  for piece in pieces {
    match piece {
      :words(words) => text.add(words)
      :column(column) => {
        cell = contact.cells.get(column) else fail @misfit(contact, "needs a column named {column}")
        if cell.is_empty() { fail @misfit(contact, "needs {column}, which is blank") }
        text.add(cell)
      }
    }
  }

  text
}

fn Template.misfit(self, contact: Contact, problem: Str) -> mistake.Mistake {
  mistake.at_line("contacts.csv", contact.line, "templates/{@name} {problem}")
}

fn has_control_character(text: Str) -> Bool { text.bytes.any(byte => byte < ' ' or byte == 0x7f) }
