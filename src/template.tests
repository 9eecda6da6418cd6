// Returns the subject and the body, or else the complaint.
fn filled(text: Str, name_cell: Str = "Ann") -> Text {
  {
    people = contacts.parse("email,Name\nann@a.example,{name_cell}\n")
    letter = parse("hi.txt", text).fill(people[0])
    "{letter.subject}|{letter.body}"
  } catch e {
    e.message
  }
}

fn lines(parts: [Text]) -> Text { parts.join("\r\n") }

test "cells are put into the subject and the body" {
  text = lines([`Subject: For {{name}}`, "", `Hi {{ NAME }} <{{email}}>,`, "", `{1} }`])
  expect filled(text) == "For Ann|Hi Ann <ann@a.example>,\n\n\{1} }\n"
}

test "a cell isn't read as a template" {
  expect filled(lines(["Subject: Hi", "", `{{name}}`]), `{{email}}`) == `Hi|{{email}}` + "\n"
}

test "a malformed template is reported with its line" {
  expect filled(each("", "Hello\n\nx", "Subject: \n\nx", "Subject: a\tb\n\nx"))
    == `templates/hi.txt, line 1: expected "Subject:" and a subject`
  expect filled(each("Subject: a", "Subject: a\nCc: b@b.example\n\nx", "Subject: a\n\n \n"))
    == "templates/hi.txt, line 2: expected a blank line, and then the message"
  expect filled(lines(["Subject: a", "", "x", `{{name}`]))
    == `templates/hi.txt, line 4: a {{ has no }}`
}

test "a contact that doesn't fit the template is reported" {
  expect filled(lines(["Subject: a", "", `{{nmae}}`]))
    == "contacts.csv, line 2: templates/hi.txt needs a column named nmae"
  expect filled(lines(["Subject: a", "", `{{name}}`]), " ")
    == "contacts.csv, line 2: templates/hi.txt needs name, which is blank"
}

test "a cell can't add a header" {
  expect filled(lines([`Subject: {{name}}`, "", "x"]), "\"Ann\nBcc: b@b.example\"")
    .ends_with("would have a line break or a control character in its subject")
}

test "no text makes a template panic" (subject: Text, body: Text) {
  _ = filled("Subject: {subject}\n\n{body}")
}
