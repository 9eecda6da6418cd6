const noon = Moment.from_seconds(1_800_014_400)

// Returns who has replied, after the message <note@f> went to each of `people`.
fn repliers_after_note(people: [Text], header: Str) -> List<Text> {
  var book = Ledger("c")
  for person in people {
    note = ledger.Intent { message_id: "note@f", person, step: 1, template: "hi", subject: "Hi" }
    book.adopt(note, noon)
  }

  sort_out(book, [mail.parse(header, 9) else panic("it's mail")], "ada@f").repliers
}

// A restored ledger has a handoff for each recipient of a copy in the sent folder.
test "an answer to a message with two recipients stops both, and its author" {
  expect repliers_after_note(["ann@a", "bob@b"], "From: boss@z\nIn-Reply-To: <note@f>\n")
    == ["ann@a", "bob@b", "boss@z"]
}

test "a reply that reuses our Message-ID isn't taken for a copy of our message" {
  expect repliers_after_note(["ann@a"], "From: ann@a\nTo: ada@f\nMessage-ID: <note@f>\n")
    == ["ann@a"]
}

test "a note that she sends to herself isn't her reply" {
  expect repliers_after_note(["ada@f"], "From: ada@f\nTo: ada+test@f\nMessage-ID: <note@f>\n") == []
}

test "a reply to a message with two recipients isn't a copy for either" {
  header = "From: ann@a\nTo: bob@b\nMessage-ID: <note@f>\nReferences: <note@f>\n"
  expect Set.of(repliers_after_note(["ann@a", "bob@b"], header)) == Set.of(["ann@a", "bob@b"])
}

test "a copy that names another contact as an author only stops that contact" {
  var book = Ledger("c")
  for (id, person) in [("1@f", "ann@a"), ("2@f", "bob@b")] {
    book.adopt(
      ledger.Intent { message_id: id, person, step: 1, template: "hi", subject: "Hi" },
      noon,
    )
  }

  header = "From: ada@f\nReply-To: ann@a\nTo: bob@b\nMessage-ID: <2@f>\nReferences: <2@f>\n"
  found = sort_out(book, [mail.parse(header, 9) else panic("it's mail")], "ada@f")
  expect Set.of(found.repliers) == Set.of(["ann@a"])
}

test "a reply counts even if its field is malformed" {
  header = each(
    "From: Ann <3 <ann@a>\n",
    "From: Ann Lee\n<ann@a>\n",
    "From: Ann ann@a\n",
    "From: Ann <ann@a\n",
    "From: \"ann@a\"\n",
    "From: <ann@a.>\n",
    "From: =?utf-8?Q?Ann_=3Cann@a=3E?=\n",
    "Subject: yes\rFrom: ann@a\r\rYes\r",
    "From: ada@f\nIn-Reply-To: note@f\n",
    "From: ada@f\nReferences: <old@z>\n<note@f>\n",
  )
  expect repliers_after_note(["ann@a"], header) == ["ann@a"]
}

// contacts.csv only takes the ASCII form.
test "a reply counts if it spells its domain in Unicode" {
  expect repliers_after_note(["ann@xn--bcher-kva.example"], "From: Ann <Ann+x@Bücher.example>\n")
    == ["ann@xn--bcher-kva.example"]
}

test "a question that an older ledger lists by its id still isn't a reply" {
  var book = Ledger("c")
  note = ledger.Intent {
    message_id: "note@f",
    person: "ann@a",
    step: 1,
    template: "hi",
    subject: "Hi",
    earlier_mail: ["question@a"],
  }

  book.adopt(note, noon)
  question = mail.parse("From: ann@a\nMessage-ID: <question@a>\n", 9) else panic("it's mail")
  expect sort_out(book, [question], "ada@f").repliers == []
}
