// What a message's header says about who wrote it, to whom, and what it answers.
import codec
import sha256
import extra/mime
import ./address
import ./delivery_report { Report }
import ./field

pub data Mail {
  message_id: Text?,
  fingerprint: Text,  // tells it from other mail, even after its file is moved
  authors: List<Text>,
  recipients: List<Text>,
  subject: Text,
  references: List<Text>,
  kind: Kind = :ordinary,
}

// An unclear report says neither that a delivery failed, nor that none did.
pub type Kind = ordinary | report(Report) | unclear_report | auto_reply(AutoReply)

pub data AutoReply {
  from: List<Text>,
  mark: Text,  // tells it from other notes, even after it's moved into or out of an mbox
}

const author_fields: List<Text> = ["from", "sender", "reply-to"]
const reference_fields: List<Text> = ["in-reply-to", "references"]

// Only a report, or an automatic reply with no id, can't be judged by its header alone.
pub fn needs_body(header: [u8]) -> Bool {
  // This spares most mail a second parse.
  lower = header.lower_ascii()
  if not lower.contains("report") and not lower.contains("auto-submitted") { return false }

  headers = mime.Headers.parse(header)
  delivery_report.is_report(headers) or (is_auto_reply(headers) and own_id(headers) is none)
}

// Returns none if there's no header at all, so that it isn't mail. `body_mark` is a size or a
// checksum, which tells two messages with the same header apart. `body` is for `needs_body`'s mail.
pub fn parse(header: [u8], body_mark: Int, body: [u8] = []) -> Mail? {
  headers = mime.Headers.parse(header)
  if headers.fields().is_empty() { return none }

  // The parser may take a stray line, such as a value that was wrapped with no indent, for the
  // start of the body, and it doesn't end a line at a lone CR. A second reading keeps either from
  // hiding a reply.
  is_untidy = headers.raw.size < header.size or header.has('\r')
  tidied = mime.Headers.parse(if is_untidy { tidy(header) } else { [] })
  author_values = values_of(headers, author_fields) + values_of(tidied, author_fields)
  reference_values = values_of(headers, reference_fields) + values_of(tidied, reference_fields)

  message_id = own_id(headers)
  subject = headers.get_text("subject") else ""

  // Some mail programs use an id more than once.
  fingerprint = match message_id {
    some(id) => digest("{id}\n{headers.get_text("date") else ""}\n{subject}")
    none => digest(concat([header, "{body_mark}"]))
  }

  var kind = Kind.ordinary
  if delivery_report.is_report(headers) {
    kind = match delivery_report.parse(concat([headers.raw, "\n", body])) {
      some(report) => :report(report)
      none => :unclear_report
    }
  } else if is_auto_reply(headers) {
    kind = :auto_reply(AutoReply {
      from: people_in(headers.get_all("from")),
      mark: if message_id is none { text_digest(header, body) } else { fingerprint },
    })
  }

  Mail {
    message_id,
    fingerprint,
    authors: without_repeats(
      people_in(author_values) + words_with_at(author_values).map(word => address.person(word))
    ),
    recipients: people_in(headers.get_all("to")),
    subject,
    references: without_repeats(ids_in(reference_values) + words_with_at(reference_values)),
    kind,
  }
}

fn own_id(headers: mime.Headers) -> Text? { copy ids_in(headers.get_all("message-id")).first() }

fn is_auto_reply(headers: mime.Headers) -> Bool {
  headers.get_all("auto-submitted").any(value => match field.keyword(value) {
    "auto-replied" => true
    "auto-generated" =>
      (headers.get_text("subject") else "").lower_ascii().starts_with("automatic reply:")
    else => false
  })
}

// Leaves out what depends on how it's kept: flags, line ends, blank lines and an mbox's quoting.
fn text_digest(header: [u8], body: [u8]) -> Text {
  var text = List<u8>()
  for line in header.split('\n') {
    if not is_bookkeeping(line) { text.extend(line.trim()) }
  }

  for line in body.split('\n') { text.extend(line.trim().trim_chars(">")) }
  digest(text)
}

// How the fields begin that mail programs add to an mbox's messages as they're read.
const bookkeeping: List<Text> = [
  "Content-Length:", "Lines:", "Status:", "X-IMAPbase:", "X-Keywords:", "X-Mozilla-", "X-Status:",
  "X-UID:",
]

pub fn is_bookkeeping(line: [u8]) -> Bool { bookkeeping.any(prefix => line.starts_with(prefix)) }

fn digest(bytes: [u8]) -> Text { codec.hex(sha256.sha256(bytes)) }

// Ends each line with LF, and makes each stray line continue the field before it.
fn tidy(header: [u8]) -> List<u8> {
  var tidied = List<u8>()
  for line in header.replace("\r\n", "\n").replace("\r", "\n").split('\n') {
    if line.is_empty() { break }
    tidied.append(concat([if starts_field(line) { "" } else { " " }, line, "\n"]))
  }

  tidied
}

pub fn starts_field(line: [u8]) -> Bool { not mime.Headers.parse(line).fields().is_empty() }

fn values_of(headers: mime.Headers, names: [Text]) -> List<List<u8>> {
  names.flat_map(name => headers.get_all(name))
}

fn ids_in(values: [List<u8>]) -> List<Text> {
  values.flat_map(value => mime.parse_message_ids(value))
}

fn people_in(values: [List<u8>]) -> List<Text> {
  values
    .flat_map(value => mime.parse_mailboxes_lossy(value))
    .map(mailbox => address.person(mailbox.address))
}

const word_breaks = ascii_set(" \t\r\n<>()[],;:\"")
const word_edges = ascii_set(".'")

// Finds the addresses or ids that a malformed field hides from a parser. One too many only means
// that less is sent.
fn words_with_at(values: [List<u8>]) -> List<Text> {
  var words = List<Text>()
  for value in values {
    for word in mime.decode_header_text(value).split_in(word_breaks) {
      if word.has('@') { words.push(word.trim_chars(word_edges)) }
    }
  }

  words
}

fn without_repeats(texts: [Text]) -> List<Text> { Set.of(texts).keys() }

test "folded and encoded fields are read" {
  header = "FROM: =?utf-8?Q?Lee=2C_Ann?=\n <Ann+x@A.example>\nMessage-ID: <1@a>\n"
    + "Sender: s@s.example\nReply-To: b@b.example, c@c.example\nReferences: <2@f>\n\t<3@f>\n"
  expect parse(header, 9) == Mail {
    message_id: "1@a",
    fingerprint: digest("1@a\n\n"),
    authors: ["ann@a.example", "s@s.example", "b@b.example", "c@c.example"],
    recipients: [],
    subject: "",
    references: ["2@f", "3@f"],
  }
}

test "a stray line hides neither the author nor what the mail answers" {
  before = each("", "Subject: wrapped with\nno indent\n")
  after = each("", "and a body with no blank line\n", "stray\nTo: b@b\nstray\n")
  found =
    parse("{before}References:\n\t<2@f>\nFrom:\n ann@a.example\n{after}", 9) else panic("it's mail")
  expect found.authors.has("ann@a.example") and found.references.has("2@f")
}

table Clutter | text: Str {
  name        | "Lee"
  encoded     | "=?utf-8?Q?L=C3=A9e?="
  address     | "<other@z>"
  quote       | "\""
  backslash   | "\\"
  opening     | "<"
  closing     | ">"
  comment     | "("
  wink        | ";)"
  comma       | ","
  fold        | "\n\tLee"
  wrap        | "\nLee"
}

test "nothing else in a field hides an address or an id" (
  before: List<Clutter>,
  after: List<Clutter>,
) {
  (left, right) = each(("<", ">"), ("", ""), ("\"", "\""))
  line_end = each("\n", "\r\n", "\r")
  value = (
    before.map(piece => Text(piece.text))
      + ["{left}ann@a{right}"]
      + after.map(piece => Text(piece.text))
  ).join(" ")
  header = "Subject: yes\nFrom: {value}\nReferences: {value}\n".replace("\n", line_end)
  found = parse(header, 9) else panic("it's mail")
  expect found.authors.has("ann@a") and found.references.has("ann@a")
}

expect parse("From: a@a\n", 20)?.fingerprint != parse("From: a@a\n", 21)?.fingerprint

expect parse("From: a@a\nDate: 1\n", 20)?.fingerprint
  != parse("From: a@a\nDate: 2\n", 20)?.fingerprint

expect parse("just some words\n", 16) is none

test "no header makes it panic" (value: List<u8>) {
  _ = parse(concat(["From:", value, "\nReferences:", value]), 0)
}
