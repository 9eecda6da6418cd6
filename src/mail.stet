// What a message's header says about who wrote it, to whom, and what it answers.
import codec
import sha256
import extra/mime
import ./address

pub data Mail {
  message_id: Text?,
  fingerprint: Text,  // tells it from other mail, even after its file is moved
  authors: List<Text>,
  recipients: List<Text>,
  subject: Text,
  references: List<Text>,
}

// Returns none if there's no header at all, so that it isn't mail.
pub fn parse(header: [u8], file_size: Int) -> Mail? {
  headers = mime.Headers.parse(header)
  if headers.fields().is_empty() { return none }

  message_id = copy ids_in(headers, ["message-id"]).first()
  Mail {
    message_id,
    fingerprint: message_id else codec.hex(sha256.sha256(concat([header, "{file_size}"]))),
    authors: people_in(headers, ["from", "sender", "reply-to"]),
    recipients: people_in(headers, ["to"]),
    subject: headers.get_text("subject") else "",
    references: ids_in(headers, ["in-reply-to", "references"]),
  }
}

fn values_of(headers: mime.Headers, names: [Text]) -> List<List<u8>> {
  names.flat_map(name => headers.get_all(name))
}

fn ids_in(headers: mime.Headers, names: [Text]) -> List<Text> {
  values_of(headers, names).flat_map(value => mime.parse_message_ids(value))
}

fn people_in(headers: mime.Headers, names: [Text]) -> List<Text> {
  values_of(headers, names)
    .flat_map(value => mime.parse_mailboxes_lossy(value))
    .map(mailbox => address.person(mailbox.address))
}

test "folded and encoded fields are read" {
  header = "FROM: =?utf-8?Q?Lee=2C_Ann?=\n <Ann+x@A.example>\nMessage-ID: <1@a>\n"
    + "Sender: s@s.example\nReply-To: b@b.example\nReferences: <2@f>\n\t<3@f>\n"
  expect parse(header, 9) == Mail {
    message_id: "1@a",
    fingerprint: "1@a",
    authors: ["ann@a.example", "s@s.example", "b@b.example"],
    recipients: [],
    subject: "",
    references: ["2@f", "3@f"],
  }
}

expect parse("From: a@a\n", 20)?.fingerprint != parse("From: a@a\n", 21)?.fingerprint
expect parse("just some words\n", 16) is none

test "no header makes it panic" (value: List<u8>) {
  _ = parse(concat(["From:", value, "\nReferences:", value]), 0)
}
