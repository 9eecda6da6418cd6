import codec
import file_details
import system { FakeDisk }
import ./delivery_report { Report }

with Fs, Disk, FileInfo, FileControl = FakeDisk.new()

fn deliver(path: Str, from: Str) { Fs.files[path] = "From: {from}\r\n\r\nFrom: body\r\n".bytes }

fn Mailbox.authors(edit self, place: Path) -> Text {
  @read_new([place]).mail.flat_map(found => found.authors).join(" ")
}

test "a Maildir's messages are read, with its subfolders and without its other files" {
  for name in ["cur/1:2,S", "new/2", ".Archive/cur/3", "saved.eml"] { deliver("box/{name}", "yes") }
  for name in ["tmp/4", "dovecot.index", ".notmuch/db", "cur/.x", ".Archive/tmp/5"] {
    deliver("box/{name}", "no")
  }

  for name in [".mbsyncstate", "courierimapuiddb", ".Archive/maildirfolder", "subscriptions"] {
    deliver("box/{name}", "no")
  }

  var mailbox = Mailbox()
  expect mailbox.authors("box") == "yes yes yes yes"
}

test "a file is read again only if it has changed" {
  var mailbox = Mailbox()
  Fs.files["box/a"] = []
  deliver("box/2026/b", "bob")
  expect mailbox.authors("box") == "bob"
  expect mailbox.authors("box") == ""
  deliver("box/a", "ann")
  expect mailbox.authors("box") == "ann"
}

test "a file that's replaced by one of the same size is read again" {
  deliver("box/a", "bob")
  var mailbox = Mailbox()
  expect mailbox.authors("box") == "bob"
  io.save("box/a", "From: ann\r\n\r\nFrom: body\r\n")
  expect mailbox.authors("box") == "ann"
}

test "a link at the top of a Maildir is followed" {
  deliver("box/cur/1", "bob")
  deliver("box/.hidden", "ann")
  file_details.make_symlink(".hidden", "box/link")
  var mailbox = Mailbox()
  expect mailbox.authors("box") == "bob ann"
}

test "a link is read again when its target has changed" {
  deliver("box/.hidden", "bob")
  file_details.make_symlink(".hidden", "box/link")
  var mailbox = Mailbox()
  expect mailbox.authors("box") == "bob"
  deliver("box/.hidden", "annie")
  expect mailbox.authors("box") == "annie"
}

test "every message in an mbox is read" {
  Fs.files["box/mbox"] = "From a Mon\nFrom: ann\n\nFrom: body\n\nFrom b Tue\nFrom: bob\n\nHi".bytes
  var mailbox = Mailbox()
  expect mailbox.authors(if each(true, false) { "box" } else { "box/mbox" }) == "ann bob"
}

test "a line that looks like an mbox's separator doesn't hide a message" {
  Fs.files["box"] = each(
    "From b Mon\nFrom: bob\n\nHi\n\nFrom a Tue\n>From a Tue\nFrom: ann\n\nYes\n",
    "From : ann\nSubject: yes\n\nYes\n",
  ).bytes
  var mailbox = Mailbox()
  expect mailbox.authors("box").ends_with("ann")
}

test "mail is read at the top of a Maildir, whatever it's called" {
  deliver("box/cur/1", "bob")
  Fs.files["box/Archive"] = "From a Mon\nFrom: ann\n\nYes\n".bytes
  var mailbox = Mailbox()
  expect mailbox.authors("box") == "ann bob"
}

test "a file that isn't mail is named, and a missing folder is a failure" {
  Fs.files["box/reply.gz"] = [0x1f, 0x8b, 8, 0]
  var mailbox = Mailbox()
  expect mailbox.read_new(["box"]).not_mail == ["box/reply.gz"]
  expect mailbox.read_new(["gone"]) fails io.Error { reason: :missing, .. }
}

test "a file that's listed but can never be read is a failure" {
  deliver("box/a", "ann")
  file_details.make_symlink("gone", "box/b")
  var mailbox = Mailbox()
  expect mailbox.read_new(["box"]) fails Mistake {
    message: "a mail folder keeps changing, or has a broken link",
  }
}

table Spot    | path: Str          | is_mbox: Bool {
  new         | "box/new"          | false
  cur         | "box/cur"          | false
  archive_new | "box/.Archive/new" | false
  archive_cur | "box/.Archive/cur" | false
  top         | "box"              | false
  archive_top | "box/.Archive"     | false
  in_maildir  | "box/saved"        | false
  folder      | "saved/2026/May"   | false
  top_mbox    | "box/mbox"         | true
  inner_mbox  | "saved/mbox"       | true
  mbox        | "mbox"             | true
}

// What a message has before its author's address.
table Opening | text: Str                     | needs_separator: Bool {
  plain       | "From: "                      | false
  spaced      | "From : "                     | false
  later       | "Subject: yes\nFrom: "        | false
  forwarded   | ">From x Mon\nFrom: "         | true
  stray       | "no field\n indented\nFrom: " | true
}

type Batch = List<(Spot, Opening)> where it.size <= 10
type Batches = List<Batch> where it.size <= 4

test "each look finds all the mail that came since the last" (batches: Batches) {
  for path in ["box/mbox", "saved/mbox", "mbox"] { Fs.files[path] = [] }

  // A copy may have dropped either folder, if it was empty.
  kept = each("cur", "new")
  for maildir in ["box", "box/.Archive"] {
    for name in ["{kept}/.keep", "tmp/1", "dovecot.index"] { Fs.files["{maildir}/{name}"] = [0] }
  }

  var mailbox = Mailbox(), number = 0
  for batch in batches {
    var authors = List<Text>()
    for (spot, opening) in batch {
      number += 1
      authors.push("p{number}")
      separator = if spot.is_mbox or opening.needs_separator { "From x Mon\n" } else { "" }
      message = "{separator}{opening.text}p{number}\n\nFrom: body\n\n"
      if spot.is_mbox {
        Fs.files[spot.path].extend(message)
      } else {
        Fs.files["{spot.path}/{number}"] = message.replace("\n", "\r\n").bytes
      }
    }

    news = mailbox.read_new(["box", "saved", "mbox"])
    for author in authors {
      expect news.mail.count(found => found.authors == [author]) == 1
    }

    expect news.not_mail.is_empty()
  }
}

// Each part of a message has two forms, of the same size.
data Letter { has_id: Bool, date: Bool, subject: Bool, body: Bool }

fn Letter.written(self, flags: Str) -> Text {
  (date, subject, body) = (Int(@date), Int(@subject), Int(@body))
  id = if @has_id { "Message-ID: <1@a>\n" } else { "" }
  "From a Mon\nFrom: ann\n{id}Date: {date}\nSubject: {subject}\n{flags}\n{body}\n"
}

fn fingerprints_in(mbox: Str) -> List<Text> {
  Fs.files["mbox"] = mbox.bytes
  var mailbox = Mailbox()
  mailbox.read_new(["mbox"]).mail.map(found => found.fingerprint)
}

test "a fingerprint tells what was written, and not how it's kept" (
  earlier: Letter,
  later: Letter,
) {
  flags = each(
    "",
    "Status: RO\nX-Status: A\nContent-Length: 2\nLines: 1\n",
    "X-UID: 7\nX-Keywords: a\n",
    "X-Mozilla-Status: 0001\n",
  )
  at_first = fingerprints_in(earlier.written(""))
  afterward = fingerprints_in("{earlier.written(flags)}\n{later.written("")}")
  expect afterward[0] == at_first[0]

  // A message with an id is known by its header, since a mail program may strip its attachments.
  is_same =
    later == earlier or (earlier.has_id and Letter { ..later, body: earlier.body } == earlier)
  expect (afterward[1] == at_first[0]) == is_same
}

test "a reply is read as a webmail service writes it and a delivery agent files it" {
  Fs.files["mbox"] = """
    From ann.lee@example.org  Thu Jan  7 10:15:02 2027
    Return-Path: <ann.lee@example.org>
    Delivered-To: ada@example.com
    Received: from out.example.org (out.example.org [192.0.2.41])
    \tby mx.example.com (Postfix) with ESMTPS id 4Xk2Lq0d7Tz9sR4
    \tfor <ada@example.com>; Thu,  7 Jan 2027 10:15:02 +0000 (UTC)
    DKIM-Signature: v=1; a=rsa-sha256; c=relaxed/relaxed; d=example.org; s=s1;
            h=to:subject:message-id:date:from:in-reply-to:references;
            bh=47DEQpj8HBSa+/TImW+5JCeuQeRkm5NMpJWZG3hSuFU=; b=Zm9vYmFy
    MIME-Version: 1.0
    References: <followup.c0.1.0a1b2c3d.ab12@example.com>
    In-Reply-To: <followup.c0.1.0a1b2c3d.ab12@example.com>
    From: =?UTF-8?Q?Ann_L=C3=A9e?= <Ann.Lee@example.org>
    Date: Thu, 7 Jan 2027 11:14:50 +0100
    Message-ID: <CAF=x+7Qe_9w@mail.example.org>
    Subject: Re: Your question about invoicing
    To: Ada Founder <ada@example.com>
    Content-Type: multipart/alternative; boundary="0000a1"
    Status: RO

    --0000a1
    Content-Type: text/plain; charset="UTF-8"

    >From Monday on, yes.

    From: Ada Founder <ada@example.com>
    --0000a1--

    """.bytes
  var mailbox = Mailbox()
  [found] = mailbox.read_new(["mbox"]).mail else panic("there's one message")
  expect found.authors == ["ann.lee@example.org"] and found.recipients == ["ada@example.com"]
  expect found.message_id == "CAF=x+7Qe_9w@mail.example.org"
  expect found.references == ["followup.c0.1.0a1b2c3d.ab12@example.com"]
}

// Reads a message from a file of its own or from the middle of an mbox, with either line ending.
fn kind_read(message: Str) -> mail.Kind {
  is_mbox = each(false, true)
  text = if is_mbox {
    "From a Mon\nFrom: a\n\nHi\n\nFrom b Mon\n{message}\nFrom c Mon\nFrom: c\n\nAction: failed\n"
  } else {
    message
  }

  Fs.files["box"] = text.replace("\n", each("\n", "\r\n")).bytes
  var mailbox = Mailbox()
  found = mailbox.read_new(["box"]).mail
  expect found.size == if is_mbox { 3 } else { 1 }
  if is_mbox {
    expect found[0].kind is :ordinary and found[2].kind is :ordinary
  }

  found[Int(is_mbox)].kind
}

const report_type = "multipart/report; report-type=delivery-status; boundary=B"
const failed_part = "Content-Type: message/delivery-status\n\nAction: failed\n"

fn multipart(parts: [Text], content_type: Str = report_type) -> Text {
  body = parts.map(part => "--B\n{part}\n").join("")
  "From: daemon@mx\nContent-Type: {content_type}\n\n{body}--B--\n"
}

table Action | field: Str                              | meaning: Str {
  failed     | "Action: failed"                        | "failed"
  shouted    | "ACTION:FAILED (no such user)"          | "failed"
  folded     | "Action:\n\tfailed"                     | "failed"
  delayed    | "Action: delayed"                       | "harmless"
  delivered  | "action : Delivered "                   | "harmless"
  relayed    | "Action: relayed"                       | "harmless"
  expanded   | "Action: expanded; to=list"             | "harmless"
  unknown    | "Action: failed-over"                   | "unknown"
  blank      | "Action:"                               | "unknown"
  quoted     | "Diagnostic-Code: 550\n Action: failed" | "no action"
  other      | "X-Action: failed"                      | "no action"
}

type Actions = List<Action> where it.size <= 4

table Line  | text: Str {
  separator | "From b Tue"
  sentence  | "From the mail system: it failed."
  quoted    | ">From c Wed"
  author    | "Reply-To: bob@b"
  id        | "Message-ID: <2@f>"
  blank     | ""
}

type Lines = List<Line> where it.size <= 6

// A place that she may list, and a file there that's in a Maildir's cur or new.
const maildir_files: List<(Path, Text)> = [
  ("box", "box/new/1"),
  ("box", "box/cur/1:2,S"),
  ("box", "box/.Archive/cur/1"),
  ("box/new", "box/new/1"),
  ("box/cur/", "box/cur/1"),
]

test "a Maildir's file is one message whatever its lines, with an envelope or without" (
  in_header: Lines,
  in_body: Lines,
) {
  (place, path) = each(maildir_files)
  fields = in_header.filter(line => line is not :blank).map(line => "{line.text}\n").join("")
  body = in_body.map(line => "{line.text}\n").join("")
  report = multipart(["\n{body}", failed_part, "Content-Type: message/rfc822\n\n{body}"])
  message = each("From: ann@a\n{fields}\n{body}", report)

  var readings = List<Mail>()
  for envelope in ["", "From a Mon\n", "From a Mon\nFrom a Mon\n"] {
    Fs.files[path] = "{envelope}{message}".bytes
    var mailbox = Mailbox()
    [found] = mailbox.read_new([place]).mail else panic("there's one message")
    readings.push(Mail { ..found, fingerprint: "" })
  }

  expect readings.all(found => found == readings[0])
}

test "only a file right in a cur or a new is one message" {
  path = each("box/mbox", "box/cur/old/mbox", "box/newer/mbox", "box/saved/new")
  Fs.files["box/cur/.keep"] = []
  Fs.files[path] = "From a Mon\nFrom: ann\n\nFrom b Tue\nFrom: bob\n\nHi".bytes
  var mailbox = Mailbox()
  expect mailbox.authors("box") == "ann bob"
}

// A ledger may know it by the fingerprint that it has in an mbox.
test "a Maildir's message with an envelope has its mbox's fingerprint" (letter: Letter) {
  Fs.files["box/cur/1"] = letter.written("Status: RO\n").bytes
  var mailbox = Mailbox()
  expect mailbox.read_new(["box"]).mail.map(found => found.fingerprint)
    == fingerprints_in(letter.written(""))
}

test "a report's actions decide what it is, and its other parts don't" (actions: Actions) {
  blocks = actions.map(action => "\nFinal-Recipient: rfc822; a@a\n{action.field}\nStatus: 5.1.1\n")
  kind = kind_read(multipart([
    "Content-Type: text/plain\n\nAction: failed\nMessage-ID: <text@f>\n",
    "Content-Type: Message/Delivery-Status\n\nReporting-MTA: dns; mx\n{blocks.join("")}",
    "Content-Type: message/rfc822\n\nMessage-ID: <1@f>\nContent-Type: multipart/mixed; boundary=C\n"
      + "\n--C\n{failed_part}\n--C\nContent-Type: message/rfc822\n\nMessage-ID: <2@f>\n\n--C--\n",
  ]))

  meanings = Set.of(actions.map(action => Text(action.meaning)))
  has_failed = meanings.has("failed")
  if has_failed or (meanings.has("harmless") and not meanings.has("unknown")) {
    expect kind == :report(Report { has_failed, returned_ids: ["1@f"] })
  } else {
    expect kind is :unclear_report
  }
}

test "only mail whose own type says so is a report" {
  (content_type, is_report) = each(
    ("Multipart/Report; boundary=\"B\"; x=y;\n\tReport-Type=\"Delivery-Status\"", true),
    ("multipart/report; report-type=disposition-notification; boundary=B", false),
    ("multipart/report; boundary=B", false),
    ("multipart/mixed; report-type=delivery-status; boundary=B", false),
  )
  expect (kind_read(multipart([failed_part], content_type)) is :report(_)) == is_report
}

test "a report that someone forwards is ordinary mail" {
  header = "From: ann\nSubject: a report\nContent-Type: message/rfc822\n"
  expect kind_read("{header}\n{multipart([failed_part])}") is :ordinary
}

test "what a report returns is known by its own Message-ID, however it's sent" {
  header = "To: ann@a\nReferences: <0@f>\nmessage-id:\n <1@f>\n"
  returned = each(
    "Content-Type: message/rfc822\n\n{header}\nMessage-ID: <body@f>\n",
    "Content-Type: message/rfc822\n\n>From ada Mon\n{header}\nHi\n",
    "Content-Type: TEXT/RFC822-Headers; charset=us-ascii\n\n{header}",
    "Content-Type: text/rfc822-headers\nContent-Transfer-Encoding: base64\n\n{codec.base64(header)}\n",
  )
  status = each(
    failed_part,
    "Content-Type: message/delivery-status\nContent-Transfer-Encoding: quoted-printable\n\nAction: fa=\niled\n",
  )
  expect kind_read(multipart([status, returned]))
    == :report(Report { has_failed: true, returned_ids: ["1@f"] })
}

test "no report makes it panic, wherever it's cut or damaged" (at: u8, damage: List<u8>) {
  whole = multipart([failed_part, "Content-Type: message/rfc822\n\nMessage-ID: <1@f>\n"])
  cut = min(Int(at), whole.size)
  Fs.files["box"] = concat([whole.bytes[..cut], damage, whole.bytes[each(cut, whole.size)..]])
  var mailbox = Mailbox()
  _ = mailbox.read_new(["box"])
}

table Heading | fields: Str                                         | is_auto_reply: Bool {
  replied     | "Auto-Submitted: auto-replied"                      | true
  any_case    | "AUTO-SUBMITTED: Auto-Replied; owner-email=\"a@a\"" | true
  commented   | "Auto-Submitted:\n auto-replied (vacation)"         | true
  generated   | "Auto-Submitted: auto-generated\nSubject: Automatic reply: Hi" | true
  encoded     | "Auto-Submitted: Auto-Generated\nSubject: =?utf-8?Q?AUTOMATIC_REPLY:?=" | true
  ticket      | "Auto-Submitted: auto-generated\nSubject: Re: Automatic reply: Hi" | false
  no_subject  | "Auto-Submitted: auto-generated"                    | false
  by_hand     | "Auto-Submitted: no (auto-replied)\nSubject: Automatic reply: Hi" | false
  subject     | "Subject: Automatic reply: Hi"                      | false
  longer      | "Auto-Submitted: auto-replied-not"                  | false
  other       | "X-Auto-Submitted: auto-replied\nX-Autoreply: yes\nPrecedence: bulk" | false
  quoted      | "Subject: Yes\n\nAuto-Submitted: auto-replied"      | false
  report      | "Auto-Submitted: auto-replied\nContent-Type: {report_type}" | false
}

test "only the two kinds of header make an automatic reply" {
  heading = each(Heading.all)
  body = each("", "\nI'm away.\n")
  kind = kind_read("From: \"bob@b\" <Ann+x@a>\nSender: cat@c\n{heading.fields}\n{body}")
  if heading.is_auto_reply {
    expect kind is :auto_reply(note) and note.from == ["ann@a"]
  } else {
    expect kind == if heading is :report { :unclear_report } else { :ordinary }
  }
}

test "an automatic reply's mark tells what was written, in an mbox or out of one" (
  earlier: Letter,
  later: Letter,
) {
  automatic = "Auto-Submitted: auto-replied\n"
  Fs.files["mbox"] = "{earlier.written("{automatic}Status: RO\n")}>From May\n\n".bytes
  file = later.written(automatic).trim_prefix("From a Mon\n") + "From May\n"
  Fs.files["file"] = file.replace("\n", each("\n", "\r\n")).bytes

  var mailbox = Mailbox()
  kinds = mailbox.read_new(["mbox", "file"]).mail.map(found => found.kind)
  [:auto_reply(first), :auto_reply(second)] = kinds else panic("both are automatic")
  is_same =
    later == earlier or (earlier.has_id and Letter { ..later, body: earlier.body } == earlier)
  expect (first.mark == second.mark) == is_same
}
