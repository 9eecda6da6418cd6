// Mail that people and mail servers send her.
import ./post { FakePost, Post }

with Post = FakePost {}

pub const anns_reply = "From ann Mon\nFrom: ann@a.example\nMessage-ID: <reply@a>\n\nYes\n"

// A reply from Ann that reuses the Message-ID of her first note.
pub fn reply_with_our_id(to: Str) -> Text {
  "From: ann@a.example\nTo: {to}\nMessage-ID: <{Post.delivered[0].message_id}>\n\nplease stop\n"
}

// Each way to begin a field that names an author.
pub const author_fields: List<Text> = [
  "From:",
  "From: desk@z.example\nSender:",
  "From: desk@z.example\nReply-To:",
]

pub fn away_note(from: Str, fields: Str = "") -> Text {
  "From: {from}\nAuto-Submitted: auto-replied\n{fields}\nBack on 2999-03-01.\n"
}

// A report on the message with this id, which it returns. It gives an address that's nobody's.
pub fn delivery_report(
  action: Str,
  id: Str,
  fields: Str = "From: MAILER-DAEMON@mx.example\n",
) -> Text {
  """
    {fields}Auto-Submitted: auto-replied
    Content-Type: multipart/report; report-type=delivery-status;
    \tboundary="B"

    --B
    Content-Type: text/plain

    This is the mail system.

    --B
    Content-Type: message/delivery-status

    Reporting-MTA: dns; mx.example

    Final-Recipient: rfc822; old.box@elsewhere.example
    Action: {action}

    --B
    Content-Type: message/rfc822

    From: Ada <ada@founder.example>
    Message-ID:
     <{id}>

    Hi

    --B--

    """
}
