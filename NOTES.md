# Notes

## Open questions
- Can a colleague be stopped by a delivery report that says neither `failed` nor anything harmless?
  For a contact it's judged as ordinary mail, but the ticket on colleagues' replies leaves out all
  delivery reports. So they can't.

## Rules that must always hold
1. No message is handed to my sending command until its intent is safely on disk.
2. A message that may have gone out is never sent again unless I approve, and one approval is good
   for one more try.
3. No more messages go out in a day than my limit, counting those that only may have gone out.
4. Once anyone has replied or opted out, contact or colleague, they get nothing more, not even a copy.
5. A follow-up never comes sooner after the message before it than I set, however long the program
   was down.
6. I'm asked about every message that can't be accounted for, and that person gets nothing more
   until it's settled.
7. A damaged ledger is never taken for an empty one.
8. Nothing is sent while the clock is behind the ledger.
9. Nobody whom my sent folder shows as written to by this program starts over, unless I ask for a new
   campaign or choose another to recover.
10. Nobody gets a message while they're away, or after a message to them has bounced.
11. Automatic mail never hides a reply. Any other mail from that person still stops everything, even
    while they're away.
12. Being away only delays. It never shortens a wait or reopens a stopped sequence.
13. A message goes to nobody but its contact and the address in that contact's own `cc` cell.
14. A contact with no `cc` gets a message with no `Cc:` header.
15. Two commands never both act on one campaign at once.
16. Nothing that the program keeps for itself is evidence that a message went out.

## Other rules
- Addresses that differ only in case, a +tag or a domain's Unicode spelling are one person. Their
  first row in contacts.csv is the one that's used. ann.lee@ and annlee@ are two people.
- A `cc` cell is blank or has one address, and anything else is a bad address. One that's the row's
  own person copies nobody. A repeated row's isn't read. `{{cc}}` in a template is always the cell as
  it's written, whoever is copied.
- A colleague is left off a message if the ledger has their own reply, opt-out or bounce, if they're
  away, or if a message of their own is uncertain. That's judged for each message, and a copy that
  they missed isn't sent later.
- A copy is no step of the colleague's, even for `init` or a restored ledger. It starts no wait, and
  doesn't count against the limit. An uncertain message doesn't hold back whoever was copied on it.
- Only the `would send` and `sent` lines name who's copied. A line on a skipped or failed message
  doesn't, and nor does a question.
- Mail is a reply if the person's address is anywhere in its From, Sender or Reply-To, or if it
  refers to a message that they were sent, whoever wrote it. The exceptions are their away note, a
  bounce, a harmless report and a copy of our own message. A copy is mail with both our message's
  Message-ID and its recipient in To.
- Anyone in a mail's From, Sender or Reply-To has replied too if it refers to a message of this
  campaign, even one that the ledger has lost, and even with no row or no first note. So has a
  colleague, if it wasn't there when the first message that copied them, and may have gone out, was
  handed over. Neither holds for my own `from` address, for any delivery report, or for mail with an
  away note's header, whoever is in its From.
- An answer to a message that the ledger has lost stops only its authors, since nothing says whom
  that message was for.
- A colleague's earlier mail is known as a contact's is. If the ledger lacks their first copy, as an
  older or a restored one may, the next copy counts as their first.
- Mail with the person's address in From, Sender or Reply-To is never our copy, unless that person
  is my own `from` address. So it's a reply whatever its Message-ID, and in the sent folder it
  settles nothing. A restored ledger still learns from it that they had that message, if they're in
  its To, so that they don't get it twice.
- Mail with no address in From, Sender or Reply-To and no reference to a message of ours is nobody's
  reply, even if its Return-Path is a contact, and it doesn't stop a run. The same goes for a message
  that damage to an mbox has turned into body text.
- Mail that came before a person had either a note or a copy isn't a reply, since it may be their
  question, unless it refers to a message of this campaign. Any mail from them that wasn't there when
  their first note was handed over is a reply, whatever its date. To keep the first note from someone,
  opt them out.
- Earlier mail is known by its Message-ID, Date and Subject. With no Message-ID, it's known by its
  header and its file's size, or in an mbox by its text apart from a mail program's flags. So such a
  question counts as a reply if it's edited, or moved into or out of an mbox.
- Mail that would be a person's reply is their away note if their own address is in its From, it
  isn't a delivery report, and it has `Auto-Submitted: auto-replied`, or `auto-generated` and a
  Subject that begins `Automatic reply:`. Case, parameters and comments don't matter. An address
  that's only a display name isn't enough, nor is a field that a malformed header hides. For anyone
  else, the same mail may still be a reply.
- A note makes them away for `away_days` days of 24 hours from when it's first seen, or from the
  ledger's latest time if the clock is behind. It never shortens their time away. With 0 days they
  aren't away at all, and keep their place in the order.
- Each note counts once. It's known by its Message-ID, Date and Subject, or with no Message-ID by
  its text apart from a mail program's flags, in an mbox or out of one.
- `away` replaces a contact's return, including one from notes that have already come. Their next
  message, even an approved resend, is due at the later of its usual time and their return.
- A delivery report is mail whose own type is `multipart/report` with `report-type=delivery-status`.
  It's about each message in the ledger that may have gone out and whose Message-ID it refers to or
  returns. If any Action is `failed`, whoever that message went to has bounced, for good. If there
  are Actions and each is `delayed`, `delivered`, `relayed` or `expanded`, it's harmless. Either way
  it's nobody's reply, whoever wrote it. For a contact, any other report is judged as
  ordinary mail.
- A bounce or a harmless report settles the message that it's about, as a copy in the sent folder
  does. So does an away note, for a message that it refers to.
- `status` shows the first of these that applies: replied or opted out, bounced, held, finished, away.
- A reply, a bounce, an away note or an opt-out is recorded once any command but `init` has read all
  the replies, or all the opt-outs. One that's deleted before then is never seen. They're read again
  before each message, while the settings, contacts and templates are read once for each command.
- Approved resends go first, then follow-ups with the longest overdue first, then first notes in the
  order of contacts.csv. After time away a follow-up is overdue only from the return, and a first
  note keeps its place among the first notes.
- A resend counts against the limit as well as the first try, and has a new Message-ID.
- A resend doesn't wait after the try that it repeats, unless its step has been renamed or moved.
- An approval that hasn't been used is withdrawn by whatever settles its message, or by answering `sent`.
- A sending command that fails may still have sent its message, which is held just as after a kill.
  Only a command that couldn't be started is known to have sent nothing.
- An uncertain message holds back only the person that it was for.
- An interrupted message counts on every day from its intent until the program next starts. The next
  follow-up's wait begins then too.
- A run ends at the first sending command that fails. The next run goes on with the other people.
- Nothing is sent while any input is missing or can't be understood, such as a bad address, a blank
  cell that a template needs, or a file among the replies that isn't mail. Hidden files and a
  Maildir's own indexes are passed over. An index is a file at its top whose name begins with
  courier, dovecot, maildirfolder, maildirsize or subscriptions.
- The sent folder may hold the campaign's folder, and a copy that my command files there counts. Any
  command empties state/outgoing.eml, where older versions staged a message. One in an old backup is
  read as any other file is.
- A Maildir is a folder that has a `cur` or a `new`. A hidden subfolder with neither isn't read.
- Each file in a `cur` or a `new` is one message, whatever its lines, even if I list that folder by
  itself. Any other file that begins with a `From ` line is an mbox, and so is one that I list by name.
- A Maildir's question with an envelope line, no Message-ID and a later line that begins `From ` counts
  as a reply if an older version recorded it, since that only knew its first part.
- A link inside a mail folder can't lead out of it. List its target under `replies` instead.
- Editing `steps` never repeats anything: nobody gets the same position or the same template name
  twice, so some people may miss a step that was inserted or moved.
- A missing or damaged ledger is an error, and the file is left alone. One with no `handoffs` or no
  `stops` key is damaged. So is one with only one of `returns` and `away_notes`, which an older
  ledger has neither of.
- `init` makes no ledger if it can't read the sent folder, or if a message there has a Message-ID of
  this program's and a contact in To. As for a run, a file there that isn't mail is no evidence.
  Someone who's added to contacts.csv afterward isn't checked against earlier campaigns.
- `init --new` doesn't read the sent folder. No `init` replaces a ledger, even a damaged one.
- `init --recover` takes any campaign that has a message in the sent folder, whoever that went to.
  It makes an empty ledger, and the next command takes the copies in, as after a restore.
- A ledger that's restored from a backup takes in this campaign's messages from the sent folder as if
  they had just gone out. Where that includes a first note, any mail from that person counts as a
  reply. One whose template isn't in `steps` at the time is known only by its position.
- Restoring a backup is my approval to send again any later message with no copy in the sent folder.
  It forgets the dates that I set since, and a later away note that's still there counts afresh.
- The clock is behind while any message's time in the ledger is later, even if it never started. A
  return doesn't count. `run` then says until when it will wait, and exits with 1 even if nothing is
  due or a question is waiting. It still records replies and opt-outs, and prints its closing lines
  and questions. `plan` lists no messages, and `status`, `resolve` and `away` work as usual. A copy
  that's taken in meanwhile is dated at the ledger's latest time.
- While one command works on a campaign, another waits 15 seconds, and then fails. That's so even if
  state/lock is removed or state/ is replaced. A copy of the campaign's whole folder is another campaign.
- A command that's at work when state/ is replaced either fails, or goes on with the ledger that it
  had and saves that over the new one.
