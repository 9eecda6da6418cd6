# Notes

## Rules that must always hold
1. No message is handed to my sending command until its intent is safely on disk.
2. A message that may have gone out is never sent again unless I approve, and one approval is good
   for one more try.
3. No more messages go out in a day than my limit, counting those that only may have gone out.
4. Once anyone has replied or opted out, contact or colleague, they get nothing more, not even a copy.
5. A follow-up never comes sooner after the message before it than I set, however long the program
   was down.
6. I'm asked about every message that can't be accounted for, and that person gets nothing more
   until it's settled.
7. A damaged ledger is never taken for an empty one.
8. Nothing is sent while the clock is behind the ledger.
9. Nobody whom my sent folder shows as written to by this program starts over, unless I ask for a new
   campaign or choose another to recover.
10. Nobody gets a message while they're away, or after a message to them has bounced.
11. Automatic mail never hides a reply. Any other mail from that person still stops everything, even
    while they're away.
12. Being away only delays. It never shortens a wait or reopens a stopped sequence.
13. A message goes to nobody but its contact and the address in that contact's own `cc` cell.
14. A contact with no `cc` gets a message with no `Cc:` header.
15. Two commands never both act on one campaign at once.
16. Nothing that the program keeps for itself is evidence that a message went out.

## Other rules
These are the ones that neither SPEC.md nor README.md gives.

### People
- **One person.** Addresses that differ only in case, a +tag or a domain's Unicode spelling are one
  person, and only their first row in contacts.csv is read. ann.lee@ and annlee@ are two people.
- **Colleagues.** Whether one is left off is judged for each message, and a copy that they missed isn't
  sent later. A copy starts no wait for them, doesn't hold them back if it's uncertain, and doesn't show
  `init` or a restored ledger that they were written to.

### What mail means
- **Replies.** A mail's authors are the addresses anywhere in its From, Sender and Reply-To. Whatever
  its date, it's a reply in just these two ways. So an earlier question stops nobody, and to keep the
  first note from someone, I opt them out.
  - *For a contact who has been written to,* if it refers to a message that they were sent, whoever
    wrote it, or if they're an author and it wasn't there when their first note was handed over. The
    exceptions are their own away note, a bounce, a harmless report and a copy of our message.
  - *For any of its authors,* if it refers to a message of this campaign, or wasn't there when the
    first message that copied them, and may have gone out, was handed over. The exceptions are my own
    `from` address, all mail with an away note's header, and every delivery report, even an unclear one.
    So no delivery report stops a colleague as its author.
- **A copy of our message** has both its Message-ID and its recipient in To. If that recipient is an
  author, and isn't my own `from` address, it's their reply and no copy.
- **Knowing mail again.** Earlier mail and away notes are known by their Message-ID, Date and Subject.
  With no Message-ID, a note is known by its text apart from a mail program's flags, and so is earlier
  mail in an mbox. Other earlier mail is known by its header and its file's size. So such a question
  counts as a reply if it's edited, or moved into or out of an mbox. So does one in a Maildir that an
  older version recorded, if it has an envelope line and a later line that begins `From `.
- **An away note** is mail that would otherwise be that person's reply, and isn't a delivery report.
  Case, parameters and comments in its header don't matter. An address that's only a display name isn't
  enough, nor is a field that a malformed header hides. For anyone else, the same mail may still be a
  reply. It only settles a message that it refers to.
- **A delivery report** is known by the mail's own type, and not by that of a part. It's about each
  message in the ledger that may have gone out and whose Message-ID it refers to or returns. It's a
  bounce if any Action is `failed`, and harmless if there are Actions and all are harmless. Either kind
  settles its message. Any other report is unclear, and settles nothing.
- **When mail counts.** A reply, a bounce, an away note or an opt-out is recorded once any command but
  `init` has read all the replies, or all the opt-outs. One that's deleted before then is never seen. The
  settings, contacts and templates are only read once for each command.

### Sending
- **The order.** Approved resends go first, then follow-ups with the longest overdue first, then first
  notes in the order of contacts.csv. After time away a follow-up is overdue only from the return, and a
  first note keeps its place. With `away_days` of 0, a note costs nobody their place.
- **`away`** replaces a contact's return, including one from notes that have already come. It holds even
  an approved resend.
- **A resend** counts against the limit as well as the first try, and has a new Message-ID. It does wait
  after the try that it repeats if its step has been renamed or moved. An approval that hasn't been used
  is withdrawn by whatever settles its message, or by answering `sent`.
- **A failed or interrupted message.** A run ends at the first sending command that fails, and the next
  run goes on with the other people. An interrupted message counts on every day from its intent until
  the program next starts.
- **Editing `steps`** never repeats anything. Nobody gets the same position or the same template name
  twice, so some people may miss a step that was inserted or moved.
- **The clock is behind** while any message's time in the ledger is later, even if it never started. A
  return doesn't count. `run` then exits with 1 even if nothing is due or a question is waiting, but
  still records replies and opt-outs, and prints its closing lines and questions. `plan` lists no
  messages. A copy that's taken in meanwhile is dated at the ledger's latest time.
- **`status`** shows the first of these that applies: replied or opted out, bounced, held, finished, away.

### Files
- **Bad input.** Nothing is sent while any input is missing or can't be understood, such as a bad
  address, a `cc` cell with more than one, a blank cell that a template needs, or a file among the
  replies that isn't mail. Such a file in the sent folder is just no evidence.
- **Mail folders.** A Maildir is a folder that has a `cur` or a `new`. Each file in one of those two is
  one message, whatever its lines, even if I list that folder by itself. Any other file that begins with
  a `From ` line is an mbox, and so is one that I list by name. These are passed over: hidden files, a
  hidden subfolder that isn't a Maildir, and a file at a Maildir's top whose name begins with courier,
  dovecot, maildirfolder, maildirsize or subscriptions. A link can't lead out of a mail folder, so I list
  its target under `replies` instead.
- **The sent folder may hold the campaign's folder,** and a copy that my command files there counts. Any
  command empties state/outgoing.eml, where older versions staged a message. One in an old backup is
  read as any other file is.
- **A missing or damaged ledger** is an error, and the file is left alone, even by `init`. One with no
  `handoffs` or no `stops` key is damaged. So is one with only one of `returns` and `away_notes`, which
  an older ledger has neither of.
- **`init`** makes no ledger if it can't read the sent folder, which only `--new` doesn't read.
  `--recover` takes a campaign whoever its messages went to. Someone who's added to contacts.csv
  afterward isn't checked against earlier campaigns.
- **Restores.** Restoring a backup is my approval to send again what has no copy in the sent folder. The
  next command takes the copies in, and knows one whose template isn't in `steps` only by its position.
  A reply there with our Message-ID shows that its author had that message, if they're in its To. A later
  away note that's still there counts afresh. If a colleague's first copy is lost, or an older ledger
  never had it, the next copy counts as their first.
- **Two commands.** While one works on a campaign, another waits 15 seconds, and then fails. One that's
  at work when state/ is replaced either fails, or saves the ledger that it had over the new one. A copy
  of the campaign's whole folder is another campaign.
