# Reviews

## 2027-01-07, at eb556d6
I ran the built program on odd contacts, opt-outs, templates, dates and time zones, about 40 forms of
reply and bounce, colleagues, linked files, signals, kills, timeouts, a command that calls `followup`,
a lost ledger, files replaced during a run, a 1 GB mbox and very large headers. I found two bugs.
Both need unusual circumstances. Neither gives a warning.

### Bug 1: if state/lock is removed or replaced during a run, a message goes out twice
**Input.** The contacts are Ann and Bob, `daily_limit` is 2, and the sending command takes 2 seconds
and then files a copy. Start `followup run`. After a second, `rm state/lock`, as one might after
"another followup is at work on this campaign". Start a second `followup run`. Putting an identical
state/ in place does the same: `cp -a state copy && mv state old && mv copy state`. README.md tells
her to restore that folder and to run from cron, and doesn't say to keep the two apart.

**Right answer.** Each gets one message at most, or a run fails. Rules 2 and 3 forbid an unapproved
repeat and a day over the limit, and NOTES.md says that one command works on a campaign at a time.

**What it did.** Both runs printed `sent … to bob@b.example`, and Bob got his first note twice. The
first run exited with 0 and said `Used today: 2 of 2.` The ledger then had two of the three messages,
and the next `status` found the third in the sent folder: `Used today: 3 of 2.` With
`followup away bob@b.example 2027-06-01` in place of the second run, that said he was away and exited
with 0, but Bob was written to at once, and the date was gone from the ledger.

### Bug 2: a Maildir message that begins with an envelope line is cut at each line that begins `From `
**Input.** Ann has had her first note, whose Message-ID is ID. This is inbox/new/1, with the first
line that some delivery agents leave:

    From MAILER-DAEMON Thu Jan  7 15:00:00 2027
    From: MAILER-DAEMON@f.example
    Content-Type: multipart/report; report-type=delivery-status; boundary=B

    --B
    Content-Type: message/delivery-status

    Action: failed

    --B
    Content-Type: message/rfc822

    From ada@f.example Thu Jan  7 14:59:00 2027
    Message-ID: <ID>

    Hi
    --B--

**Right answer.** Ann has bounced, and gets nothing more (rule 10). A file in a Maildir's `new` is one
message, and this one is a failed report that returns ours. The program says `bounced` if either
`From ` line is taken out.

**What it did.** Four days on, `run` sent Ann her follow-up and exited with 0. It did so too without
the second `From ` line, when a text part before the status said `From the mail system: it failed.`
It also works the other way. A stranger's mail with an envelope line, whose body was
`From our signup form:` and then `Reply-To: ann@a.example`, marked Ann as `replied` for good.

### For the owner to decide
I saw each of these. They follow the tickets or the notes, or aren't covered by them, but could hurt.
- **A colleague who says "never write to me again" is still written to.** Raj, copied on Ann's note,
  answered it that way. Ann was stopped. Raj was then copied on Bob's messages, and got his own first
  note and follow-up. Such a mail from Raj that referred to no message stopped nothing at all.
- **A colleague's trouble ends the contact's sequence for good.** One dead `cc` address bounced both
  contacts that had it, and Raj's out-of-office note showed Ann as `replied`. Nothing undoes either.
- **Other limits of `cc`.** A cell that's cleared during a run is still copied by that run. `away`
  refuses a colleague who has no row. A colleague's answer that reuses our Message-ID, with the
  contact in To, is taken for our own copy and stops nobody.
- **Some bounces are missed, and the follow-ups go on.** With no References or In-Reply-To, that's so
  of plain-text bounces, of spam complaints (`feedback-report`), and of standard reports that return
  the message as `message/global`, `message/global-headers` or `message/rfc822-headers`. A report with
  References whose status part is `message/global-delivery-status` (RFC 6533) shows as `replied`, even
  if it only says `delayed`.
- **An mbox is read even while a mail program has it locked.** A half-written `delayed` report showed
  Ann as `replied` for good. While the file was emptied for a rewrite, a reply that hadn't been seen
  yet was missed, and her follow-up went. A reply appended to an mbox that's cut mid-line is missed too.
- **"Forget it, don't write" is ignored if it comes before the first note.** The note goes.
- **Her own forward of a message counts as the contact's reply,** if it's under `replies`.
- **After a lost ledger,** `init --recover` shows anyone whose first question is still in the inbox as
  `replied`. If the command files no copies, plain `init` succeeds and everyone is written to again.
- **`*@a.example` in opt-outs.txt is accepted, and opts nobody at that domain out.**
- **A sending command can't ask for a password at the terminal.** Its message becomes uncertain.
- **Two setups stop the program with an error:** a Maildir with Courier's `courierimapkeywords/`
  folder, and a template that's a link to somewhere outside templates/.
- **Two things are slow.** Earlier mail from one contact, such as her own address, makes `status` take
  6 seconds at 50,000 messages and 29 at 100,000. A 1 GB sent mbox adds a second to each message.
