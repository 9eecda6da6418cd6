# Reviews

## 2027-01-07, at eb556d6
I ran the built program on odd contacts, opt-outs, templates, dates and time zones, about 40 forms of
reply and bounce, colleagues, linked files, signals, kills, timeouts, a command that calls `followup`,
a lost ledger, files replaced during a run, a 1 GB mbox and very large headers. I found two bugs.
Both need unusual circumstances. Neither gives a warning.

### Bug 1: if state/lock is removed or replaced during a run, a message goes out twice
**Input.** The contacts are Ann and Bob, `daily_limit` is 2, and the sending command takes 2 seconds
and then files a copy. Start `followup run`. After a second, `rm state/lock`, as one might after
"another followup is at work on this campaign". Start a second `followup run`. Putting an identical
state/ in place does the same: `cp -a state copy && mv state old && mv copy state`. README.md tells
her to restore that folder and to run from cron, and doesn't say to keep the two apart.

**Right answer.** Each gets one message at most, or a run fails. Rules 2 and 3 forbid an unapproved
repeat and a day over the limit, and NOTES.md says that one command works on a campaign at a time.

**What it did.** Both runs printed `sent … to bob@b.example`, and Bob got his first note twice. The
first run exited with 0 and said `Used today: 2 of 2.` The ledger then had two of the three messages,
and the next `status` found the third in the sent folder: `Used today: 3 of 2.` With
`followup away bob@b.example 2027-06-01` in place of the second run, that said he was away and exited
with 0, but Bob was written to at once, and the date was gone from the ledger.

### Bug 2: a Maildir message that begins with an envelope line is cut at each line that begins `From `
**Input.** Ann has had her first note, whose Message-ID is ID. This is inbox/new/1, with the first
line that some delivery agents leave:

    From MAILER-DAEMON Thu Jan  7 15:00:00 2027
    From: MAILER-DAEMON@f.example
    Content-Type: multipart/report; report-type=delivery-status; boundary=B

    --B
    Content-Type: message/delivery-status

    Action: failed

    --B
    Content-Type: message/rfc822

    From ada@f.example Thu Jan  7 14:59:00 2027
    Message-ID: <ID>

    Hi
    --B--

**Right answer.** Ann has bounced, and gets nothing more (rule 10). A file in a Maildir's `new` is one
message, and this one is a failed report that returns ours. The program says `bounced` if either
`From ` line is taken out.

**What it did.** Four days on, `run` sent Ann her follow-up and exited with 0. It did so too without
the second `From ` line, when a text part before the status said `From the mail system: it failed.`
It also works the other way. A stranger's mail with an envelope line, whose body was
`From our signup form:` and then `Reply-To: ann@a.example`, marked Ann as `replied` for good.

### For the owner to decide
I saw each of these. They follow the tickets or the notes, or aren't covered by them, but could hurt.
- **A colleague who says "never write to me again" is still written to.** Raj, copied on Ann's note,
  answered it that way. Ann was stopped. Raj was then copied on Bob's messages, and got his own first
  note and follow-up. Such a mail from Raj that referred to no message stopped nothing at all.
- **A colleague's trouble ends the contact's sequence for good.** One dead `cc` address bounced both
  contacts that had it, and Raj's out-of-office note showed Ann as `replied`. Nothing undoes either.
- **Other limits of `cc`.** A cell that's cleared during a run is still copied by that run. `away`
  refuses a colleague who has no row. A colleague's answer that reuses our Message-ID, with the
  contact in To, is taken for our own copy and stops nobody.
- **Some bounces are missed, and the follow-ups go on.** With no References or In-Reply-To, that's so
  of plain-text bounces, of spam complaints (`feedback-report`), and of standard reports that return
  the message as `message/global`, `message/global-headers` or `message/rfc822-headers`. A report with
  References whose status part is `message/global-delivery-status` (RFC 6533) shows as `replied`, even
  if it only says `delayed`.
- **An mbox is read even while a mail program has it locked.** A half-written `delayed` report showed
  Ann as `replied` for good. While the file was emptied for a rewrite, a reply that hadn't been seen
  yet was missed, and her follow-up went. A reply appended to an mbox that's cut mid-line is missed too.
- **"Forget it, don't write" is ignored if it comes before the first note.** The note goes.
- **Her own forward of a message counts as the contact's reply,** if it's under `replies`.
- **After a lost ledger,** `init --recover` shows anyone whose first question is still in the inbox as
  `replied`. If the command files no copies, plain `init` succeeds and everyone is written to again.
- **`*@a.example` in opt-outs.txt is accepted, and opts nobody at that domain out.**
- **A sending command can't ask for a password at the terminal.** Its message becomes uncertain.
- **Two setups stop the program with an error:** a Maildir with Courier's `courierimapkeywords/`
  folder, and a template that's a link to somewhere outside templates/.
- **Two things are slow.** Earlier mail from one contact, such as her own address, makes `status` take
  6 seconds at 50,000 messages and 29 at 100,000. A 1 GB sent mbox adds a second to each message.

## 2027-01-07, at cd948ec (a second review of the same code)
I looked where the review above didn't. I ran the built program with one folder inside another, restores
that lack a copy, edited ledgers, a sent copy cut at every byte, odd file names and links, 20 odd reply
headers, extreme settings, closed and full outputs, a real terminal, a million opt-outs, and mass
opt-outs during a run. I also read about 1,000 generated messages back with Python's mail parser. To let
days pass, I moved the ledger's dates back. I found three more bugs, and didn't retry the two above.

### Bug 3: after a restore, someone whose reply is still in the inbox gets the whole sequence
**Input.** The example's steps, and a sending command that files no copy, as README.md's
`sendmail -t -i` doesn't. Bob has had his first note. Back up state/. Add Ann, and `run`. She answers,
where ID is her first note's Message-ID, and `status` says `replied`:

    From: ann@a.example
    Message-ID: <r@a.example>
    In-Reply-To: <ID>
    Subject: Re: Your question

    Never write to me again.

Leave that in the inbox, and restore the backup. Run at once, 4 days on, and 8 days after that.

**Right answer.** Ann has replied, and gets nothing more (SPEC.md and rule 4). Her mail answers a message
of this very campaign, so it can't be her first question. The notes let a restore repeat a message that
has no copy, which at most covers the first note. Her follow-ups had never been sent. And README.md says
that a restore forgets a reply "that has since been deleted", which this one hasn't.

**What it did.** It sent Ann hello.txt again, then nudge.txt and last.txt, each with exit code 0 and no
warning. `status` ended at `finished`. `init --recover` does the same if the sent folder has Bob's copy
and has lost Ann's.

### Bug 4: if the sent folder holds the campaign's folder, every uncertain message counts as sent
**Input.** Set `"sent": "."`, with a command that sends and then files `$FOLLOWUP_MESSAGE_ID.eml` there.
Kill `run` with SIGKILL before the command has sent or filed anything, or have the command exit with 1.
A failed command does the same with the campaign in Sent/outreach and `"sent": ".."`. Both settings are
accepted, and README.md warns of neither.

**Right answer.** No copy was filed, so Ann is held, the question is printed, and the next `run` exits
with 3 (SPEC.md and rule 6). That's what a failed command gives with `"sent": "mail/sent"`. Refusing the
setting would do too.

**What it did.** After the kill, the next `run` asked nothing and exited with 0, and the ledger said
`found`. The only file with that Message-ID as a header was the program's own state/outgoing.eml. With a
command that's just `exit 1`, each step printed `may have sent` but asked nothing, and `resolve 1 resend`
was refused "since the sent folder had a copy". Ann ended as `finished` with none of her three messages.

### Bug 5: opting many people out during a run makes it take minutes
**Input.** 1,001 contacts are due their first note, `daily_limit` is 2, and the inbox has 30,000 small
messages from strangers. While the first message is being sent, put all the contacts in opt-outs.txt,
as she might to call off a mailing or to load a suppression list.

**Right answer.** The run ends in a second or so. The next `run`, on the same files, took 0.4 seconds.

**What it did.** It rightly sent nothing more, but took 160 seconds to print 1,000 `skipped` lines. It
has the lock all that time, and another command only waits 15 seconds. With an empty inbox, 5,000
contacts took 5 seconds, 10,000 took 22, and 20,000 took 94.

### For the owner to decide
I saw each of these too. None gives a warning, apart from the last.
- **A mail service that replaces the Message-ID removes two safeguards.** With the new id on the sent
  copy, Ann's answer from a second address was missed and her follow-up went. After a lost ledger, plain
  `init` succeeded, and her first note was due again. README.md doesn't say that the id has to survive.
- **Replies in three places are missed, and the follow-up goes.** One is a hidden link such as `.Archive`
  in a folder with no `cur` or `new` of its own. One is a folder of hers named `tmp`, beside one named
  `new`. One is an mbox whose first message has no `From ` line, where all the later ones are missed.
- **A stray `"` in contacts.csv can drop people.** With `"big` in one row's last cell and `27"` two rows
  down, those two later rows became part of the cell, and `plan` left both out.
- **`-ann@a.example`, `'ann@a.example` and `ann@a` are accepted as opt-outs,** and leave Ann due. In
  contacts.csv, an address that's cut short to `bob@b` is accepted too.
- **A question in an mbox becomes a reply if it gains an `X-Keywords:` that's folded** onto a second
  line, just after Subject. Ann showed as `replied` for good. On one line, it does no harm.
- **A delivery can outlive the lock.** I killed both `followup` and its `stet-exec` helper, while a Python
  command's child was sending. `resolve 1 resend` was accepted at once, and both tries went out. Killing
  `followup` alone ends the child, as it should.
- **One more setup stops the program with an error:** a Maildir with a link to one of its own folders,
  such as `.Sent Items` to `.Sent`.
