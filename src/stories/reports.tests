// Bounces and other delivery reports, and what they have in common with away notes.
import server/scenarios {
  CommandResult, day, move_clock, power_loss, remove_file, run_command, write_file,
}
import ../main { with_campaign, with_history }
import ./helpers/commands { expect_refusal, status_of }
import ./helpers/inputs { set_away_days, set_replies }
import ./helpers/ledgers { answering, old_id }
import ./helpers/letters { anns_reply, away_note, delivery_report }
import ./helpers/post { FakePost, Post, delivered, kill_during_send, play_out, start_slow_run }

with Post = FakePost {}

test "a bounce stops the sequence for good, and a harmless report doesn't" with scenarios {
  (action, expected) = each(("failed", "hello"), ("delayed", "hello nudge last"))
  way = each(0..4)
  with_campaign(() => {
    _ = run_command("run")
    id = Post.delivered[0].message_id
    write_file("inbox/report", match way {
      0 => delivery_report(action, id)
      1 => delivery_report(action, "other@f", "From: daemon@mx\nIn-Reply-To: <{id}>\n")
      2 => "From daemon Mon\n" + delivery_report(action, "other@f", "References: <a@z> <{id}>\n")
      else => delivery_report(action, id, "From: ann@a.example\nReply-To: bob@b.example\n")
    })

    expect (status_of("ann") == "bounced") == (action == "failed")
    remove_file("inbox/report")
    power_loss()
    expect play_out("ann") == expected and play_out("bob") == "hello nudge last"
  })
}

test "a report that's unclear, or isn't about our message, is judged as other mail" with scenarios {
  is_unclear = each(true, false)
  has_author = each(true, false)
  with_campaign(() => {
    _ = run_command("run")
    (action, id) = if is_unclear {
      ("lost", Post.delivered[0].message_id)
    } else {
      ("failed", "by-hand@f")
    }

    from = if has_author { "ann@a.example" } else { "daemon@mx" }
    write_file("inbox/report", delivery_report(action, id, "From: {from}\n"))
    expect status_of("ann").starts_with(if has_author { "replied" } else { "nudge is due" })
  })
}

test "a reply or an opt-out is shown in place of a bounce, whichever came first" with scenarios {
  (path, text, shown) =
    each(("inbox/reply", anns_reply, "replied"), ("opt-outs.txt", "ann@a.example", "opted out"))
  order = each("before", "together", "after")
  with_campaign(() => {
    _ = run_command("run")
    if order != "after" { write_file(path, text) }
    if order == "before" { expect status_of("ann") == shown }
    write_file("inbox/bounce", delivery_report("failed", Post.delivered[0].message_id))
    if order == "after" {
      expect status_of("ann") == "bounced"
      write_file(path, text)
    }

    expect status_of("ann") == shown
    write_file(path, "")
    expect status_of("ann") == shown
  })
}

test "a late bounce is shown in place of held and finished" with scenarios {
  with_campaign(() => {
    _ = run_command("run")
    move_clock(4 * day)
    kill_during_send(:hangs_before)
    expect play_out("bob") == "hello nudge last"
    for index in 0..2 {
      write_file("inbox/{index}", delivery_report("failed", Post.delivered[index].message_id))
    }

    status = run_command("status").stdout
    expect status.starts_with("ann@a.example: bounced\nbob@b.example: bounced\n")
    expect status.contains("A message to them has bounced, so they'll get nothing more either way.")
  })
}

test "an away note or a bounce that comes during a run is honored by that run" with scenarios {
  is_bounce = each(true, false)
  with_campaign(() => {
    _ = run_command("run")
    move_clock(4 * day)
    process = start_slow_run()

    bounce = delivery_report("failed", Post.delivered[1].message_id)
    write_file("inbox/1", if is_bounce { bounce } else { away_note("bob@b.example") })
    expect process.wait_for_exit(5m) == 0
    expect delivered() == "ann:hello bob:hello ann:nudge cat:hello"
  })
}

test "automatic mail about a message settles it, and withdraws an approval" with scenarios {
  is_approved = each(true, false)
  (kind, expected) =
    each(("failed", "hello"), ("delayed", "hello nudge last"), ("note", "hello nudge last"))
  with_campaign(() => {
    kill_during_send(:hangs_after)
    if is_approved { expect run_command("resolve 1 resend").exit_code == 0 }
    id = Post.delivered[0].message_id
    note = away_note("ann@a.example", "In-Reply-To: <{id}>\n")
    write_file("inbox/1", if kind == "note" { note } else { delivery_report(kind, id) })
    expect not run_command("status").stdout.contains("may have gone out")

    remove_file("inbox/1")
    power_loss()
    expect_refusal("resolve 1 resend", "automatic mail showed that it went out")
    expect play_out("ann") == expected
  })
}

test "other automatic mail settles nothing" with scenarios {
  way = each(0..6)
  with_campaign(() => {
    _ = run_command("run")
    move_clock(4 * day)
    kill_during_send(:hangs_after)
    (earlier, id) = (Post.delivered[0].message_id, Post.delivered[2].message_id)
    write_file("inbox/1", match way {
      0 => away_note("ann@a.example")
      1 => away_note("ann@a.example", "Message-ID: <{id}>\n")
      2 => away_note("ann@a.example", "In-Reply-To: <{earlier}>\n")
      3 => away_note("helpdesk@a.example", "In-Reply-To: <{id}>\n")
      4 => delivery_report("delayed", earlier)
      else => delivery_report("lost", id, "References: <{id}>\n")
    })

    expect run_command("run").exit_code == 3 and play_out("ann") == "hello nudge"
  })
}

test "whatever fails as a bounce is read, it never just settles the message" with scenarios {
  set_time_limit(120s)
  with_campaign(() => {
    kill_during_send(:hangs_after)
    write_file("inbox/1", delivery_report("failed", Post.delivered[0].message_id))
    _ = simulate(() => run_command("status"))
    remove_file("inbox/1")
    expect status_of("ann") is "bounced" | "held, since a message may have gone out"
  })
}

test "of five people with automatic mail, only the one who also wrote has replied" with scenarios {
  with_history(List.filled(6, Text("accepted")), () => {
    for index, text in [
      away_note("ann@a.example", answering(1)),
      delivery_report("failed", old_id(2)),
      delivery_report("delayed", old_id(3), "From: daemon@mx\nReferences: <{old_id(3)}>\n"),
      "From: dan@d.example\nSubject: Automatic reply: Hello\nAuto-Submitted: auto-generated\n\nAway",
      away_note("eve@e.example", answering(5)),
      "From: eve@e.example\n{answering(5)}\nYes, let's talk.\n",
    ] {
      write_file("inbox/{index}.eml", text)
    }

    expect run_command("run") == CommandResult {
      stdout: "sent nudge to cleo@c.example\nsent nudge to fay@f.example\nUsed today: 2 of 20.\n",
    }

    expect run_command("away DAN@d.example 2999-03-01")
      == CommandResult { stdout: "dan@d.example: away, and nudge is due 2999-03-01 00:00\n" }
    expect run_command("away ann@a.example 2020-01-01")
      == CommandResult { stdout: "ann@a.example: nudge is due\n" }
    expect run_command("run")
      == CommandResult { stdout: "sent nudge to ann@a.example\nUsed today: 3 of 20.\n" }
    expect run_command("status").stdout == """
      ann@a.example: finished
      bob@b.example: bounced
      cleo@c.example: finished
      dan@d.example: away, and nudge is due 2999-03-01 00:00
      eve@e.example: replied
      fay@f.example: finished
      Used today: 3 of 20.

      """
    expect_refusal("away zed@z.example 2999-03-01", "zed@z.example")
  })
}

test "an mbox's automatic mail settles messages, and 0 days away costs no place" with scenarios {
  with_history(["uncertain", "resend_approved", "uncertain"], () => {
    set_away_days(0)
    set_replies(["box"])
    messages = [
      away_note("ann@a.example", answering(1)).replace("auto-replied", "Auto-Replied; owner=\"a\""),
      delivery_report("delayed", old_id(2)).replace("message/rfc822", "text/rfc822-headers"),
      delivery_report("failed", old_id(3)).replace("message/rfc822", "text/rfc822-headers"),
    ]
    write_file("box", messages.map(text => "From MAILER-DAEMON Mon\n{text}\n").join(""))
    expect run_command("run") == CommandResult {
      stdout: "sent nudge to ann@a.example\nsent nudge to bob@b.example\nUsed today: 2 of 20.\n",
    }
  })
}

test "a Maildir's message isn't cut at a From line, though an mbox is" with scenarios {
  envelope = "From MAILER-DAEMON Mon Jan  6 10:00:00 2020\n"
  with_history(List.filled(3, Text("accepted")), () => {
    set_replies(["inbox", "box"])
    bounce = delivery_report("failed", old_id(1))
      .replace("This is the mail system", "From the mail system: it failed")
      .replace("From: Ada", "From ada@f.example Mon Jan  6 09:01:00 2020\nFrom: Ada")
    write_file("inbox/new/1", envelope + bounce)
    write_file(
      "inbox/cur/2",
      "{envelope}From: forms@x.example\n\nFrom our signup form:\nReply-To: bob@b.example\n",
    )
    write_file(
      "box",
      "{envelope}From: news@x.example\n\nHi\n\n{envelope}From: cleo@c.example\n\nNo\n",
    )
    expect run_command("status").stdout == """
      ann@a.example: bounced
      bob@b.example: nudge is due
      cleo@c.example: replied
      Used today: 0 of 20.

      """
  })
}

test "mail that only looks automatic is a reply, and an old ledger's replies stay" with scenarios {
  with_history(List.filled(6, Text("accepted")), stops: `"eve@e.example": "replied"`, () => {
    for index, text in [
      delivery_report("failed", old_id(1)),
      "From: ann@a.example\n\nYes, let's talk.\n",
      "From: bob@b.example\nSubject: Re: Hello\nAuto-Submitted: auto-generated\n{answering(2)}\nYes",
      away_note("helpdesk@c.example", answering(3)),
      "From: dan@d.example\nSubject: Automatic reply: Hello\nAuto-Submitted: no\n{answering(4)}\nHi",
      away_note("eve@e.example", answering(5)),
      delivery_report("failed", "by-hand@f").replace("old.box@elsewhere", "fay@f"),
    ] {
      write_file("inbox/{index}.eml", text)
    }

    status = run_command("status").stdout
    expect status.count(": replied\n") == 5
    expect status.ends_with("fay@f.example: nudge is due\nUsed today: 0 of 20.\n")
  })
}
