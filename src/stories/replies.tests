// Which mail is a contact's reply, where it's found, and opt-outs.
import io
import json
import sim
import server/scenarios {
  day, move_clock, power_loss, read_file, remove_file, run_command, write_file,
}
import ../ledger
import ../main { with_campaign, with_history }
import ./helpers/commands { expect_refusal, status_of }
import ./helpers/inputs { add_reply_places, change_file, set_replies, set_sent }
import ./helpers/ledgers { FirstNote, anns_note, back_up_ledger, restore_ledger, write_ledger }
import ./helpers/letters { anns_reply, author_fields, reply_with_our_id }
import ./helpers/post { FakePost, Post, delivered, kill_during_send, play_out, start_slow_run }

with Post = FakePost {}

test "a reply cancels the later steps, even if it's then deleted" with scenarios {
  way = each(0..5)
  with_campaign(() => {
    _ = run_command("run")
    write_file("inbox/reply", match way {
      0 => "From: ANN+home@a.example\nDate: Mon, 1 Jan 1990 00:00:00 +0000\n\nYes"
      1 => "From: boss@z.example\nIn-Reply-To: <{Post.delivered[0].message_id}>\n\nYes"
      2 => "From: boss@z.example\nReferences: <a@z> <{Post.delivered[0].message_id}> <b@z>\n\nYes"
      3 => "From: desk@z.example\nSender: ann@a.example\n\nYes"
      else => "From: desk@z.example\nReply-To: ann@a.example\n\nYes"
    })

    expect run_command("status").stdout.starts_with("ann@a.example: replied\n")

    remove_file("inbox/reply")
    expect play_out("ann") == "hello" and play_out("bob") == "hello nudge last"
  })
}

test "a reply counts in any of the places that she lists" with scenarios {
  path = each("inbox/new/1", "archive/1", "mbox")
  with_campaign(() => {
    add_reply_places()
    _ = run_command("run")
    write_file(path, anns_reply)
    expect play_out("ann") == "hello" and play_out("bob") == "hello nudge last"
  })
}

test "a reply counts in a Maildir's subfolder that has lost its empty cur" with scenarios {
  with_campaign(() => {
    _ = run_command("run")
    write_file("inbox/cur/.keep", "")
    write_file(
      "inbox/.Leads/new/1",
      "From: ann@a.example\nMessage-ID: <r@a.example>\n\nplease stop",
    )
    expect play_out("ann") == "hello" and play_out("bob") == "hello nudge last"
  })
}

test "a Maildir's mbox is read, and its indexes and unfinished deliveries aren't" with scenarios {
  with_history(List.filled(4, Text("accepted")), () => {
    note = anns_note(2020, 2020, "accepted")
    write_ledger([
      FirstNote { ..note, earlier_mail: ["question@a.example"] },
      FirstNote { ..note, person: "bob@b.example" },
      FirstNote { ..note, person: "cleo@c.example" },
      FirstNote { ..note, person: "dan@d.example" },
    ])
    write_file(
      "inbox/cur/1",
      "From: ann@a.example\nMessage-ID: <question@a.example>\n\nHow much?\n",
    )
    write_file("inbox/tmp/2", "From: bob@b.example\n\nHalf a mes")
    write_file("inbox/dovecot.index", "not mail\n")
    write_file(
      "inbox/Archive",
      "From news Mon\nFrom: news@x.example\n\nHi\n\nFrom dan Mon\nFrom: dan@d.example\n\nYes\n",
    )
    write_file(
      "sent/1.eml",
      "To: cleo@c.example\nMessage-ID: <followup.0123456789abcdef.2.4de0567e.5@f.example>\n\nHi\n",
    )
    expect run_command("status").stdout == """
      ann@a.example: nudge is due
      bob@b.example: nudge is due
      cleo@c.example: finished
      dan@d.example: replied
      Used today: 1 of 20.

      """
  })
}

test "a reply is seen even if a mail program moves it during the look" with scenarios {
  set_time_limit(120s)
  (from, to): (Path, Path) = each(("inbox/new/1", "inbox/cur/1:2,S"), ("archive/1", "inbox/cur/1"))
  operation = each(1..=80)
  with_campaign(() => {
    add_reply_places()
    _ = run_command("run")
    write_file(from.display(), anns_reply)
    (status, moved) = sim.pause_at_file_operation(
      operation,
      1m,
      () => run_command("status"),
      _ => io.rename(from, to) catch e { panic("{e}") },
    )

    if operation == 80 { expect moved is none }  // So no operation was left out.
    expect status.stdout.starts_with("ann@a.example: replied\n")
  })
}

test "a person's first question isn't a reply, nor is a copy of our own follow-up" with scenarios {
  with_campaign(() => {
    _ = run_command("run")
    move_clock(4 * day)
    _ = run_command("run")

    remove_file("inbox/question")
    write_file("inbox/moved", "Status: RO\nFrom: ann@a.example\nMessage-ID: <question@a>\n\n")
    write_file("inbox/ours", Post.delivered[2].text)
    expect play_out("ann") == "hello nudge last"
  })
}

test "none of a person's earlier mail is a reply, with or without a Message-ID" with scenarios {
  with_campaign(() => {
    write_file("inbox/again", "From: ann@a.example\nMessage-ID: <again@a>\n\nHello?")
    write_file("inbox/bare", "From: ann@a.example\n\nAnyone?")
    expect play_out("ann") == "hello nudge last"
  })
}

test "a reply counts even if it reuses the Message-ID of the person's question" with scenarios {
  with_campaign(() => {
    _ = run_command("run")
    write_file("inbox/reply", "From: ann@a.example\nSubject: Stop\nMessage-ID: <question@a>\n\nNo")
    expect play_out("ann") == "hello"
  })
}

test "a reply counts even if it has our Message-ID and its author in To" with scenarios {
  with_campaign(() => {
    _ = run_command("run")
    write_file("inbox/1.eml", reply_with_our_id("ada@founder.example, ann@a.example"))
    write_file("inbox/2.eml", Post.delivered[1].text)
    expect play_out("ann") == "hello" and play_out("bob") == "hello nudge last"
  })
}

test "a question with no Message-ID isn't a reply once its mbox has grown" with scenarios {
  question = "From ann Mon\nFrom: ann@a.example\n\nAnyone?\n\n"
  with_campaign(() => {
    write_file("inbox/mbox", question)
    _ = run_command("run")
    write_file("inbox/mbox", question + "From zed Tue\nFrom: zed@z.example\n\nHi\n\n")
    expect play_out("ann") == "hello nudge last"
  })
}

test "a question is recorded once, however often its mbox changes during a run" with scenarios {
  with_campaign(() => {
    question = "From bob Mon\nFrom: bob@b.example\nMessage-ID: <question@b>\n\nAnyone?\n\n"
    write_file("inbox/mbox", question)
    process = start_slow_run()

    write_file("inbox/mbox", question + "From zed Tue\nFrom: zed@z.example\n\nHi\n\n")
    expect process.wait_for_exit(5m) == 0
    book = json.decode_saved<ledger.Ledger>(read_file("state/ledger.json") else "") catch e {
      panic("{e}")
    }

    expect book.handoffs.map(past => past.intent.earlier_mail.size) == [1, 1]
  })
}

test "an older ledger that lists a question twice still opens" with scenarios {
  with_campaign(() => {
    note = anns_note(2020, 2020, "accepted")
    write_ledger([FirstNote { ..note, earlier_mail: ["question@a", "question@a"] }])
    expect status_of("ann") == "nudge is due"
  })
}

test "an unusual address is known in a copy of our mail, and in a reply" with scenarios {
  (listed, as_sent) = each(
    ("a..b@a.example", `"a..b"@a.example`),
    ("o'neil=x/y@a.example", "O'Neil=x/y@A.example"),
    ("ann@[192.0.2.1]", "ann@[192.0.2.1]"),
  )
  with_campaign(() => {
    change_file("contacts.csv", "ann@a.example", listed)
    _ = run_command("run")
    move_clock(4 * day)
    _ = run_command("run")
    write_file("inbox/ours", Post.delivered[2].text)
    expect run_command("status").stdout.starts_with("{listed}: last is due")

    write_file("inbox/reply", "From: Ann <{as_sent}>\n")
    expect run_command("status").stdout.starts_with("{listed}: replied\n")
  })
}

test "an opt-out cancels every step, even if its line is then removed" with scenarios {
  with_campaign(() => {
    write_file("opt-outs.txt", "Ann@A.example\n")
    _ = run_command("run")
    write_file("opt-outs.txt", "bob@b.example\n")
    expect play_out("ann") == "" and play_out("bob") == "hello"
  })
}

test "a reply or an opt-out lasts even if the command that saw it failed" with scenarios {
  with_campaign(() => {
    _ = run_command("run")
    write_file("opt-outs.txt", "ann@a.example\n")
    set_replies(["unmounted"])
    expect_refusal("status", "unmounted")
    set_replies(["inbox"])
    write_file("opt-outs.txt", "")

    write_file("inbox/reply", "From: bob@b.example\n")
    write_file("inbox/odd", "\u{1f}compressed")
    expect_refusal("status", "inbox/odd")
    for name in ["reply", "odd"] { remove_file("inbox/{name}") }

    power_loss()
    expect run_command("status").stdout
      .starts_with("ann@a.example: opted out\nbob@b.example: replied\n")
  })
}

test "one folder can hold both her sent mail and the replies" with scenarios {
  with_campaign(() => {
    set_sent("inbox")
    _ = run_command("run")
    for index, delivery in Post.delivered { write_file("inbox/{index}", delivery.text) }
    write_file("inbox/reply", anns_reply)
    expect play_out("ann") == "hello" and play_out("bob") == "hello nudge last"
  })
}

test "a reply or an opt-out that comes during a run is honored by that run" with scenarios {
  (path, text) = each(("opt-outs.txt", "bob@b.example"), ("inbox/reply", "From: bob@b.example\n"))
  with_campaign(() => {
    _ = run_command("run")
    move_clock(4 * day)
    process = start_slow_run()

    write_file(path, text)
    expect process.wait_for_exit(5m) == 0
    expect delivered() == "ann:hello bob:hello ann:nudge cat:hello"
  })
}

test "nothing is sent unless the replies and opt-outs can all be read" with scenarios {
  with_campaign(() => {
    write_file("inbox/odd", "\u{1f}compressed")
    expect_refusal("run", "inbox/odd can't be read as mail")
    set_replies(["unmounted"])
    expect_refusal("run", "unmounted")
    write_file("opt-outs.txt", "bob at b.example")
    expect_refusal("run", "opt-outs.txt, line 1")
    remove_file("opt-outs.txt")
    expect_refusal("run", "opt-outs.txt")
    expect delivered() == ""
  })
}

test "a reply is never her copy, whatever its id and its fields" with scenarios {
  set_time_limit(120s)
  field = each(author_fields)
  to = each("ada@founder.example", "ada@founder.example, ann@a.example", "ann@a.example")
  name = each("0-before", "2-after")
  (is_restored, has_copy) = each((false, false), (false, true), (true, true))
  with_campaign(() => {
    set_sent("inbox")
    backup = back_up_ledger()
    kill_during_send(:hangs_after)
    write_file("inbox/{name}", reply_with_our_id(to).replace("From:", field))
    if has_copy { write_file("inbox/1-copy", Post.delivered[0].text) }
    if is_restored { restore_ledger(backup) }

    status = run_command("status").stdout
    expect status.starts_with("ann@a.example: replied\n") and status.contains("Used today: 1 of 2.")
    expect status.contains("the sent folder has no copy") == not has_copy
  })
}
