// Who is copied on a message, and what takes a colleague off.
import exec
import server/scenarios { day, move_clock, remove_file, run_command, write_file }
import ../main { with_campaign, with_history }
import ./helpers/commands { expect_refusal, expect_sent, status_of }
import ./helpers/inputs { change_file, set_daily_limit, write_colleagues }
import ./helpers/ledgers { answering, back_up_ledger, old_id, restore_ledger }
import ./helpers/letters { anns_reply, author_fields, away_note, delivery_report }
import ./helpers/post { FakePost, Post, delivered, file_copy, kill_during_send, start_slow_run }

with Post = FakePost {}

test "a colleague is copied as she spelled them, and the message counts once" with scenarios {
  with_campaign(() => {
    set_daily_limit(3)
    write_file(
      "contacts.csv",
      """
        email,name,CC
        ann@a.example,Ann, Raj+x@A.example\u{20}
        bob@b.example,Bob,
        cleo@c.example,Cleo,CLEO+work@c.example
        dan@d.example,Dan,sue@d.example
        """,
    )
    expect run_command("plan").stdout == """
      would send hello to ann@a.example, cc Raj+x@A.example
      would send hello to bob@b.example
      would send hello to cleo@c.example
      1 more would wait for another day.
      Used today: 0 of 3.

      """
    expect run_command("FOLLOWUP_CC=zed@z.example run").stdout == """
      sent hello to ann@a.example, cc Raj+x@A.example
      sent hello to bob@b.example
      sent hello to cleo@c.example
      Used today: 3 of 3.

      """
    expect Post.delivered.map(mail => mail.cc) == ["Raj+x@A.example", none, none]
  })
}

test "a follow-up and a resend copy whoever the cell has at the time" with scenarios {
  with_history(["accepted", "resend_approved"], () => {
    write_file(
      "contacts.csv",
      """
        cc,name,email
        raj@a.example,Ann,ann@a.example
        raj@a.example,Bob,bob@b.example
        not an address,Ann,ANN@a.example
        """,
    )
    expect run_command("plan").stdout == """
      would send hello (approved resend) to bob@b.example, cc raj@a.example
      would send nudge to ann@a.example, cc raj@a.example
      Used today: 0 of 20.

      """
    expect run_command("run").stdout == """
      sent hello to bob@b.example, cc raj@a.example
      sent nudge to ann@a.example, cc raj@a.example
      Used today: 2 of 20.

      """

    write_colleagues("bob@b.example,a..b@b.example\n")
    move_clock(4 * day)
    expect_sent(["nudge to bob@b.example, cc a..b@b.example"])
    expect delivered() == `bob&raj:hello ann&raj:nudge bob&"a..b":nudge`
  })
}

test "nothing is sent while any cc is a bad address" with scenarios {
  with_campaign(() => {
    set_daily_limit(20)
    write_colleagues("ann@a.example,\nbob@b.example,\"raj@b.example, sue@b.example\"\n")
    expect_refusal(each("plan", "run"), "contacts.csv, line 3")
    expect delivered() == ""
  })
}

test "a colleague who's stopped, away or held is left off, and the contact isn't" with scenarios {
  reason = each("opted out", "replied", "bounced", "away", "held")
  with_history([if reason == "held" { "uncertain" } else { "accepted" }], () => {
    write_colleagues("bob@b.example,ANN+x@a.example\ncat@c.example,raj@a.example\n")
    match reason {
      "opted out" => write_file("opt-outs.txt", "ann@a.example\n")
      "replied" => write_file("inbox/1", anns_reply)
      "bounced" => write_file("inbox/1", delivery_report("failed", old_id(1)))
      "away" => write_file("inbox/1", away_note("ann@a.example"))
      else => {}
    }

    expect_sent(["hello to bob@b.example", "hello to cat@c.example, cc raj@a.example"])

    // Only a stop is for good.
    _ = run_command("resolve 1 sent")
    move_clock(8 * day)
    _ = run_command("run")
    again = if reason is "away" | "held" { "&ANN+x" } else { "" }
    expect delivered() == "bob:hello cat&raj:hello bob{again}:nudge cat&raj:nudge"
  })
}

test "a colleague with no row who opts out during a run isn't copied again" with scenarios {
  with_campaign(() => {
    set_daily_limit(20)
    write_colleagues("ann@a.example,raj@a.example\nbob@b.example,raj@a.example\n")
    process = start_slow_run()
    write_file("opt-outs.txt", "Raj@a.example\n")
    expect process.wait_for_exit(5m) == 0 and delivered() == "ann&raj:hello bob:hello"

    write_file("opt-outs.txt", "")
    move_clock(4 * day)
    expect_sent(["nudge to ann@a.example", "nudge to bob@b.example"])
  })
}

test "a colleague with a row still gets their own first note, even after a restore" with scenarios {
  is_restored = each(false, true)
  with_campaign(() => {
    set_daily_limit(20)
    write_colleagues("ann@a.example,raj@a.example\nraj@a.example,\n")
    if not is_restored {
      expect_sent(["hello to ann@a.example, cc raj@a.example", "hello to raj@a.example"])
      return
    }

    backup = back_up_ledger()
    kill_during_send(:hangs_after)
    file_copy(0)
    restore_ledger(backup)
    expect run_command("run").stdout == "sent hello to raj@a.example\nUsed today: 2 of 20.\n"
  })
}

test "a failed message's lines don't name the colleague, who isn't held by it" with scenarios {
  with_campaign(() => {
    set_daily_limit(20)
    write_colleagues("ann@a.example,raj@a.example\nbob@b.example,raj@a.example\nraj@a.example,\n")
    Post.next_conduct = :fails_after
    failed = run_command("run")
    expect failed.stderr.contains("may have sent hello to ann@a.example. The")
    expect failed.stdout.contains("Message 1 may have") and not failed.stdout.contains("raj")
    expect_sent(["hello to bob@b.example, cc raj@a.example", "hello to raj@a.example"])
  })
}

test "a colleague's answer or failure is the contact's reply or bounce" with scenarios {
  (text, verdict) = each(
    ("From: raj@a.example\nTo: ada@f.example\nCc: ann@a.example\n{answering(1)}\nYes", "replied"),
    (away_note("raj@a.example", answering(1)), "replied"),
    (delivery_report("failed", old_id(1)).replace("old.box@elsewhere", "raj@a"), "bounced"),
  )
  with_history(["accepted", "accepted"], () => {
    write_colleagues("ann@a.example,raj@a.example\nbob@b.example,sue@b.example\n")
    write_file("inbox/1.eml", text)
    expect run_command("status").stdout
      == "ann@a.example: {verdict}\nbob@b.example: nudge is due\nUsed today: 0 of 20.\n"

    change_file("contacts.csv", "sue@b", "raj@a")
    is_by_hand = text.ends_with("Yes")
    expect_sent(["nudge to bob@b.example{if is_by_hand { "" } else { ", cc raj@a.example" }}"])
  })
}

test "a colleague who answers gets nothing more, as a copy or on their own row" with scenarios {
  with_history(["accepted", "accepted"], () => {
    write_colleagues("ann@a.example,raj@a.example\nbob@b.example,raj@a.example\nraj@a.example,\n")
    write_file(
      "inbox/1.eml",
      "From: Raj <Raj+x@A.example>\n{answering(1)}\nNever write to me again.",
    )
    expect_sent(["nudge to bob@b.example"])

    remove_file("inbox/1.eml")
    expect run_command("status").stdout == """
      ann@a.example: replied
      bob@b.example: finished
      raj@a.example: replied
      Used today: 1 of 20.

      """
  })
}

test "a colleague's fresh mail stops their copies, and their question doesn't" with scenarios {
  with_campaign(() => {
    set_daily_limit(20)
    write_colleagues("""
      ann@a.example,raj@a.example
      bob@b.example,raj@a.example
      cleo@c.example,sue@c.example
      dan@d.example,sue@c.example
      """)
    write_file("inbox/1.eml", "From: raj@a.example\nMessage-ID: <m1@a>\n\nWhat does it cost?")
    write_file("inbox/2.eml", "From: sue@c.example\nMessage-ID: <m2@c>\n\nIs there a trial?")
    process = start_slow_run()

    write_file("inbox/3.eml", "From: raj@a.example\nMessage-ID: <m3@a>\n\nNever write to me again.")
    expect process.wait_for_exit(5m) == 0
    expect delivered() == "ann&raj:hello bob:hello cleo&sue:hello dan&sue:hello"
    expect status_of("ann").starts_with("nudge is due")
  })
}

test "a colleague's first copy is the first that may have gone out" with scenarios {
  has_started = each(true, false)
  with_campaign(() => {
    set_daily_limit(20)
    write_colleagues("ann@a.example,raj@a.example\nbob@b.example,raj@a.example\n")
    (Exec.only_scripts, Post.next_conduct) = (not has_started, :fails_before)
    expect run_command("run").exit_code == 1

    (Exec.only_scripts, Post.next_conduct) = (false, :works)
    write_file("inbox/1", "From: raj@a.example\n\nWhat does it cost?")
    _ = run_command("run")
    expect delivered() == if has_started { "bob:hello" } else { "ann&raj:hello bob&raj:hello" }
  })
}

test "neither an automatic answer nor her own forward takes a colleague off" with scenarios {
  with_history(List.filled(4, Text("accepted")), () => {
    write_colleagues("""
      ann@a.example,raj@a.example
      bob@b.example,raj@a.example
      cleo@c.example,ada@founder.example
      dan@d.example,ada@founder.example
      """)
    write_file("inbox/1.eml", away_note("raj@a.example", answering(1)))
    write_file("inbox/2.eml", "From: Ada <ada@founder.example>\n{answering(3)}\nA note to myself.")
    expect_sent([
      "nudge to bob@b.example, cc raj@a.example",
      "nudge to dan@d.example, cc ada@founder.example",
    ])
  })
}

test "an unclear report stops the contact, but not the colleague who wrote it" with scenarios {
  with_history(["accepted", "accepted"], () => {
    write_colleagues("ann@a.example,raj@a.example\nbob@b.example,raj@a.example\nraj@a.example,\n")
    report = delivery_report("unknown", old_id(1), "From: raj@a.example\n{answering(1)}")
    write_file("inbox/1.eml", report.replace("Auto-Submitted: auto-replied\n", ""))
    expect_sent(["nudge to bob@b.example, cc raj@a.example", "hello to raj@a.example"])
  })
}

type Form = by_hand | replied | generated | report | unclear_report

// Mail in this form, with these fields on who wrote it and what it answers.
fn Form.written(self, fields: Str) -> Text {
  match self {
    :by_hand => "{fields}\nNever write to me again.\n"
    :replied => "{fields}Auto-Submitted: auto-replied\n\nAway\n"
    :generated => "{fields}Auto-Submitted: auto-generated\nSubject: Automatic reply: Hi\n\nAway\n"
    :report => delivery_report("delayed", "by-hand@f", fields)
    :unclear_report => delivery_report("lost", "by-hand@f", fields)
  }
}

test "a colleague is stopped by just the mail that they write in answer, or once copied"
    with scenarios {
  set_time_limit(120s)
  form = each(Form.all)
  field = each(author_fields)
  colleague = each("raj@a.example", "ada@founder.example")
  (refers, is_copied_first) = each((false, false), (false, true), (true, false), (true, true))
  with_history(["accepted"], () => {
    text = form.written("{field} {colleague}\n{if refers { answering(1) } else { "" }}")
    write_colleagues("bob@b.example,{colleague}\n")
    if not is_copied_first { write_file("inbox/1", text) }
    _ = run_command("run")
    write_file("inbox/1", text)

    write_colleagues("bob@b.example,{colleague}\n{colleague},\n")
    move_clock(4 * day)
    if form is :by_hand and colleague == "raj@a.example" and (refers or is_copied_first) {
      expect_sent(["nudge to bob@b.example"])
      expect status_of("raj") == "replied"
    } else {
      expect_sent(["nudge to bob@b.example, cc {colleague}", "hello to {colleague}"])
    }
  })
}
