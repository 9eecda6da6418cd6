// How she is asked about an uncertain message, and what her answers do.
import server/scenarios {
  CommandResult, becomes_true, day, move_clock, run_command, start_command, write_file,
}
import ../main { with_campaign, with_history }
import ./helpers/commands { expect_refusal }
import ./helpers/inputs { change_file, set_daily_limit, set_steps }
import ./helpers/post {
  FakePost, Post, delivered, file_copy, kill_during_send, play_out, start_slow_run,
}

with Post = FakePost {}

test "every run asks about an uncertain message until she answers" with scenarios {
  with_campaign(() => {
    kill_during_send(:hangs_after)
    for _ in 0..2 {
      asked = run_command("run", input: "resend\n")  // Only a terminal can answer.
      expect asked.exit_code == 3 and asked.stdout.contains("followup resolve 1 resend\n")
      expect asked.stdout.contains("<{Post.delivered[0].message_id}>")
    }

    expect run_command("resolve 1 sent").stdout.starts_with("ann@a.example: nudge is due 20")
    expect run_command("run").exit_code == 0
    expect play_out("ann") == "hello nudge last"
  })
}

test "an approval is for one try, and repeating it approves nothing more" with scenarios {
  with_campaign(() => {
    kill_during_send(:hangs_after)
    expect run_command("resolve 1 resend").stdout
      == "ann@a.example: hello (approved resend) is due\n"
    kill_during_send(:hangs_after)

    expect_refusal("resolve 1 resend", "message 1 isn't in question")
    expect_refusal("resolve 3 resend", "there's no message 3")
    expect run_command(each("resolve 2", "resolve 2 yes", "resolve 0 sent")).exit_code == 2
    expect run_command("run").stdout.starts_with("Used today: 2 of 2.\n\nMessage 2 may have")
    expect play_out("ann") == "hello hello"
  })
}

test "an approved resend is dropped after a copy, a reply or a change of mind" with scenarios {
  event = each("copy", "reply", "change of mind")
  with_campaign(() => {
    kill_during_send(:hangs_after)
    expect run_command("resolve 1 resend").exit_code == 0
    match event {
      "copy" => file_copy(0)
      "reply" => write_file("inbox/reply", "From: ann@a.example\n")
      else => { expect run_command("resolve 1 sent").exit_code == 0 }
    }

    expect play_out("ann") == if event == "reply" { "hello" } else { "hello nudge last" }
  })
}

test "a step that takes the place of an approved resend still has its wait" with scenarios {
  with_campaign(() => {
    change_file("contacts.csv", "bob@b.example,Bob\ncat@c.example,Cat\n", "")
    _ = run_command("run")
    move_clock(30 * day)
    kill_during_send(:hangs_after)
    expect run_command("resolve 2 resend").exit_code == 0

    set_steps([("hello", 0), ("last", 5)])
    _ = run_command("run")
    expect delivered() == "ann:hello ann:nudge"
    expect run_command("status").stdout.starts_with("ann@a.example: last is due 20")
    expect play_out("ann") == "hello nudge last"
  })
}

test "at a terminal, run asks before it sends" with scenarios {
  (typed, exit_code, outcome) =
    each(("y\nresend\n", 0, "ann:hello"), ("sent\n", 0, "bob:hello"), ("\n", 3, "bob:hello"))
  with_campaign(() => {
    kill_during_send(:hangs_before)
    process = start_command("run", has_terminal: true)
    expect becomes_true(1m, () => process.terminal_output().contains("Type sent or resend"))
    expect delivered() == ""

    process.type_text(typed)
    expect process.wait_for_exit(1m) == exit_code and delivered() == outcome
  })
}

test "each question at a terminal gets its own answer" with scenarios {
  (typed, exit_code, outcome) = each(
    ("sent\nresend\n", 0, "bob:hello cat:hello"),
    ("resend\n\n", 3, "ann:hello cat:hello"),
    ("y\nr\n\nSent\n", 3, "cat:hello"),
    ("", 3, "cat:hello"),
  )
  with_campaign(() => {
    set_daily_limit(9)
    for _ in 0..2 { kill_during_send(:hangs_before) }
    process = start_command("run", has_terminal: true)
    expect becomes_true(1m, () => process.terminal_output().contains("Type sent or resend"))

    process.type_text(typed)
    process.close_input()
    expect process.wait_for_exit(1m) == exit_code and delivered() == outcome
  })
}

test "she's asked even about someone who has opted out or left the contacts" with scenarios {
  with_campaign(() => {
    for _ in 0..2 { kill_during_send(:hangs_before) }
    write_file("opt-outs.txt", "ann@a.example\n")
    change_file("contacts.csv", "bob@b.example,Bob\n", "")
    asked = run_command(each("run", "plan", "status")).stdout
    for command in ["1 sent", "1 resend", "2 sent", "2 resend"] {
      expect asked.contains("followup resolve {command}\n")
    }

    expect asked.count("they'll get nothing more either way") == 1
    expect run_command("resolve 1 resend").stdout == "ann@a.example: opted out\n"
    expect run_command("resolve 2 resend").stdout == "bob@b.example: no longer in contacts.csv\n"
    expect play_out("ann") == "" and play_out("bob") == ""
  })
}

test "resolve spells an address as the ledger does, and away as contacts.csv does" with scenarios {
  with_history(["uncertain", "uncertain"], () => {
    write_file("contacts.csv", "email,name\nAnn+demo@A.example,Ann\n")
    expect run_command("resolve 1 sent")
      == CommandResult { stdout: "ann@a.example: nudge is due\n" }
    expect run_command("away ann@a.example 2999-03-01")
      == CommandResult { stdout: "Ann+demo@A.example: away, and nudge is due 2999-03-01 00:00\n" }
    expect run_command("resolve 2 resend")
      == CommandResult { stdout: "bob@b.example: no longer in contacts.csv\n" }
    expect_refusal("resolve 1 resend", "isn't in question")
  })
}

test "a run whose command fails asks at once, unless the command filed a copy" with scenarios {
  has_copy = each(true, false)
  with_campaign(() => {
    process = start_slow_run(:hangs_after)
    if has_copy { file_copy(0) }

    expect process.wait_for_exit(10m) == 1
    expect process.stdout().contains("followup resolve 1 sent") == not has_copy
  })
}

test "an answer can't be given while the message is still being sent" with scenarios {
  with_campaign(() => {
    process = start_slow_run()
    expect_refusal("resolve 1 resend", "another followup is at work")
    expect process.wait_for_exit(5m) == 0
  })
}
