// When the day changes, and what happens while the clock is behind the ledger.
import server/scenarios {
  CommandResult, day, hour, move_clock, remove_file, run_command, write_file,
}
import ../main { with_campaign }
import ./helpers/calendar { move_to_midnight }
import ./helpers/inputs { change_file, set_daily_limit }
import ./helpers/ledgers { anns_note, back_up_ledger, restore_ledger, write_ledger }
import ./helpers/letters { anns_reply }
import ./helpers/post { FakePost, Post, delivered, file_copy, play_out, start_slow_run }

with Post = FakePost {}

test "the day changes at local midnight" with scenarios {
  with_campaign(() => {
    // The next 04:30 in UTC is 23:30 in this zone.
    move_to_midnight()
    move_clock(4h + 30m)
    _ = run_command("TZ=EST5 run")
    move_clock(hour)
    expect run_command("TZ=UTC run").stdout == "Used today: 2 of 2.\n"
    expect run_command("TZ=EST5 run").stdout == "sent hello to cat@c.example\nUsed today: 1 of 2.\n"
  })
}

test "setting the clock back makes no room, and is pointed out" with scenarios {
  with_campaign(() => {
    _ = run_command("run")
    move_clock(-30 * day)
    expect run_command("run").stdout.starts_with("Used today: 2 of 2.\nSome messages are dated")
  })
}

test "a clock that was a week behind doesn't make a follow-up early" with scenarios {
  with_campaign(() => {
    set_daily_limit(20)
    change_file("contacts.csv", "bob@b.example,Bob\ncat@c.example,Cat\n", "")
    _ = run_command("run")
    change_file("contacts.csv", "Ann\n", "Ann\nbob@b.example,Bob\n")

    move_clock(-7 * day)
    _ = run_command("run")
    move_clock(7 * day)
    _ = run_command("run")
    expect delivered() == "ann:hello bob:hello"
  })
}

test "a copy that's taken in while the clock is behind isn't dated by that clock" with scenarios {
  with_campaign(() => {
    change_file("contacts.csv", "bob@b.example,Bob\ncat@c.example,Cat\n", "")
    _ = run_command("run")
    backup = back_up_ledger()
    change_file("contacts.csv", "Ann\n", "Ann\nbob@b.example,Bob\n")
    _ = run_command("run")
    file_copy(1)

    restore_ledger(backup)
    move_clock(-7 * day)
    expect run_command("status").exit_code == 0
    move_clock(8 * day)
    _ = run_command("run")
    expect delivered() == "ann:hello bob:hello"
    expect play_out("bob") == "hello nudge last"
  })
}

const in_the_future =
  "Some messages are dated in the future, and count every day until then. Check the clock.\n"

test "while the clock is behind, run says until when, and plan lists nothing" with scenarios {
  (began, ended) = each((2099, 2099), (2098, 2099), (2099, 2098))
  opt_outs = each("", "bob@b.example\ncat@c.example\n")  // With these, nothing is due.
  with_campaign(() => {
    write_ledger([anns_note(began, ended, "accepted")])
    write_file("opt-outs.txt", opt_outs)
    closing = "Used today: 1 of 2.\n{in_the_future}"
    expect run_command("TZ=EST5 run") == CommandResult {
      exit_code: 1,
      stdout: closing,
      stderr: "followup: the clock is behind the ledger, so nothing is sent until 2099-01-06 04:00\n",
    }

    expect run_command("plan") == CommandResult { stdout: closing } and delivered() == ""
  })
}

test "while the clock is behind, stops are recorded and questions are answered" with scenarios {
  with_campaign(() => {
    write_ledger([anns_note(2099, 2099, "in_flight")])
    write_file("opt-outs.txt", "bob@b.example\n")
    write_file("inbox/reply", anns_reply)
    asked = run_command("run")
    expect asked.exit_code == 1 and asked.stdout.contains("followup resolve 1 resend\n")

    write_file("opt-outs.txt", "")
    for name in ["question", "reply"] { remove_file("inbox/{name}") }
    expect run_command("resolve 1 sent") == CommandResult { stdout: "ann@a.example: replied\n" }
    status = run_command("status")
    expect status.exit_code == 0 and status.stdout.contains("bob@b.example: opted out\n")
    expect delivered() == ""
  })
}

test "a clock that's set back during a run stops it, until it has caught up" with scenarios {
  with_campaign(() => {
    process = start_slow_run()
    move_clock(-hour)
    expect process.wait_for_exit(5m) == 1 and delivered() == "ann:hello"

    move_clock(hour)
    expect run_command("run").exit_code == 0 and delivered() == "ann:hello bob:hello"
  })
}
