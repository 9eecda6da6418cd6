// Time away, from the `away` command and from away notes.
import tasks
import server/scenarios {
  CommandResult, day, move_clock, power_loss, read_file, remove_file, run_command, write_file,
}
import ../main { with_campaign }
import ./helpers/calendar { date_in, move_to_midnight }
import ./helpers/commands { expect_refusal, status_of }
import ./helpers/inputs { add_reply_places, change_file, set_away_days }
import ./helpers/ledgers { anns_note, write_ledger }
import ./helpers/letters { anns_reply, away_note }
import ./helpers/post { FakePost, Post, kill_during_send, play_out }

with Post = FakePost {}

test "away holds even a first note until the local day begins" with scenarios {
  with_campaign(() => {
    change_file("contacts.csv", "ann@a", "Ann+demo@a")
    move_to_midnight()
    date = date_in(2)
    expect run_command("TZ=EST5 away ANN@a.example {date}")
      == CommandResult { stdout: "Ann+demo@a.example: away, and hello is due {date} 00:00\n" }

    power_loss()
    expect not run_command("plan").stdout.contains("Ann")
    expect run_command("run").exit_code == 0  // So the clock isn't taken to be behind.
    move_to_midnight()
    move_to_midnight()
    move_clock(5h - 1s)
    expect run_command("run").stdout == "Used today: 0 of 2.\n"
    expect status_of("Ann+demo") == "away, and hello is due {date} 05:00"
    move_clock(1s)
    expect run_command("run").stdout.starts_with("sent hello to Ann+demo@a.example\n")
  })
}

test "away only delays, and a past date ends it" with scenarios {
  with_campaign(() => {
    _ = run_command("run")
    usual = status_of("ann")
    expect run_command("away ann@a.example 9999-12-31").stdout
      == "ann@a.example: away, and nudge is due 9999-12-31 00:00\n"
    expect run_command("away ann@a.example {date_in(1)}").stdout
      == "ann@a.example: away, and {usual}\n"

    past = if each(true, false) { date_in(0) } else { "0000-01-01" }
    expect run_command("TZ=JST-9 away ann@a.example {past}").exit_code == 0
    expect status_of("ann") == usual
  })
}

test "away holds an approved resend, and gives way to every other status" with scenarios {
  with_campaign(() => {
    kill_during_send(:hangs_after)
    expect run_command("away ann@a.example 2999-03-01").stdout
      == "ann@a.example: held, since a message may have gone out\n"
    expect run_command("resolve 1 resend").stdout
      == "ann@a.example: away, and hello (approved resend) is due 2999-03-01 00:00\n"
    expect play_out("ann") == "hello"
    expect run_command("away bob@b.example 2999-03-01").stdout == "bob@b.example: finished\n"

    write_file("inbox/reply", anns_reply)
    expect status_of("ann") == "replied"
    expect run_command("away ann@a.example 2020-01-01").stdout == "ann@a.example: replied\n"
    expect play_out("ann") == "hello"
  })
}

test "away refuses a stranger and a bad date, and changes nothing" with scenarios {
  date = each("2999-02-30", "2999-3-1", "2999-03-01T09:00", "tomorrow", "")
  with_campaign(() => {
    saved = read_file("state/ledger.json")
    expect_refusal("away Zed+x@z.example 2999-03-01", "Zed+x@z.example")
    expect run_command("away ann@a.example {date}").exit_code == 2
    expect read_file("state/ledger.json") == saved
  })
}

test "away during a run is neither lost nor loses a message" with scenarios {
  set_time_limit(120s)
  commands = ["run", "away bob@b.example 2999-03-01", "away cat@c.example 2999-03-02"]
  with_campaign(() => {
    codes =
      simulate(only: [], () => tasks.map_index(3, index => run_command(commands[index]).exit_code))
    expect codes == [0, 0, 0] and status_of("ann").starts_with("nudge is due")
    expect status_of("bob").ends_with("2999-03-01 00:00")
    expect status_of("cat").ends_with("2999-03-02 00:00")
  })
}

// Sends Ann and Bob their first notes as a day begins, and leaves Cat out.
fn send_at_midnight() {
  change_file("contacts.csv", "cat@c.example,Cat\n", "")
  move_to_midnight()
  _ = run_command("run")
}

fn away_for(days: Int) -> Text { "away, and nudge is due {date_in(days)} 00:00" }

test "an away note delays the next message by a week from when it's first seen" with scenarios {
  with_campaign(() => {
    send_at_midnight()
    write_file("inbox/note", away_note("Ann <ANN@a.example>", "Date: 1 Jan 1990 00:00 +0000\n"))
    move_clock(2 * day)
    expect status_of("ann") == away_for(7)

    power_loss()
    move_clock(7 * day - 1s)
    expect run_command("run").stdout == "sent nudge to bob@b.example\nUsed today: 1 of 2.\n"
    move_clock(1s)
    expect run_command("run").stdout.starts_with("sent nudge to ann@a.example\n")
  })
}

test "a note counts once, even if it's moved, deleted or put back" with scenarios {
  note = away_note("ann@a.example", each("", "Message-ID: <away@a>\n"))
  with_campaign(() => {
    add_reply_places()
    send_at_midnight()
    write_file("inbox/new/1", note)
    expected = away_for(7)
    expect status_of("ann") == expected

    remove_file("inbox/new/1")
    for (path, text) in [("archive/1", note), ("mbox", "From ann Mon\nStatus: RO\n{note}\n")] {
      move_clock(day)
      expect status_of("ann") == expected
      write_file(path, text)
      expect status_of("ann") == expected
    }

    expect play_out("ann") == "hello nudge last"
  })
}

test "a new note only lengthens the time away, by the setting as it is then" with scenarios {
  with_campaign(() => {
    send_at_midnight()
    for index, (setting, days) in [(0, 0), (10, 10), (2, 9), (0, 8), (20, 20)] {
      set_away_days(setting)
      if index > 1 { expect status_of("ann") == away_for([9, 8, 7][index - 2]) }
      write_file("inbox/{index}", away_note("ann@a.example", "Message-ID: <{index}@a>\n"))
      expect status_of("ann")
        == if days == 0 { "nudge is due {date_in(3)} 00:00" } else { away_for(days) }
      move_clock(day)
    }
  })
}

test "a time away too long for the calendar never ends" with scenarios {
  days = each(4_000_000, Int.max_value())
  with_campaign(() => {
    set_away_days(days)
    _ = run_command("run")
    write_file("inbox/note", away_note("ann@a.example"))
    expect play_out("ann") == "hello" and status_of("ann").starts_with("away")
  })
}

test "away replaces the notes that have come, seen or not, but not a later one" with scenarios {
  is_seen = each(true, false)
  with_campaign(() => {
    send_at_midnight()
    write_file("inbox/1", away_note("ann@a.example", "Message-ID: <1@a>\n"))
    if is_seen { expect status_of("ann") == away_for(7) }
    expect run_command("away ann@a.example {date_in(5)}").exit_code == 0
    expect status_of("ann") == away_for(5)

    write_file("inbox/2", away_note("ann@a.example", "Message-ID: <2@a>\n"))
    expect status_of("ann") == away_for(7)
  })
}

test "an away note hides no reply, even one with the same Message-ID" with scenarios {
  name = each("0-before", "2-after")
  is_seen = each(true, false)
  with_campaign(() => {
    send_at_midnight()
    write_file("inbox/1-note", away_note("ann@a.example", "Message-ID: <reply@a>\n"))
    if is_seen { expect status_of("ann") == away_for(7) }
    write_file("inbox/{name}", anns_reply)
    expect status_of("ann") == "replied" and play_out("ann") == "hello"
  })
}

test "automatic mail is only an away note for a person in its From" with scenarios {
  from = each("helpdesk@a.example", "\"ann@a.example\" <desk@z>", "bob@b.example")
  field = each("Sender", "Reply-To", "In-Reply-To")
  with_campaign(() => {
    send_at_midnight()
    value = if field == "In-Reply-To" { Post.delivered[0].message_id } else { "ann@a.example" }
    write_file("inbox/note", away_note(from, "{field}: <{value}>\n"))
    expect status_of("ann") == "replied"
    expect (status_of("bob") == away_for(7)) == (from == "bob@b.example")
  })
}

test "an automatic reply from before the first note is no away note" with scenarios {
  with_campaign(() => {
    write_file("inbox/note", away_note("ann@a.example"))
    send_at_midnight()
    expect status_of("ann") == "nudge is due {date_in(3)} 00:00"
  })
}

test "a clock that's behind doesn't shorten a note's time away" with scenarios {
  with_campaign(() => {
    write_ledger([anns_note(2099, 2099, "accepted")])
    remove_file("inbox/question")  // This ledger doesn't list it as earlier mail.
    write_file("inbox/note", away_note("ann@a.example"))
    expect status_of("ann") == "away, and nudge is due 2099-01-13 09:00"
  })
}
