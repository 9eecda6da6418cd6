// What `plan` lists and `run` sends, and what interrupts a run.
import server/scenarios {
  CommandResult, day, hour, move_clock, run_command, start_command, write_file,
}
import ../main { with_campaign }
import ./helpers/commands { expect_refusal }
import ./helpers/inputs { change_file, set_daily_limit, set_steps }
import ./helpers/post { FakePost, Post, delivered, play_out, start_slow_run }

with Post = FakePost {}

test "plan lists as many messages as the limit allows" with scenarios {
  with_campaign(() => {
    expect run_command("plan").stdout == """
      would send hello to ann@a.example
      would send hello to bob@b.example
      1 more would wait for another day.
      Used today: 0 of 2.

      """
    expect run_command("plan --full").stdout.contains("\nSubject: hello\n\nHi Bob\n")
    expect run_command("status").stdout.starts_with("ann@a.example: hello is due\n")

    _ = run_command("run")
    expect run_command("plan").stdout == "1 more would wait for another day.\nUsed today: 2 of 2.\n"
  })
}

test "plan --full has a person's first row, and nobody who has opted out" with scenarios {
  with_campaign(() => {
    set_daily_limit(1)
    write_file(
      "contacts.csv",
      """
        email,Name,topic
        ann@a.example,Ann,pricing
        bob@b.example,Bob,the API
        BOB+again@b.example,Robert,
        cleo@c.example,Cleo,exports
        """,
    )
    write_file("opt-outs.txt", "# asked by phone\nANN+x@a.example # in May\n")
    write_file(
      "templates/hello",
      "Subject: Hello \{\{name}}\n\nHi \{\{ Name }}, about \{\{topic}}\n",
    )
    expect run_command("plan --full").stdout == """
      would send hello to bob@b.example

      Subject: Hello Bob

      Hi Bob, about the API

      1 more would wait for another day.
      Used today: 0 of 1.

      """
  })
}

test "a cell can't control the terminal through plan" with scenarios {
  with_campaign(() => {
    change_file("contacts.csv", "Bob", "B\u{1b}[2J")
    expect run_command("plan --full").stdout.contains("Hi B\u{fffd}[2J\n\n1 more")
  })
}

table BadSetting | from: Str               | to: Str                   | complaint: Str {
  sender         | "<ada@founder.example>" | "ada"                     | "has to be like"
  limit          | ": 2,"                  | ": -2,"                   | "daily_limit"
  misspelled     | "wait_days\": 5"        | "wait_dyas\": 5"          | "wait_dyas"
  no_wait        | ": 3 "                  | ": 0 "                    | "1 or more"
  same_template  | "last"                  | "hello"                   | "twice"
  away_days      | ": 2,"                  | ": 2, \"away_days\": -1," | "away_days"
  no_template    | "last"                  | "lost"                    | "templates/lost"
}

// This edits the text itself, since `set_steps` and its like can't misspell a key.
test "a mistake in the settings is named" with scenarios {
  bad = each(BadSetting.all)
  with_campaign(() => {
    change_file("followup.json", bad.from, bad.to)
    expect_refusal("plan", bad.complaint)
  })
}

test "run sends today's messages once, and follow-ups after their waits" with scenarios {
  with_campaign(() => {
    expect run_command("run") == CommandResult {
      stdout: "sent hello to ann@a.example\nsent hello to bob@b.example\nUsed today: 2 of 2.\n",
    }

    expect run_command("run") == CommandResult { stdout: "Used today: 2 of 2.\n" }

    move_clock(3 * day - hour)
    _ = run_command("run")
    expect delivered() == "ann:hello bob:hello cat:hello"

    move_clock(400 * day)
    for _ in 0..3 { _ = run_command("run") }
    expect delivered() == "ann:hello bob:hello cat:hello ann:nudge bob:nudge"
    expect Post.delivered[0].text.ends_with("\n\nHi Ann\n")
    expect Post.delivered[3].text.contains("<{Post.delivered[0].message_id}>")
  })
}

test "a follow-up waits its days to the second, from when the command ended" with scenarios {
  with_campaign(() => {
    change_file("contacts.csv", "bob@b.example,Bob\ncat@c.example,Cat\n", "")
    for (days, next) in [(3, "nudge"), (5, "last")] {
      Post.next_conduct = :slow
      expect start_command("run").wait_for_exit(5m) == 0

      move_clock(days * day - 1s)
      expect run_command("run").stdout == "Used today: 0 of 2.\n"
      move_clock(1s)
      expect run_command("plan").stdout.starts_with("would send {next} to ann")
    }
  })
}

test "a wait too long for the calendar never ends" with scenarios {
  days = each(4_000_000, Int.max_value())
  with_campaign(() => {
    set_steps([("hello", 0), ("nudge", days), ("last", 5)])
    expect play_out("ann") == "hello" and run_command("status").exit_code == 0
  })
}

test "mail goes to the address as she wrote it, and is judged by whose it is" with scenarios {
  with_campaign(() => {
    change_file("contacts.csv", "ann@a", "Ann+demo@A")
    _ = run_command("run")
    change_file("contacts.csv", "Ann+demo@A", "ann+new@a")
    move_clock(4 * day)
    _ = run_command("run")
    expect Post.delivered.map(mail => "{mail.to} {mail.subject}") == [
      "Ann+demo@A.example hello",
      "bob@b.example hello",
      "ann+new@a.example nudge",
      "bob@b.example nudge",
    ]
  })
}

test "a signal lets the current message finish, and stops there" with scenarios {
  with_campaign(() => {
    process = start_slow_run()
    process.signal(:int)
    expect process.wait_for_exit(5m) == 130 and delivered() == "ann:hello"
    expect run_command("run").exit_code == 0
  })
}

test "a reader that goes away leaves nothing uncertain" with scenarios {
  with_campaign(() => {
    process = start_command("run")
    process.close_output()
    expect process.wait_for_exit(1m) == 1 and delivered() == "ann:hello"
    expect run_command("run").exit_code == 0
  })
}
