// A ledger that is damaged, or restored from a backup.
import server/scenarios {
  CommandResult, day, hour, move_clock, read_file, remove_file, run_command, write_file,
}
import ../main { with_campaign, with_history }
import ./helpers/commands { expect_refusal, expect_sent, status_of }
import ./helpers/inputs { set_sent, set_steps }
import ./helpers/ledgers { answering, back_up_ledger, restore_ledger }
import ./helpers/letters { reply_with_our_id }
import ./helpers/post { FakePost, Post, delivered, file_copy, play_out }

with Post = FakePost {}

test "a lost or damaged ledger is never taken for an empty one" with scenarios {
  with_campaign(() => {
    expect_refusal("init", "started already")
    write_file("state/ledger.json", each("", `{"campaign":"c","handoffs":[`, "\{}"))
    expect_refusal("plan", "state/ledger.json is damaged")
    expect_refusal("init", "started already")
    remove_file("state/ledger.json")
    expect_refusal("plan", "state/ledger.json is missing")
  })
}

test "a ledger that has lost a whole key is damaged, and is left alone" with scenarios {
  damaged = each(
    `{"campaign": "0123456789abcdef", "stops": {}}`,
    `{"campaign": "0123456789abcdef", "handoffs": []}`,
  )
  with_campaign(() => {
    write_file("state/ledger.json", damaged)
    write_file("opt-outs.txt", "bob@b.example\n")  // There's something to save.
    expect_refusal(each("run", "plan", "status", "resolve 1 sent"), "state/ledger.json is damaged")
    expect delivered() == "" and read_file("state/ledger.json") == damaged
  })
}

test "a ledger restored from a backup catches up from the sent folder" with scenarios {
  with_campaign(() => {
    backup = back_up_ledger()
    _ = run_command("run")
    for index in 0..2 { file_copy(index) }
    write_file("sent/again", Post.delivered[0].text)

    restore_ledger(backup)
    expect run_command("run") == CommandResult { stdout: "Used today: 2 of 2.\n" }
    expect play_out("bob") == "hello nudge last"
    expect play_out("ann") == "hello"  // Her question can no longer be told from a reply.
  })
}

test "a restored ledger doesn't take a reply with our Message-ID for the copy" with scenarios {
  with_campaign(() => {
    set_sent("inbox")
    backup = back_up_ledger()
    _ = run_command("run")
    write_file("inbox/1", reply_with_our_id("ada@founder.example"))
    write_file("inbox/2", Post.delivered[0].text)

    restore_ledger(backup)
    expect play_out("ann") == "hello"
  })
}

test "after a restore, a reply with our id still shows that its author had it" with scenarios {
  with_campaign(() => {
    backup = back_up_ledger()
    _ = run_command("run")
    write_file("sent/reply", reply_with_our_id("ada@founder.example, ann@a.example"))
    restore_ledger(backup)
    expect play_out("ann") == "hello"
  })
}

test "a restored ledger takes in follow-ups too, however the steps were edited" with scenarios {
  (second, third, expected) = each(
    ("nudge", "last", "hello nudge last"),
    ("renamed", "last", "hello nudge last"),
    ("nudge", "renamed", "hello nudge renamed"),
  )
  with_campaign(() => {
    _ = run_command("run")
    backup = back_up_ledger()
    move_clock(4 * day)
    _ = run_command("run")
    for index in 0..4 { file_copy(index) }

    restore_ledger(backup)
    write_file("templates/renamed", "Subject: renamed\n\nHi\n")
    set_steps([("hello", 0), (second, 3), (third, 5)])
    move_clock(30 * day)
    expect run_command("run") == CommandResult { stdout: "Used today: 2 of 2.\n" }

    move_clock(5 * day - hour)  // The wait runs from when the copy was found.
    expect run_command("run").stdout == "sent hello to cat@c.example\nUsed today: 1 of 2.\n"
    expect play_out("bob") == expected
  })
}

test "a restored ledger doesn't repeat a step that she has since moved" with scenarios {
  with_campaign(() => {
    _ = run_command("run")
    backup = back_up_ledger()
    move_clock(4 * day)
    _ = run_command("run")
    for index in 0..4 { file_copy(index) }

    restore_ledger(backup)
    write_file("templates/new", "Subject: new\n\nHi\n")
    set_steps([("hello", 0), ("new", 3), ("nudge", 5)])
    expect play_out("bob") == "hello nudge"
  })
}

test "however the steps are edited, a restore changes nobody's mail" with scenarios {
  set_time_limit(120s)
  choices: List<Text> = ["hello", "nudge", "last", "new"]
  names = Set.of([each(choices), each(choices), each(choices)]).keys()
  (runs_before_backup, runs) = each((0, 1), (0, 2), (1, 2))
  with_campaign(() => {
    write_file("contacts.csv", "email,name\nbob@b.example,Bob\n")
    write_file("templates/new", "Subject: new\n\nHi\n")
    var backup = ""
    for index in 0..runs {
      if index == runs_before_backup { backup = back_up_ledger() }
      _ = run_command("run")
      file_copy(index)
      move_clock(6 * day)
    }

    set_steps(names.map(name => (name, if name == names[0] { 0 } else { 1 })))
    restore_ledger(backup)

    // He goes on from the position that he had reached, and skips what he has had.
    var expected = Post.delivered.map(mail => mail.subject)
    for index, name in names {
      if index >= runs { expected.push_unique(name) }
    }

    expect play_out("bob") == expected.join(" ")
  })
}

test "a restored ledger counts the copy of a step that she has removed" with scenarios {
  with_campaign(() => {
    backup = back_up_ledger()
    expect play_out("bob") == "hello nudge last"
    file_copy(
      Post.delivered.find_last_where(mail => mail.to.starts_with("bob")) else panic("it's there")
    )

    restore_ledger(backup)
    set_steps([("hello", 0), ("nudge", 3)])
    status = run_command("status").stdout
    expect status.contains("bob@b.example: finished\n") and status.contains("Used today: 1 of 2.")
  })
}

test "an answer to a note that the ledger has lost is a reply, but not another campaign's"
    with scenarios {
  with_history(["accepted"], () => {
    write_file("contacts.csv", "email,name\nann@a.example,A\nbob@b.example,B\ncleo@c.example,C\n")
    write_file("inbox/1.eml", "From: bob@b.example\n{answering(2)}\nNever write to me again.\n")
    write_file(
      "inbox/2.eml",
      "From: cleo@c.example\nIn-Reply-To: <followup.fedcba9876543210.1.f415d634.3@f.example>\n",
    )
    expect run_command("status").stdout == """
      ann@a.example: nudge is due
      bob@b.example: replied
      cleo@c.example: hello is due
      Used today: 0 of 20.

      """
    expect_sent(["nudge to ann@a.example", "hello to cleo@c.example"])
  })
}

test "whatever the ledger has lost, someone who has answered gets nothing more" with scenarios {
  set_time_limit(120s)
  answered = each(1, 3)  // Bob's first note, or his follow-up
  field = each("In-Reply-To", "References")
  has_copy = each(false, true)
  way = each("restore", "recover", "restore and repeat")
  with_campaign(() => {
    backup = back_up_ledger()
    _ = run_command("run")
    move_clock(4 * day)
    _ = run_command("run")
    file_copy(0)
    if has_copy { file_copy(answered) }

    restore_ledger(backup)
    if way == "recover" {
      remove_file("state/ledger.json")
      id = Post.delivered[0].message_id.split('.').get(1) else panic("it names its campaign")
      expect run_command("init --recover {id}").exit_code == 0
    }

    // The ledger lists it as earlier mail, as if it had been there before the repeated note.
    answer = "From: bob@b.example\nMessage-ID: <answer@b>\n"
    if way == "restore and repeat" {
      write_file("inbox/answer", answer)
      _ = run_command("run")
    }

    write_file("inbox/answer", "{answer}{field}: <{Post.delivered[answered].message_id}>\n\nStop")
    so_far = Post.delivered.filter(mail => mail.to == "bob@b.example").map(mail => mail.subject)
    expect status_of("bob") == "replied" and play_out("bob") == so_far.join(" ")
  })
}
