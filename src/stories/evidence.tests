// What the sent folder shows about an uncertain message.
import sim
import server/scenarios {
  CommandResult, day, move_clock, read_file, remove_file, run_command, write_file,
}
import ../main { with_campaign, with_history }
import ./helpers/commands { expect_refusal, many_operations, status_of }
import ./helpers/inputs { change_file, set_from, set_sent }
import ./helpers/ledgers { copy_of_state, old_id }
import ./helpers/letters { reply_with_our_id }
import ./helpers/post { FakePost, Post, file_copy, kill_during_send, play_out }

with Post = FakePost {}

test "a copy in the sent folder settles a message after a kill" with scenarios {
  with_campaign(() => {
    kill_during_send(:hangs_after)
    write_file("sent/torn", "\u{0}\u{0}\u{0}")
    expect run_command("status").stdout.starts_with("ann@a.example: held")

    file_copy(0)
    expect run_command("status").stdout.starts_with("ann@a.example: nudge is due 20")
    remove_file("sent/0")
    expect play_out("ann") == "hello nudge last"
  })
}

test "a copy of an earlier step is no evidence for a later one" with scenarios {
  with_campaign(() => {
    _ = run_command("run")
    file_copy(0)
    move_clock(4 * day)
    kill_during_send(:hangs_before)
    expect run_command("status").stdout.starts_with("ann@a.example: held")
    expect play_out("ann") == "hello"
  })
}

test "only a copy in the sent folder is evidence, and not mail that mentions one" with scenarios {
  with_campaign(() => {
    kill_during_send(:hangs_after)
    write_file("inbox/ours", Post.delivered[0].text)
    write_file("sent/by-hand", "To: ann@a.example\nIn-Reply-To: <{Post.delivered[0].message_id}>\n")
    expect run_command("run").exit_code == 3 and play_out("ann") == "hello"
  })
}

test "a reply in the sent folder is no evidence, even with our Message-ID" with scenarios {
  with_campaign(() => {
    kill_during_send(:hangs_after)
    write_file("sent/reply", reply_with_our_id("ada@founder.example, ann@a.example"))
    expect run_command("run").exit_code == 3 and play_out("ann") == "hello"
  })
}

test "a message that failed is asked about even if the sent folder holds state/" with scenarios {
  with_campaign(() => {
    set_sent(".")
    Post.next_conduct = :fails_before
    expect run_command("run").stdout.contains("followup resolve 1 resend\n")
    expect run_command("resolve 1 resend").exit_code == 0
  })
}

// Leaves Ann's first note where versions with one name for every message staged it.
fn stage_as_older_versions_did() {
  write_file("state/outgoing.eml", "To: ann@a.example\nMessage-ID: <{old_id(1)}>\n\nHi\n")
}

test "a message that an older version staged is no evidence" with scenarios {
  with_history(["uncertain"], () => {
    set_sent(".")
    stage_as_older_versions_did()
    expect run_command("resolve 1 resend")
      == CommandResult { stdout: "ann@a.example: hello (approved resend) is due\n" }
  })
}

test "wherever a run stops, nothing that it leaves is evidence, even in a backup" with scenarios {
  set_time_limit(120s)
  place = each(".", "state")
  operation = each(1..=many_operations)
  with_campaign(() => {
    set_sent(place)
    Post.next_conduct = :fails_before
    (_, killed) = sim.pause_at_file_operation(
      operation,
      1m,
      () => run_command("run"),
      caller => {
        for (name, text) in copy_of_state() { write_file("backup/{name}", text) }
        sim.kill(caller)
      },
    )

    if operation == many_operations { expect killed is none }  // So no operation was left out.
    expect status_of("ann") is "hello is due" | "held, since a message may have gone out"
    remove_file("state/ledger.json")
    expect run_command("init").exit_code == 0
  })
}

test "whatever the sent folder holds, just a copy that her command files counts" with scenarios {
  (place, filed) = each(
    (".", "outgoing.eml"),
    (".", "sent/state/outgoing.eml"),
    ("../here", "copy.eml"),
    ("state", "state/outgoing-1.eml"),
  )
  with_campaign(() => {
    set_sent(place)
    kill_during_send(:hangs_after)
    expect run_command("run").exit_code == 3
    write_file(filed, Post.delivered[0].text)
    expect run_command("run").exit_code == 0 and play_out("ann") == "hello nudge last"
    expect read_file(filed) is not none
  })
}

test "what an older version staged neither stops init nor fills a restored ledger" with scenarios {
  place = each(".", "state", "state/outgoing.eml")
  is_lost = each(false, true)
  with_history([], () => {
    write_file("contacts.csv", "email,name\nann@a.example,Ann\n")
    set_sent(place)
    stage_as_older_versions_did()
    if is_lost {
      remove_file("state/ledger.json")
      expect_refusal("init --recover 0123456789abcdef", "no message of campaign")
      expect run_command("init").exit_code == 0
    }

    expect status_of("ann") == "hello is due"
  })
}

test "a note to her own address is settled by its copy, which isn't a reply" with scenarios {
  with_campaign(() => {
    set_sent("inbox")
    set_from("Ada <Ada+news@Founder.example>")
    change_file("contacts.csv", "ann@a.example", "ada+test@founder.example")
    kill_during_send(:hangs_after)
    write_file("inbox/ours", Post.delivered[0].text)
    expect play_out("ada") == "hello nudge last"
  })
}
