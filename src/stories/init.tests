// Starting a campaign, and recovering one whose ledger is lost.
import tasks
import server/scenarios { CommandResult, read_file, remove_file, run_command, write_file }
import ../main { with_campaign }
import ./helpers/commands { expect_refusal }
import ./helpers/inputs { set_daily_limit, set_sent }
import ./helpers/letters { anns_reply }
import ./helpers/post { FakePost, Post, delivered, file_copy, play_out }

with Post = FakePost {}

// The forms of Message-ID that her sent folder may hold.
table SentId | prefix: Str                             | campaign: Str {
  current    | "followup.0123456789abcdef.1.34127b75." | "0123456789abcdef"
  follow_up  | "followup.0123456789abcdef.2.0a1b2c3d." | "0123456789abcdef"
  no_digest  | "followup.fedcba9876543210.1."          | "fedcba9876543210"
  by_hand    | "CAF.0123456789abcdef.1."               | ""
  short      | "followup.2026.1."                      | ""
  not_hex    | "followup.notes-from-march.1."          | ""
  no_step    | "followup.0123456789abcdef.notes."      | ""
}

table SentTo | field: Str                                    | contacts: Str {
  ann        | "ann@a.example"                               | "ann"
  tagged     | "Ann <ANN+demo@A.example>"                    | "ann"
  bob        | "bob@b.example"                               | "bob"
  several    | "zed@z.example, cat@c.example, bob@b.example" | "cat bob"
  stranger   | "zed@z.example"                               | ""
}

type SentMail = List<(SentId, SentTo)> where it.size <= 6

// Loses the ledger, and fills the sent folder.
fn lose_ledger(sent: SentMail) {
  remove_file("state/ledger.json")
  for index, (id, to) in sent {
    write_file("sent/{index}", "To: {to.field}\nMessage-ID: <{id.prefix}{index}@f.example>\n\nHi\n")
  }
}

fn written_to(sent: SentMail, campaign_id: Str) -> Set<Text> {
  var names = Set<Text>()
  for (id, to) in sent {
    if id.campaign == campaign_id { names.extend(to.contacts.words().map(name => Text(name))) }
  }

  names
}

test "init doesn't start over with people whom the sent folder shows as written to" with scenarios {
  with_campaign(() => {
    _ = run_command("run")
    for index in 0..2 { file_copy(index) }
    write_file("inbox/reply", anns_reply)
    remove_file("state/ledger.json")

    _ = run_command("init")
    _ = run_command("run")
    expect delivered() == "ann:hello bob:hello"
  })
}

test "init --new starts over, but never replaces a ledger" with scenarios {
  with_campaign(() => {
    _ = run_command("run")
    for index in 0..2 { file_copy(index) }
    expect_refusal(each("init", "init --new"), "started already")

    remove_file("state/ledger.json")
    expect_refusal("init", "followup init --new")
    expect run_command("init --new")
      == CommandResult { stdout: "Started a campaign for 3 contacts.\n" }
    expect play_out("bob") == "hello hello nudge last"
  })
}

test "init fails if it can't read the sent folder, which --new doesn't need" with scenarios {
  with_campaign(() => {
    remove_file("state/ledger.json")
    set_sent("unmounted")
    expect_refusal("init", "unmounted")
    expect read_file("state/ledger.json") is none and run_command("init --new").exit_code == 0
  })
}

test "whatever fails during init, nobody who was written to starts over" with scenarios {
  set_time_limit(120s)
  with_campaign(() => {
    lose_ledger([(:current, :ann)])
    _ = simulate(() => run_command("init"))
    expect read_file("state/ledger.json") is none
  })
}

test "a recovered campaign goes on from its copies, and honors a reply" with scenarios {
  with_campaign(() => {
    set_daily_limit(20)
    lose_ledger([(:current, :ann), (:current, :bob)])
    write_file(
      "inbox/1.eml",
      "From: ann@a.example\nIn-Reply-To: <{SentId.current.prefix}0@f.example>\n\nplease stop\n",
    )
    expect_refusal("init", "followup init --recover CAMPAIGN")

    expect run_command("init --recover 0123456789abcdef") == CommandResult {
      stdout: "Recovered a campaign for 3 contacts.\nA message with no copy in the sent folder may be sent again.\n",
    }

    expect run_command("run")
      == CommandResult { stdout: "sent hello to cat@c.example\nUsed today: 3 of 20.\n" }
    expect play_out("ann") == "" and play_out("bob") == "nudge last"
  })
}

test "a campaign is recovered just if it has a copy, and nobody that it wrote to starts over" (
  sent: SentMail,
) with scenarios {
  named = each("0123456789abcdef", "fedcba9876543210", "2026", "0123")
  with_campaign(() => {
    lose_ledger(sent)
    if not sent.any(((id, _)) => id.campaign == named) {
      expect_refusal("init --recover {named}", "no message of campaign {named}")
      expect read_file("state/ledger.json") is none
      return
    }

    expect run_command("init --recover {named}").exit_code == 0
    status = run_command("status").stdout
    for name in ["ann", "bob", "cat"] {
      expect status.contains("{name}@{name[..1]}.example: hello")
        == not written_to(sent, named).has(name)
    }
  })
}

test "init takes only one of its options, and neither replaces a ledger" with scenarios {
  with_campaign(() => {
    lose_ledger([(:current, :ann)])
    expect run_command("init --new --recover 0123456789abcdef").exit_code == 2
    expect read_file("state/ledger.json") is none

    if each(true, false) {
      _ = run_command("init --new")
    } else {
      write_file("state/ledger.json", "")
    }

    saved = read_file("state/ledger.json")
    expect_refusal(each("init --new", "init --recover 0123456789abcdef"), "started already")
    expect read_file("state/ledger.json") == saved
  })
}

test "of two inits at once, only one makes a ledger" with scenarios {
  set_time_limit(120s)
  with_campaign(() => {
    lose_ledger([(:current, :ann)])
    commands = ["init --new", "init --recover 0123456789abcdef"]
    codes =
      simulate(only: [], () => tasks.map_index(2, index => run_command(commands[index]).exit_code))
    expect codes.sorted() == [0, 1]
    expect (read_file("state/ledger.json") else "").contains("0123456789abcdef") == (codes[1] == 0)
  })
}

test "init starts a campaign just when none has written to a contact" (sent: SentMail)
    with scenarios {
  with_campaign(() => {
    lose_ledger(sent)
    result = run_command("init")
    var is_fresh = true
    for id in ["0123456789abcdef", "fedcba9876543210"] {
      count = written_to(sent, id).size
      expect result.stderr.count(id) == Int(count > 0)
      if count > 0 {
        expect result.stderr.contains("{id} wrote to {count} of your contacts\n")
        is_fresh = false
      }
    }

    expect result.exit_code == if is_fresh { 0 } else { 1 }
    expect (read_file("state/ledger.json") is not none) == is_fresh
  })
}
