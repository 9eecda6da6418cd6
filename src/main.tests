// These tests run the real main on a simulated machine.
import server/scenarios { CommandResult, read_file, remove_file, run_command, write_file }

const settings_text = """
  \{
    "from": "Ada <ada@founder.example>",
    "daily_limit": 2,
    "steps": [
      \{ "template": "hello" },
      \{ "template": "nudge", "wait_days": 3 },
      \{ "template": "last", "wait_days": 5 }
    ]
  }
  """

// Runs a story in a campaign that has just been started.
fn with_campaign(story: fn()) {
  files: [(Str, [u8])] = [
    ("followup.json", settings_text),
    ("contacts.csv", "email,name\nann@a.example,Ann\nbob@b.example,Bob\ncat@c.example,Cat\n"),
    ("templates/hello", "Subject: hello\n\nHi \{\{name}}\n"),
    ("templates/nudge", "Subject: nudge\n\nWell?\n"),
    ("templates/last", "Subject: last\n\nBye\n"),
  ]

  scenarios.run(main, autostart: false, files: files, () => {
    expect run_command("init") == CommandResult { stdout: "Started a campaign for 3 contacts.\n" }
    story()
  })
}

fn change_file(path: Str, from: Str, to: Str) {
  text = read_file(path) else panic("{path} is missing")
  expect text.contains(from)
  write_file(path, text.replace(from, to))
}

// Expects a command to fail with a message that has these words in it.
fn expect_refusal(command: Str, words: Str) {
  result = run_command(command)
  expect result.exit_code == 1 and result.stdout == "" and result.stderr.contains(words)
}

test "plan lists as many messages as the limit allows" with scenarios {
  with_campaign(() => {
    expect run_command("plan").stdout == """
      would send hello to ann@a.example
      would send hello to bob@b.example
      1 more would wait for another day.
      Used today: 0 of 2.

      """
    expect run_command("plan --full").stdout.contains("\nSubject: hello\n\nHi Bob\n")
    expect run_command("status").stdout.starts_with("ann@a.example: hello is due\n")
  })
}

test "a lost or damaged ledger is never taken for an empty one" with scenarios {
  with_campaign(() => {
    expect_refusal("init", "started already")
    write_file("state/ledger.json", each("", `{"campaign":"c","handoffs":[`, "\{}"))
    expect_refusal("plan", "state/ledger.json is damaged")
    expect_refusal("init", "started already")
    remove_file("state/ledger.json")
    expect_refusal("plan", "state/ledger.json is missing")
  })
}

table BadSetting | from: Str               | to: Str          | complaint: Str {
  sender         | "<ada@founder.example>" | "ada"            | "has to be like"
  limit          | ": 2,"                  | ": -2,"          | "daily_limit"
  misspelled     | "wait_days\": 5"        | "wait_dyas\": 5" | "wait_dyas"
  no_wait        | ": 3 "                  | ": 0 "           | "1 or more"
  same_template  | "last"                  | "hello"          | "twice"
  no_template    | "last"                  | "lost"           | "templates/lost"
}

test "a mistake in the settings is named" with scenarios {
  bad = each(BadSetting.all)
  with_campaign(() => {
    change_file("followup.json", bad.from, bad.to)
    expect_refusal("plan", bad.complaint)
  })
}
