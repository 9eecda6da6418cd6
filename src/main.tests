// The tests of the whole program are stories, which run the real main on a simulated machine. This
// file has the two campaigns that they start in, and the stories are in stories/, by subject:
//
//   sending      plan, run, waits and settings, and what interrupts a run
//   clock        the local day, and a clock that's behind the ledger
//   replies      a contact's replies, the places that they're found in, and opt-outs
//   away         the away command, and away notes
//   reports      bounces and other delivery reports, and how automatic mail settles a message
//   colleagues   the cc column, and a colleague's own replies
//   evidence     what the sent folder shows about an uncertain message
//   questions    asking about an uncertain message, resolve, and resends
//   restores     a damaged or restored ledger
//   init         starting a campaign, and recovering one
//   faults       a failed sending command, kills, power cuts, disk faults and commands that overlap
//   model        generated events, played on both the program and a model
//
// A helper for one subject is in that subject's file. The shared ones are in stories/helpers/:
//
//   post         the sending command, what it has delivered, and slow or killed runs
//   commands     reading and checking what a command prints
//   inputs       editing the settings and the contacts
//   ledgers      backups, and ledgers that older versions wrote
//   letters      replies, away notes and delivery reports
//   calendar     dates on the simulated clock
import server/scenarios { CommandResult, remove_file, run_command, write_file }
import ./stories/helpers/inputs { set_daily_limit, set_steps }
import ./stories/helpers/ledgers { FirstNote, write_ledger }
import ./stories/helpers/post { mailer }

const settings_text = """
  \{
    "from": "Ada <ada@founder.example>",
    "daily_limit": 2,
    "send": ["mailer"],
    "replies": ["inbox"],
    "sent": "sent",
    "steps": [
      \{ "template": "hello" },
      \{ "template": "nudge", "wait_days": 3 },
      \{ "template": "last", "wait_days": 5 }
    ]
  }
  """

// Runs a story in a campaign that has just been started for Ann, Bob and Cat. The inbox has a
// question from Ann.
pub fn with_campaign(story: fn()) {
  files: [(Str, [u8])] = [
    ("followup.json", settings_text),
    ("contacts.csv", "email,name\nann@a.example,Ann\nbob@b.example,Bob\ncat@c.example,Cat\n"),
    ("opt-outs.txt", ""),
    ("inbox/question", "From: Ann <ann@a.example>\nMessage-ID: <question@a>\n\nHow much is it?"),
    ("sent/other", "To: ann@a.example\nSubject: hello\nMessage-ID: <other@founder.example>\n\n"),
    ("templates/hello", "Subject: hello\n\nHi \{\{name}}\n"),
    ("templates/nudge", "Subject: nudge\n\nWell?\n"),
    ("templates/last", "Subject: last\n\nBye\n"),
  ]

  scenarios.run(
    main,
    autostart: false,
    files: files,
    other_programs: _ => mailer() catch _ { 74 },
    () => {
      expect run_command("init") == CommandResult { stdout: "Started a campaign for 3 contacts.\n" }
      story()
    },
  )
}

// Runs a story in a campaign of hello and nudge, with a limit of 20 and an empty inbox. It has a
// contact for each of `outcomes`, whose first note ended that way in 2020.
pub fn with_history(outcomes: [Text], stops: Str = "", story: fn()) {
  names = ["ann", "bob", "cleo", "dan", "eve", "fay"]
  var contacts = "email,name\n", notes = List<FirstNote>()
  for index, outcome in outcomes {
    person = "{names[index]}@{names[index][..1]}.example"
    at = "2020-01-06T09:0{index}:00Z"
    contacts.add("{person},Name\n")
    notes.push(FirstNote { person, outcome, began: at, ended: at })
  }

  with_campaign(() => {
    write_file("contacts.csv", contacts)
    write_ledger(notes, stops)
    set_daily_limit(20)
    set_steps([("hello", 0), ("nudge", 3)])
    remove_file("inbox/question")
    story()
  })
}
