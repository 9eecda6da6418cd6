// Writes, backs up and restores the ledger behind the program's back.
import io
import json
import server/scenarios { read_file, write_file }

pub fn back_up_ledger() -> Text { read_file("state/ledger.json") else panic("init made it") }
pub fn restore_ledger(backup: Str) { write_file("state/ledger.json", backup) }

// Returns the name and the text of each file in state/.
pub fn copy_of_state() -> List<(Text, Text)> {
  names = io.list_names("state") catch e { panic("{e}") }
  names.filter_map(name => (name, try read_file("state/{name}")))
}

pub data FirstNote {
  person: Text,
  outcome: Text,
  began: Text,
  ended: Text,
  earlier_mail: List<Text> = [],
}

// Writes a ledger as a version from before away notes did. The JSON is spelled out, so that these
// tests fail if such a ledger no longer opens.
pub fn write_ledger(notes: [FirstNote], stops: Str = "") {
  var handoffs = List<Text>()
  for index, note in notes {
    handoffs.push("""
      \{"intent": \{"message_id": "{old_id(index + 1)}", "person": "{note.person}", "step": 1,
      "template": "hello", "subject": "Hello", "earlier_mail": {json.encode(note.earlier_mail)}},
      "began": "{note.began}", "ended": "{note.ended}", "outcome": "{note.outcome}"}
      """)
  }

  write_file(
    "state/ledger.json",
    "\{\"campaign\": \"0123456789abcdef\", \"handoffs\": [{handoffs.join(",")}], \"stops\": \{{stops}}}",
  )
}

// Ann's first note, which began and ended on 6 January of these years.
pub fn anns_note(began: Int, ended: Int, outcome: Str) -> FirstNote {
  FirstNote {
    person: "ann@a.example",
    outcome,
    began: "{began}-01-06T09:00:00Z",
    ended: "{ended}-01-06T09:00:00Z",
  }
}

// The Message-ID of the note with this number, from 1, in a ledger from `write_ledger`.
pub fn old_id(number: Int) -> Text {
  "followup.0123456789abcdef.1.34127b75.{number.zero_pad(24)}@f.example"
}

// The field of mail that answers that note.
pub fn answering(number: Int) -> Text { "In-Reply-To: <{old_id(number)}>\n" }
