// Edits what the user writes. Each `set_` changes one setting, and keeps every earlier edit.
import json
import server/scenarios { read_file, write_file }

pub fn set_from(from: Text) { set("from", json.encode_raw(from)) }
pub fn set_daily_limit(limit: Int) { set("daily_limit", json.encode_raw(limit)) }
pub fn set_away_days(days: Int) { set("away_days", json.encode_raw(days)) }
pub fn set_replies(places: List<Text>) { set("replies", json.encode_raw(places)) }
pub fn set_sent(place: Text) { set("sent", json.encode_raw(place)) }

data Step { template: Text, wait_days: Int }

Step is json.Json

// Takes each step's template and its days of waiting, which are 0 for the first.
pub fn set_steps(steps: [(Text, Int)]) {
  set("steps", json.encode_raw(steps.map(((template, wait_days)) => Step { template, wait_days })))
}

fn set(name: Str, value: json.RawJson) {
  var settings = json.decode<Map<Text, json.RawJson>>(read_file("followup.json") else "")
  settings[name] = value
  write_file("followup.json", json.encode(settings))
}

// Makes the inbox a Maildir, and lists a folder and an mbox after it.
pub fn add_reply_places() {
  set_replies(["inbox", "archive", "mbox"])
  for folder in ["inbox/cur", "inbox/new", "archive"] { write_file("{folder}/.keep", "") }
  write_file("mbox", "")
}

// Replaces the contacts with these rows of an address and a cc. Each gets a name for the templates.
pub fn write_colleagues(rows: Str) {
  named = rows.lines().map(row => "Name,{row}\n")
  write_file("contacts.csv", "name,email,cc\n{named.join("")}")
}

pub fn change_file(path: Str, from: Str, to: Str) {
  text = read_file(path) else panic("{path} is missing")
  expect text.contains(from)
  write_file(path, text.replace(from, to))
}
