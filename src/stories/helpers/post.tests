// The sending command, and the post that it delivers to.
import io
import tasks
import extra/mime
import server/scenarios { HostProcess, day, move_clock, run_command, start_command, write_file }

// How the sending command behaves.
pub type Conduct = works | fails_before | fails_after | hangs_before | hangs_after | slow

pub data Delivery { to: Text, cc: Text?, subject: Text, message_id: Text, text: Text }

// The world outside the machine, which no crash undoes.
pub port Post {
  conduct() -> Conduct
  deliver(delivery: Delivery)
}

pub shared type FakePost { pub next_conduct: Conduct = :works, pub delivered: List<Delivery> = [] }

pub FakePost is Post {
  // The command works again after one try.
  fn conduct(edit self) -> Conduct { replace(edit @next_conduct, :works) }
  fn deliver(edit self, delivery: Delivery) { @delivered.push(delivery) }
}

with Post = FakePost {}

pub fn mailer() -> u8 {
  conduct = Post.conduct()
  text = io.read_stdin().utf8_lossy()
  headers = mime.Headers.parse(text)
  message_id = mime.parse_message_ids(headers.get("message-id") else [])[0]
  to = headers.get_text("to") else ""
  cc = headers.get_text("cc")

  // A header puts an unusual name in quotes.
  expect Env.get("FOLLOWUP_TO") == to.replace("\"", "")
    and Env.get("FOLLOWUP_CC") == (cc else "").replace("\"", "")
    and Env.get("FOLLOWUP_MESSAGE_ID") == message_id

  if conduct is :hangs_before { _ = tasks.sleep(24h) }
  if conduct is :slow { _ = tasks.sleep(1m) }
  if conduct is :fails_before | :hangs_before { return 75 }
  Post.deliver(Delivery { to, cc, subject: headers.get_text("subject") else "", message_id, text })
  if conduct is :hangs_after { _ = tasks.sleep(24h) }
  if conduct is :works | :slow { 0 } else { 1 }
}

// Returns what has been delivered, as in "ann:hello bob&raj:hello" if Raj was copied on Bob's.
pub fn delivered() -> Text {
  Post.delivered
    .map(delivery => {
      copied = if delivery.cc is some(cc) { "&{cc.cut('@').0}" } else { "" }
      "{delivery.to.cut('@').0}{copied}:{delivery.subject}"
    })
    .join(" ")
}

// Starts a run, and returns while its first sending command is still at work.
pub fn start_slow_run(conduct: Conduct = :slow) -> HostProcess {
  Post.next_conduct = conduct
  process = start_command("run")
  expect process.wait_for_exit(10s) is none
  process
}

// Kills a run while its first sending command hangs.
pub fn kill_during_send(conduct: Conduct) {
  process = start_slow_run(conduct)
  process.signal(:kill)
  expect process.wait_for_exit(1s) == 137
}

// Puts a copy of a delivery in the sent folder, as her command or her mail server would.
pub fn file_copy(index: Int) { write_file("sent/{index}", Post.delivered[index].text) }

// Runs the campaign on enough days to finish it, and returns the subjects that one person got.
pub fn play_out(name: Str) -> Text {
  for _ in 0..6 {
    _ = run_command("run")
    move_clock(6 * day)
  }

  Post.delivered.filter(mail => mail.to.starts_with(name)).map(mail => mail.subject).join(" ")
}
