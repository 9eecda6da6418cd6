// followup COMMAND, run in a campaign's folder. README.md describes the files there.
import cli
import io
import ./campaign
import ./desk
import ./report
import ./sender
import ./sending
import ./store

// Sends a first note and timed follow-ups, and never repeats one without your approval.
type Command =
  | init               // start the campaign in this folder
  | plan(PlanOptions)  // list what a run would send now
  | run                // send the messages that are due
  | status             // show where each contact stands

data PlanOptions {
  full: Bool,  // show each message's text
}

Command is cli.Cli

// The only way to another program is by `Desk.send`, which saves an intent first.
claim never uses programs except [sender.hand_over]
claim never uses sender.hand_over except [desk.Desk.send]

fn init() -> u8 {
  work = campaign.load()
  store.create()
  io.write_stdout("Started a campaign for {work.contacts.size.with_noun("contact", "contacts")}.\n")
  0
}

fn run() -> u8 {
  var open = desk.open()
  is_ok = sending.send_due(edit open)
  io.write_stdout(report.usage(open.work, open.book, Clock.now()))
  if is_ok { 0 } else { 1 }
}

// Prints once the lock is released, so that a pager doesn't hold up the next run.
fn show<E>(describe: fn(desk.Desk) -> Text fails E) -> u8 {
  text = describe(desk.open())
  io.write_stdout(text)
  0
}

fn perform(command: Command) -> u8 {
  match command {
    :init => init()
    :plan(options) => show(open => report.plan(open.work, open.book, Clock.now(), options.full))
    :run => run()
    :status => show(open => report.status(open.work, open.book, Clock.now()))
  }
}

fn main() -> u8 {
  command = cli.read<Command>("followup") catch e { return cli.report(e) }
  perform(command) catch e { io.report(1, "followup: {e}") }
}
