// followup COMMAND, run in a campaign's folder. README.md describes the files there.
import cli
import io
import ./campaign
import ./report
import ./store

// Sends a first note and timed follow-ups, and never repeats one without your approval.
type Command =
  | init               // start the campaign in this folder
  | plan(PlanOptions)  // list what a run would send now
  | status             // show where each contact stands

data PlanOptions {
  full: Bool,  // show each message's text
}

Command is cli.Cli

fn perform(command: Command) -> Text {
  work = campaign.load()
  match command {
    :init => {
      store.create()
      "Started a campaign for {work.contacts.size.with_noun("contact", "contacts")}.\n"
    }
    :plan(options) => report.plan(work, store.take_turn().load(), Clock.now(), options.full)
    :status => report.status(work, store.take_turn().load(), Clock.now())
  }
}

fn main() -> u8 {
  command = cli.read<Command>("followup") catch e { return cli.report(e) }
  io.write_stdout(perform(command)) catch e { return io.report(1, "followup: {e}") }
  0
}
