// followup COMMAND, run in a campaign's folder. README.md describes the files there.
import cli
import exec
import io
import sockets
import time
import ./address
import ./campaign
import ./desk
import ./ledger
import ./mailbox
import ./mistake { Mistake }
import ./questions
import ./report
import ./sender
import ./sending
import ./start
import ./store

// Sends a first note and timed follow-ups, and never repeats one without your approval.
type Command =
  | init(start.Options)  // start the campaign in this folder
  | plan(PlanOptions)    // list what a run would send now
  | run                  // send the messages that are due
  | status               // show where each contact stands
  // answer `sent` or `resend` about an uncertain message
  | resolve(message: questions.Number, answer: ledger.Answer)
  // send a contact nothing until a day, given as YYYY-MM-DD
  | away(address: Text, date: time.Date)

data PlanOptions {
  full: Bool,  // show each message's text
}

Command is cli.Cli

// The only way to another program is by `Desk.send`, which saves an intent first.
claim never uses programs except [sender.hand_over]
claim never uses sender.hand_over except [desk.Desk.send]

// Mail is only news once, so nothing else may read it and drop it. `init` has no Desk to miss it.
claim never uses mailbox.Mailbox.read_new except [
  desk.Desk.note_evidence,
  desk.Desk.note_replies,
  start.campaign_id,
]

// Only the user approves a resend, by `resolve` or at the prompt.
claim never uses ledger.Ledger.answer except [questions.resolve]
claim never uses questions.resolve except [resolve, questions.ask]

// Only the user replaces someone's time away.
claim never uses ledger.Ledger.set_return except [desk.Desk.set_return]
claim never uses desk.Desk.set_return except [away]

// Each other change to the ledger has only these ways in, whose claims say what it's given.
claim never uses ledger.Ledger.begin except [desk.Desk.send]
claim never uses ledger.Ledger.finish except [desk.open, desk.Desk.send]
claim never uses ledger.Ledger.confirm except [desk.Desk.note_evidence, desk.Desk.note_replies]
claim never uses ledger.Ledger.adopt except [desk.Desk.note_evidence]
claim never uses ledger.Ledger.stop except [desk.Desk.stop_all]
claim never uses ledger.Ledger.count_note except [desk.Desk.count_notes]

// Only `init` starts an empty ledger, and nothing else is written.
claim never uses store.create except [init]
claim never uses ledger.Ledger.new except [store.create]

claim never uses files except [
  files.read,
  exec.run,  // It opens the staged message.
  store.create,
  store.take_turn,
  store.Turn.save,
  store.Turn.stage,
]

// The locks are only released by closing them.
claim never uses io.File.unlock
claim never uses Disk.lock except [store.lock_folder]

const needs_answer: u8 = 3

fn init(options: start.Options) -> u8 {
  claim before store.Turn.save(_, book) {
    last campaign.load returned loaded
      and last start.campaign_id(judged, given) returned id
      and identical(judged, loaded)
      and given == options
      and book.campaign == id
  }

  work = campaign.load()
  store.create(() => start.campaign_id(work, options)) catch start.WrittenBefore(earlier) {
    io.print_error("followup: {earlier.explanation()}")
    return 1
  }

  contacts = work.contacts.size.with_noun("contact", "contacts")
  if options.recover is none {
    io.write_stdout("Started a campaign for {contacts}.\n")
  } else {
    io.write_stdout("Recovered a campaign for {contacts}.\n")
    io.write_stdout("A message with no copy in the sent folder may be sent again.\n")
  }

  0
}

fn run() -> u8 {
  // It never says that all is well while a question is waiting.
  claim if succeeds and result == 0 {
    last questions.list(open) returned _
      and every past in open.book.handoffs { past.outcome is not :uncertain }
  }

  var open = desk.open()
  if Terminal.is_terminal(:input) and Terminal.is_terminal(:output) { questions.ask(edit open) }

  end = sending.send_due(edit open)
  if end is :interrupted(signal) { Signals.exit_with_signal(signal) }
  if end is :command_failed { open.catch_up() }  // It may have filed a copy before it failed.
  if end is :clock_behind(until) {
    time = open.work.local_time(until)
    io.print_error("followup: the clock is behind the ledger, so nothing is sent until {time}")
  }

  io.write_stdout(report.usage(open.work, open.book, Clock.now()) + questions.list(open))
  if end is not :done { return 1 }
  if open.book.unsettled().is_empty() { 0 } else { needs_answer }
}

fn resolve(number: questions.Number, answer: ledger.Answer) -> u8 {
  claim if succeeds { questions.resolve returned _ }
  claim before questions.resolve(_, given_number, given) {
    given_number == number and given == answer
  }

  var open = desk.open()
  io.write_stdout(questions.resolve(edit open, number, answer))
  0
}

// Opening the desk counts the notes that have come, so none of them can undo this later.
fn away(email: Str, date: time.Date) -> u8 {
  claim if succeeds { desk.Desk.set_return returned _ }
  claim before desk.Desk.set_return(_, person, given) {
    person == address.person(email) and given == date
  }

  var open = desk.open()
  person = address.person(email)
  index = open.work.contacts.find_where(contact => contact.person == person)
    else fail Mistake { message: "{email} isn't in contacts.csv" }
  open.set_return(person, date)
  contact = open.work.contacts[index]
  io.write_stdout(report.line_for_contact(open.work, open.book, contact, Clock.now()))
  0
}

// Prints once the lock is released, so that a pager doesn't hold up the next run.
fn show<E>(describe: fn(desk.Desk) -> Text fails E) -> u8 {
  text = {
    open = desk.open()
    describe(open) + questions.list(open)
  }

  io.write_stdout(text)
  0
}

fn perform(command: Command) -> u8 {
  match command {
    :away(email, date) => away(email, date)
    :init(options) => init(options)
    :plan(options) => show(open => report.plan(open.work, open.book, Clock.now(), options.full))
    :resolve(number, answer) => resolve(number, answer)
    :run => run()
    :status => show(open => report.status(open.work, open.book, Clock.now()))
  }
}

fn main() -> u8 {
  command = cli.read<Command>("followup") catch e { return cli.report(e) }
  perform(command) catch e { io.report(1, "followup: {e}") }
}
