// Asks the user about the messages that can't be accounted for.
import io
import printf
import system
import ./desk { Desk }
import ./ledger { Answer }
import ./report

// She knows a handoff by its place in the ledger, from 1. So an answer is about one try, and
// repeating it can't approve a later one.
pub type Number = Size where it >= 1

fn question(open: Desk, index: Size) -> Text {
  handoff = open.book.handoffs[index]
  intent = handoff.intent
  var text = """
    Message {index + 1} may have gone out, and the sent folder has no copy of it.
      To:          {intent.person}
      Subject:     {printf.replace_control_chars(intent.subject)}
      Message-ID:  <{intent.message_id}>
      Handed over: {open.work.local_time(handoff.began)}

    """
  if open.book.stops.get(intent.person) is some(reason) {
    why = if reason is :bounced {
      "A message to them has bounced"
    } else {
      "They have replied or opted out"
    }

    text.add("  {why}, so they'll get nothing more either way.\n")
  }

  text
}

// Returns every open question, with the commands that answer it.
pub fn list(open: Desk) -> Text {
  claim every index in 0..open.book.handoffs.size {
    if open.book.handoffs[index].outcome is :uncertain {
      any question(_, asked) returned words { asked == index and result.contains(words) }
    }
  }

  var text = ""
  for index in open.book.unsettled() {
    text.add("\n{question(open, index)}")
    text.add("  To count it as sent:      followup resolve {index + 1} sent\n")
    text.add("  To approve one more try:  followup resolve {index + 1} resend\n")
  }

  text
}

// Asks each open question at the terminal. Only the whole word "resend" approves a resend.
pub fn ask(edit open: Desk) {
  // An answer is the word that she has just typed, about the message that she was just shown.
  claim before resolve(_, number, answer) {
    (last question(_, index) returned _ and number == index + 1)
      and last io.read_stdin_line returned some(line)
      and Answer.from_name(line.utf8_lossy().trim().lower_ascii()) == answer
  }

  for index in open.book.unsettled() {
    io.write_stdout(question(open, index))
    loop {
      io.write_stdout("Type sent or resend, or press Enter to decide later: ")
      line = io.read_stdin_line(system.no_limit) else return
      word = line.utf8_lossy().trim().lower_ascii()
      if word.is_empty() { break }
      if Answer.from_name(word) is some(answer) {
        io.write_stdout(resolve(edit open, index + 1, answer))
        break
      }
    }
  }
}

// Records her answer, and returns a line on where that leaves the person.
pub fn resolve(edit open: Desk, number: Number, answer: Answer) -> Text {
  claim Desk.answer.calls.size <= 1
  claim if succeeds { Desk.answer returned _ }
  claim before Desk.answer(_, index, given) { index == number - 1 and given == answer }

  open.answer(number - 1, answer)
  person = open.book.handoffs[number - 1].intent.person
  report.line_for_person(open.work, open.book, person, Clock.now())
}
