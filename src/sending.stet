// The loop of `followup run`.
import io
import sockets
import unix
import ./desk { Desk }
import ./report
import ./schedule

pub type End = done | command_failed | clock_behind(until: Moment) | interrupted(unix.SignalKind)

// Sends what's due, up to the daily limit. A signal takes effect between two messages, since
// stopping a command halfway would leave its message uncertain.
pub fn send_due(edit open: Desk) -> End {
  sockets.receive_signals([:int, :term, :hup], signals => {
    for pick in schedule.due_now(open.work.standings(open.book), Clock.now()) {
      end = send_one(edit open, pick)
      if signals.next(wait: 0s) is some(signal) { return :interrupted(signal) }
      if end is some(reason) { return reason }
    }

    // She's told of a clock that's behind even if nothing was due.
    if open.book.ahead_until(Clock.now()) is some(until) { :clock_behind(until) } else { :done }
  })
}

// Returns none if the run should go on. It doesn't after the command has failed, because whatever
// is wrong would probably make every other message uncertain too.
fn send_one(edit open: Desk, pick: schedule.Pick) -> End? {
  recipient = open.work.contacts[pick.contact].address.as_str()
  what = "{open.work.templates[pick.next.step - 1].name} to {recipient}"
  match open.send(pick) {
    :refused(:clock_behind(until)) => return :clock_behind(until)
    :refused(:limit_reached) => return :done
    :refused(_) => io.write_stdout("skipped {what}, which is no longer due\n")
    :made(result, cc) if result.ending is :accepted =>
      io.write_stdout("sent {what}{report.copying(cc)}\n")
    :made(result, _) => {
      verdict = if result.ending is :not_started { "didn't send" } else { "may have sent" }
      io.print_error("followup: {verdict} {what}. The sending command failed: {result.detail}")
      return :command_failed
    }
  }

  none
}
