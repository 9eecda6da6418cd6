// The loop of `followup run`.
import io
import ./desk { Desk }
import ./schedule

// Sends what's due, up to the daily limit. Returns false if the sending command failed. It stops
// there, because whatever is wrong would probably make every other message uncertain too.
pub fn send_due(edit open: Desk) -> Bool {
  for pick in schedule.due_now(open.work.standings(open.book), Clock.now()) {
    recipient = open.work.contacts[pick.contact].address.as_str()
    what = "{open.work.templates[pick.next.step - 1].name} to {recipient}"
    match open.send(pick) {
      :refused(:limit_reached) => break
      :refused(_) => io.write_stdout("skipped {what}, which is no longer due\n")
      :made(result) if result.ending is :accepted => io.write_stdout("sent {what}\n")
      :made(result) => {
        verdict = if result.ending is :not_started { "didn't send" } else { "may have sent" }
        io.print_error("followup: {verdict} {what}. The sending command failed: {result.detail}")
        return false
      }
    }
  }

  true
}
