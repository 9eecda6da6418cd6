// The text that the commands print about the campaign. Each caller gives it the time.
import printf
import smtp
import ./campaign { Campaign }
import ./contacts { Contact }
import ./ledger { Ledger }
import ./schedule { Next, Standing }

// Says where each contact stands.
pub fn status(work: Campaign, book: Ledger, now: Moment) -> Text {
  var text = ""
  for index, standing in work.standings(book) {
    text.add(format_line(work.contacts[index].address.as_str(), describe(work, standing, now)))
  }

  text + usage(work, book, now)
}

// Returns one line of `status`, which has the address as contacts.csv spells it.
pub fn line_for_contact(work: Campaign, book: Ledger, contact: Contact, now: Moment) -> Text {
  format_line(contact.address.as_str(), describe_person(work, book, contact.person, now))
}

// Returns such a line with the address as the ledger spells it, since they may have no row now.
pub fn line_for_person(work: Campaign, book: Ledger, person: Str, now: Moment) -> Text {
  if not work.contacts.any(contact => contact.person == person) {
    return format_line(person, "no longer in contacts.csv")
  }

  format_line(person, describe_person(work, book, person, now))
}

fn format_line(address: Str, description: Str) -> Text { "{address}: {description}\n" }

fn describe_person(work: Campaign, book: Ledger, person: Str, now: Moment) -> Text {
  describe(work, schedule.standings(book, [person], work.config.sequence())[0], now)
}

fn describe(work: Campaign, standing: Standing, now: Moment) -> Text {
  match standing {
    :stopped(:replied) => "replied"
    :stopped(:opted_out) => "opted out"
    :stopped(:bounced) => "bounced"
    :held => "held, since a message may have gone out"
    :finished => "finished"
    :next(next) if next.due() is some(due) and due > now => {
      away = if next.back is some(back) and back > now { "away, and " } else { "" }
      "{away}{step_name(work, next)} is due {work.local_time(due)}"
    }
    :next(next) => "{step_name(work, next)} is due"
  }
}

fn step_name(work: Campaign, next: Next) -> Text {
  name = work.templates[next.step - 1].name
  if next.is_resend { "{name} (approved resend)" } else { name }
}

// Lists what a run would send now, with the messages' text if `is_full`.
pub fn plan(work: Campaign, book: Ledger, now: Moment, is_full: Bool) -> Text {
  if book.ahead_until(now) is not none { return usage(work, book, now) }

  due = schedule.due_now(work.standings(book), now)
  room = max(work.config.daily_limit - book.used_since(work.day_start(now)), 0)
  off_limits = book.off_limits(now)

  var text = ""
  for pick in due.first_items(room) {
    contact = work.contacts[pick.contact]
    recipients = "{contact.address.as_str()}{copying(contact.cc(off_limits))}"
    text.add("would send {step_name(work, pick.next)} to {recipients}\n")
    if is_full {
      letter = work.templates[pick.next.step - 1].fill(contact)

      // A cell may have come from a web form, so it mustn't be able to control the terminal.
      for line in "\nSubject: {letter.subject}\n\n{letter.body}\n".lines() {
        text.add("{printf.replace_control_chars(line)}\n")
      }
    }
  }

  if due.size > room {
    text.add("{due.size - room} more would wait for another day.\n")
  }

  text + usage(work, book, now)
}

// What follows the recipient in a line about a message.
pub fn copying(cc: smtp.Address?) -> Text {
  if cc is some(colleague) { ", cc {colleague.as_str()}" } else { "" }
}

pub fn usage(work: Campaign, book: Ledger, now: Moment) -> Text {
  used = "Used today: {book.used_since(work.day_start(now))} of {work.config.daily_limit}.\n"
  if book.ahead_until(now) is none { return used }
  used + "Some messages are dated in the future, and count every day until then. Check the clock.\n"
}
