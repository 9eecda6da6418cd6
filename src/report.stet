// The text that `status` and `plan` print.
import printf
import smtp
import ./campaign { Campaign }
import ./contacts { Contact }
import ./ledger { Ledger }
import ./schedule { Next, Standing }

// Says where each contact stands.
pub fn status(work: Campaign, book: Ledger, now: Moment) -> Text {
  var text = ""
  for index, standing in work.standings(book) {
    text.add(status_line(work, work.contacts[index], standing, now))
  }

  text + usage(work, book, now)
}

pub fn status_of(work: Campaign, book: Ledger, contact: Contact, now: Moment) -> Text {
  standing = schedule.standings(book, [contact.person], work.config.sequence())[0]
  status_line(work, contact, standing, now)
}

fn status_line(work: Campaign, contact: Contact, standing: Standing, now: Moment) -> Text {
  "{contact.address.as_str()}: {describe(work, standing, now)}\n"
}

pub fn standing_of(work: Campaign, book: Ledger, person: Str) -> Text {
  if not work.contacts.any(contact => contact.person == person) {
    return "{person}: no longer in contacts.csv\n"
  }

  standing = schedule.standings(book, [person], work.config.sequence())[0]
  "{person}: {describe(work, standing, Clock.now())}\n"
}

fn describe(work: Campaign, standing: Standing, now: Moment) -> Text {
  match standing {
    :stopped(:replied) => "replied"
    :stopped(:opted_out) => "opted out"
    :stopped(:bounced) => "bounced"
    :held => "held, since a message may have gone out"
    :finished => "finished"
    :next(next) if next.due() is some(due) and due > now => {
      away = if next.back is some(back) and back > now { "away, and " } else { "" }
      "{away}{step_name(work, next)} is due {work.local_time(due)}"
    }
    :next(next) => "{step_name(work, next)} is due"
  }
}

fn step_name(work: Campaign, next: Next) -> Text {
  name = work.templates[next.step - 1].name
  if next.is_resend { "{name} (approved resend)" } else { name }
}

// Lists what a run would send now, with the messages' text if `is_full`.
pub fn plan(work: Campaign, book: Ledger, now: Moment, is_full: Bool) -> Text {
  if book.ahead_until(now) is not none { return usage(work, book, now) }

  due = schedule.due_now(work.standings(book), now)
  room = max(work.config.daily_limit - book.used_since(work.day_start(now)), 0)
  off_limits = book.off_limits(now)

  var text = ""
  for pick in due.first_items(room) {
    contact = work.contacts[pick.contact]
    recipients = "{contact.address.as_str()}{copying(contact.cc(off_limits))}"
    text.add("would send {step_name(work, pick.next)} to {recipients}\n")
    if is_full {
      letter = work.templates[pick.next.step - 1].fill(contact)

      // A cell may have come from a web form, so it mustn't be able to control the terminal.
      for line in "\nSubject: {letter.subject}\n\n{letter.body}\n".lines() {
        text.add("{printf.replace_control_chars(line)}\n")
      }
    }
  }

  if due.size > room {
    text.add("{due.size - room} more would wait for another day.\n")
  }

  text + usage(work, book, now)
}

// What follows the recipient in a line about a message.
pub fn copying(cc: smtp.Address?) -> Text {
  if cc is some(colleague) { ", cc {colleague.as_str()}" } else { "" }
}

pub fn usage(work: Campaign, book: Ledger, now: Moment) -> Text {
  used = "Used today: {book.used_since(work.day_start(now))} of {work.config.daily_limit}.\n"
  if book.ahead_until(now) is none { return used }
  used + "Some messages are dated in the future, and count every day until then. Check the clock.\n"
}
