// Decides which mail is a reply. No date is trusted, since a sender's clock may be wrong and a
// file's time changes when it's copied.
import ./ledger { Handoff, Ledger }
import ./mail { Mail }

// Returns everyone that these messages are replies from, or for. An answer to one of our messages
// counts whoever wrote it, since it may come from a second address, a colleague or a mail server.
// `user` is the person in her `from` setting.
pub fn repliers(book: Ledger, arrived: [Mail], user: Str) -> List<Text> {
  claim every person: Text {
    result.has(person) == any message in arrived { is_reply(book.handoffs, message, person, user) }
  }

  // The harm: someone whom we've written to sends her new mail, and is written to again. She may
  // be a contact herself, and then what she sends to a contact may be one of our messages.
  claim every message in arrived {
    every past in book.handoffs {
      person = past.intent.person
      is_new = every any_past in book.handoffs { not was_there(any_past, message) }

      is_to_a_contact = any other in book.handoffs { message.recipients.has(other.intent.person) }
      if past.outcome is not :not_started
          and message.authors.has(person)
          and is_new
          and (person != user or not is_to_a_contact) {
        result.has(person)
      }
    }
  }

  // This runs before each message, when there's seldom new mail to index the ledger for.
  if arrived.is_empty() { return [] }

  recipients_of = recipients_by_id(book.handoffs)
  earlier_mail = mail_before_first_note(book.handoffs)
  var people = List<Text>()
  for at, message in arrived {
    invariant every person: Text {
      people.has(person)
        == any done in arrived[..at] { is_reply(book.handoffs, done, person, user) }
    }

    // The id alone doesn't make it a copy of ours, since an automatic answer may reuse that.
    is_copy = message.message_id is some(id)
      and recipients_of.get(id) is some(recipients)
      and recipients.any(person => message.recipients.has(person))
      and authors_among(message, recipients, user).is_empty()
    prove is_copy == is_our_own(book.handoffs, message, user)

    answered = people_answered(recipients_of, message)
    prove every person: Text {
      answered.has(person) == refers_to_theirs(book.handoffs, message, person)
    }

    authors = message.authors.filter(
      author => earlier_mail.get(author) is some(earlier) and not is_listed(message, earlier)
    )
    prove every person: Text {
      authors.has(person) == is_new_from(book.handoffs, message, person)
    }

    // Even what looks like our message to one person is a reply from another who wrote it.
    people.append(
      if is_copy { authors.filter(author => author != user) } else { answered + authors }
    )
  }

  people
}

// Returns those of `recipients` who wrote the mail, so that it's their answer and not her copy. She
// is left out, since she may send a note to herself.
pub fn authors_among(message: Mail, recipients: [Text], user: Str) -> List<Text> {
  message.authors.filter(author => author != user and recipients.has(author))
}

// Returns the Message-IDs in her sent mail, leaving out an answer that only reuses one.
pub fn ids_of_copies(book: Ledger, sent: [Mail], user: Str) -> Set<Text> {
  claim every id: Text {
    result.has(id) == any message in sent {
      message.message_id == id and not is_from_its_recipient(book.handoffs, message, user)
    }
  }

  var ids = Set<Text>()
  if sent.is_empty() { return ids }

  recipients_of = recipients_by_id(book.handoffs)
  for at, message in sent {
    invariant every id: Text {
      ids.has(id) == any done in sent[..at] {
        done.message_id == id and not is_from_its_recipient(book.handoffs, done, user)
      }
    }

    id = message.message_id else continue
    is_answer = recipients_of.get(id) is some(recipients)
      and not authors_among(message, recipients, user).is_empty()
    if not is_answer { ids.add(id) }
  }

  ids
}

// Older ledgers list a message by its id alone.
fn is_listed(message: Mail, earlier: [Text]) -> Bool {
  earlier.has(message.fingerprint) or (message.message_id is some(id) and earlier.has(id))
}

fn people_answered(recipients_of: Map<Str, List<Text>>, message: Mail) -> List<Text> {
  claim every person: Text {
    result.has(person) == any id in message.references {
      recipients_of.get(id) is some(people) and people.has(person)
    }
  }

  message.references.flat_map(id => copy recipients_of.get(id) else [])
}

// An id has several recipients only if it was taken in from the sent folder.
fn recipients_by_id(handoffs: [Handoff]) -> Map<Str, List<Text>> {
  claim every id: Text {
    every person: Text {
      (result.get(id) is some(people) and people.has(person))
        == any past in handoffs { went_to(past, person) and past.intent.message_id == id }
    }
  }

  var recipients = Map<Str, List<Text>>()
  for at, handoff in handoffs {
    invariant every id: Text {
      every person: Text {
        (recipients.get(id) is some(people) and people.has(person))
          == any past in handoffs[..at] { went_to(past, person) and past.intent.message_id == id }
      }
    }

    if handoff.outcome.may_have_gone() {
      recipients.get_or_insert(handoff.intent.message_id, []).push(handoff.intent.person)
    }
  }

  recipients
}

fn mail_before_first_note(handoffs: [Handoff]) -> Map<Str, [Text]> {
  claim every person: Text {
    match handoffs.find_where(past => went_to(past, person)) {
      some(first) => result.get(person) == handoffs[first].intent.earlier_mail[..]
      none => not result.has(person)
    }
  }

  var earlier = Map<Str, [Text]>()
  for handoff in handoffs {
    if handoff.outcome.may_have_gone() {
      _ = earlier.get_or_insert(handoff.intent.person, handoff.intent.earlier_mail)
    }
  }

  earlier
}

pub spec fn is_reply(handoffs: [Handoff], message: Mail, person: Str, user: Str) -> Bool {
  if is_our_own(handoffs, message, user) {
    person != user and is_new_from(handoffs, message, person)
  } else {
    refers_to_theirs(handoffs, message, person) or is_new_from(handoffs, message, person)
  }
}

spec fn went_to(past: Handoff, person: Str) -> Bool {
  past.outcome is not :not_started and past.intent.person == person
}

spec fn is_our_own(handoffs: [Handoff], message: Mail, user: Str) -> Bool {
  not is_from_its_recipient(handoffs, message, user) and any past in handoffs {
    past.outcome is not :not_started
      and message.message_id == past.intent.message_id
      and message.recipients.has(past.intent.person)
  }
}

// It has the id of a message to someone else, and that person wrote it.
pub spec fn is_from_its_recipient(handoffs: [Handoff], message: Mail, user: Str) -> Bool {
  any past in handoffs {
    past.outcome is not :not_started
      and message.message_id == past.intent.message_id
      and message.authors.has(past.intent.person)
      and past.intent.person != user
  }
}

spec fn refers_to_theirs(handoffs: [Handoff], message: Mail, person: Str) -> Bool {
  any past in handoffs {
    went_to(past, person) and message.references.has(past.intent.message_id)
  }
}

// The person wrote it, and it wasn't there when their first note was handed over.
spec fn is_new_from(handoffs: [Handoff], message: Mail, person: Str) -> Bool {
  message.authors.has(person)
    and handoffs.find_where(past => went_to(past, person)) is some(first)
    and not was_there(handoffs[first], message)
}

spec fn was_there(past: Handoff, message: Mail) -> Bool {
  past.intent.earlier_mail.has(message.fingerprint)
    or (message.message_id is some(id) and past.intent.earlier_mail.has(id))
}
