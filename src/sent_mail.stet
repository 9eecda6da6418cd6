// Decides what her sent mail shows: which messages went out, and which of them the ledger has lost.
// An answer may reuse our Message-ID, so the id alone doesn't make a mail her copy.
import ./campaign { Campaign }
import ./ledger { Handoff, Intent, Ledger }
import ./mail { Mail }
import ./message_id

// Returns the Message-IDs in her sent mail, leaving out an answer that only reuses one.
pub fn ids_of_copies(book: Ledger, sent: [Mail], user: Str) -> Set<Text> {
  claim every id: Text {
    result.has(id) == any message in sent {
      message.message_id == id and not is_from_its_recipient(book.handoffs, message, user)
    }
  }

  var ids = Set<Text>()
  if sent.is_empty() { return ids }

  recipients_of = recipients_by_id(book.handoffs)
  for at, message in sent {
    invariant every id: Text {
      ids.has(id) == any done in sent[..at] {
        done.message_id == id and not is_from_its_recipient(book.handoffs, done, user)
      }
    }

    id = message.message_id else continue
    is_theirs = recipients_of.get(id) is some(recipients)
      and not authors_among(message, recipients, user).is_empty()
    if not is_theirs { ids.add(id) }
  }

  ids
}

// Finds this campaign's messages that the ledger lacks, as it would after a restore from a backup.
pub fn forgotten_intents(book: Ledger, copies: [Mail], work: Campaign) -> List<Intent> {
  claim every intent in result {
    has_id(copies, intent.message_id)
      and message_id.step_of(intent.message_id, book.campaign) == intent.step
  }

  known = Set.of(book.handoffs.map(handoff => handoff.intent.message_id))
  var recipients_of = Map<Str, List<Text>>()
  for sent in copies {
    id = sent.message_id else continue
    if not known.has(id) { recipients_of.get_or_insert(id, []).extend(sent.recipients) }
  }

  user = work.config.user()
  var forgotten = List<Intent>(), taken = Set<(Text, Text)>()
  for sent in copies {
    id = sent.message_id else continue
    step = message_id.step_of(id, book.campaign) else continue
    recipients = recipients_of.get(id) else continue

    // She may have moved the step. If she has renamed or removed it, only its position is known.
    named = work.templates.first_where(
      candidate => message_id.is_for(id, book.campaign, step, candidate.name)
    )
    template = named?.name else work.templates.get(step - 1)?.name else ""

    // An answer that reuses the id only shows that its author got the message.
    authors = authors_among(sent, recipients, user)
    for person in if authors.is_empty() { sent.recipients } else { authors } {
      if not taken.add((id, person)) { continue }
      forgotten.push(Intent { message_id: id, person, step, template, subject: sent.subject })
    }
  }

  forgotten
}

pub spec fn has_id(copies: [Mail], id: Str) -> Bool {
  any sent in copies { sent.message_id is some(found) and found == id }
}

// Returns those of `recipients` who wrote the mail, so that it's their answer and not her copy. She
// is left out, since she may send a note to herself.
pub fn authors_among(message: Mail, recipients: [Text], user: Str) -> List<Text> {
  message.authors.filter(author => author != user and recipients.has(author))
}

// It has the id of a message to someone else, and that person wrote it.
pub spec fn is_from_its_recipient(handoffs: [Handoff], message: Mail, user: Str) -> Bool {
  any past in handoffs {
    past.outcome is not :not_started
      and message.message_id == past.intent.message_id
      and message.authors.has(past.intent.person)
      and past.intent.person != user
  }
}

// An id has several recipients only if it was taken in from the sent folder.
pub fn recipients_by_id(handoffs: [Handoff]) -> Map<Str, List<Text>> {
  claim lists_recipients(result, handoffs)

  var recipients = Map<Str, List<Text>>()
  for at, handoff in handoffs {
    invariant lists_recipients(recipients, handoffs[..at])

    if handoff.outcome.may_have_gone() {
      recipients.get_or_insert(handoff.intent.message_id, []).push(handoff.intent.person)
    }
  }

  recipients
}

pub spec fn lists_recipients(recipients: Map<Str, List<Text>>, handoffs: [Handoff]) -> Bool {
  every id: Text {
    every person: Text {
      (recipients.get(id) is some(people) and people.has(person)) == any past in handoffs {
        ledger.went_to(past, person) and past.intent.message_id == id
      }
    }
  }
}
