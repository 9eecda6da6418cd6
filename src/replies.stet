// Decides which mail is a reply, and which is only automatic. No date is trusted, since a sender's
// clock may be wrong and a file's time changes when it's copied.
//
// A mail can stop someone by either of two paths, which ask different questions.
// - `concerned_contacts` asks whose sequence the mail bears on, whoever wrote it, since an answer
//   may come from a second address, a colleague or a mail server. It only finds people who have had
//   a first note. The mail's kind then decides whether it's their reply or their away note.
// - `replying_authors` asks who wrote it. That also finds the people who have no first note in the
//   ledger for the other path to go by: a colleague, or a contact whose note a restore has lost.
//   Only ordinary mail counts, since an automatic answer or a report isn't its author's own word.
import ./ledger { AwayNote, Handoff, Ledger }
import ./mail { Mail }
import ./message_id
import ./sent_mail

pub data Findings {
  repliers: List<Text> = [],
  bounced: List<Text> = [],
  away_notes: List<AwayNote> = [],
  sent_ids: Set<Text> = Set(),  // the messages that automatic mail shows to have gone out
}

// Says what these messages mean for the campaign. `user` is the person in her `from` setting.
pub fn sort_out(book: Ledger, arrived: [Mail], user: Str) -> Findings {
  claim are_findings(result, book, arrived, user)

  // The harm: someone whom we've written to sends her new mail, and is written to again, whatever
  // automatic mail came with it. She may be a contact herself, and then what she sends to a contact
  // may be one of our messages.
  claim every message in arrived {
    every past in book.handoffs {
      person = past.intent.person
      is_new = every any_past in book.handoffs { not was_there(any_past, message) }

      is_to_a_contact = any other in book.handoffs { message.recipients.has(other.intent.person) }
      if past.outcome is not :not_started
          and message.kind is :ordinary | :unclear_report
          and message.authors.has(person)
          and is_new
          and (person != user or not is_to_a_contact) {
        result.repliers.has(person)
      }
    }
  }

  // Nor is anyone else written to again who answers one of our messages, whoever it was for, and
  // whatever the ledger has lost.
  claim every message in arrived {
    every id in message.references {
      is_ours = message_id.step_of(id, book.campaign) is not none or any past in book.handoffs {
        past.outcome is not :not_started and past.intent.message_id == id
      }

      if is_ours and message.kind is :ordinary {
        every author in message.authors { author == user or result.repliers.has(author) }
      }
    }
  }

  // Nor a colleague who writes to her once they've been copied.
  claim every message in arrived {
    every past in book.handoffs {
      is_new = every any_past in book.handoffs {
        any_past.intent.first_copy?.earlier_mail.has(message.fingerprint) != true
      }

      if past.outcome is not :not_started
          and past.intent.first_copy is some(colleague)
          and message.kind is :ordinary
          and message.authors.has(colleague.person)
          and is_new {
        colleague.person == user or result.repliers.has(colleague.person)
      }
    }
  }

  // This runs before each message, when there's seldom new mail to index the ledger for.
  var found = Findings {}
  if arrived.is_empty() { return found }

  index = Index(book.campaign, book.handoffs)
  for message in arrived { found.add(index, message, user) }

  // The harms above are cases of this.
  prove every message in arrived {
    every person: Text {
      if message.kind is :ordinary
          and is_replying_author(book.campaign, book.handoffs, message, person, user) {
        found.repliers.has(person)
      }
    }
  }

  found
}

fn Findings.add(edit self, index: Index, message: Mail, user: Str) {
  claim every person: Text {
    @repliers.has(person)
      == ((old @repliers).has(person)
        or is_reply(index.campaign, index.handoffs, message, person, user))
  }

  claim every person: Text {
    @bounced.has(person)
      == ((old @bounced).has(person) or is_bounce(index.handoffs, message, person))
  }

  claim every note: AwayNote {
    @away_notes.has(note)
      == ((old @away_notes).has(note) or is_note(index.handoffs, message, note, user))
  }

  claim every id: Text {
    @sent_ids.has(id) == ((old @sent_ids).has(id) or shows_sent(index.handoffs, message, id, user))
  }

  match message.kind {
    :ordinary => {
      @repliers.append(index.concerned_contacts(message, user))
      @repliers.append(index.replying_authors(message, user))
    }
    // It may be a bounce that we can't read, so it's safer to stop the contact than to go on.
    :unclear_report => @repliers.append(index.concerned_contacts(message, user))
    :report(report) => {
      ids = message.references + report.returned_ids
      people = index.recipients(ids)
      prove every past in index.handoffs {
        not is_report_on(past, message) or people.has(past.intent.person)
      }

      @sent_ids.extend(ids)
      if report.has_failed { @bounced.extend(people) }

      // A report on none of the ledger's messages is neither a bounce nor known to be harmless. So
      // if a contact is among its authors, it counts as any other new mail from them would.
      if people.is_empty() { @repliers.append(index.concerned_contacts(message, user)) }
    }
    :auto_reply(note) => {
      concerned = index.concerned_contacts(message, user)
      away = concerned.filter(person => note.from.has(person))
      if not away.is_empty() { @sent_ids.extend(message.references) }
      @away_notes.append(away.map(person => AwayNote { person, mark: note.mark }))
      @repliers.append(concerned.filter(person => not note.from.has(person)))
    }
  }
}

spec fn are_findings(found: Findings, book: Ledger, arrived: [Mail], user: Str) -> Bool {
  handoffs = book.handoffs
  has_repliers = every person: Text {
    found.repliers.has(person)
      == any message in arrived { is_reply(book.campaign, handoffs, message, person, user) }
  }

  has_bounced = every person: Text {
    found.bounced.has(person) == any message in arrived { is_bounce(handoffs, message, person) }
  }

  has_notes = every note: AwayNote {
    found.away_notes.has(note) == any message in arrived { is_note(handoffs, message, note, user) }
  }

  has_ids = every id: Text {
    found.sent_ids.has(id) == any message in arrived { shows_sent(handoffs, message, id, user) }
  }

  has_repliers and has_bounced and has_notes and has_ids
}

// Finds the handoffs that a message bears on, without a search of them all.
type Index {
  campaign: Str,
  handoffs: [Handoff],
  recipients_of: Map<Str, List<Text>>,
  first_notes: Map<Str, Size>,
  first_copies: Map<Str, Size>,
}
  claim sent_mail.lists_recipients(@recipients_of, @handoffs)
  claim lists_firsts(@first_notes, @handoffs, :contact)
  claim lists_firsts(@first_copies, @handoffs, :colleague)

fn Index.new(campaign: Str, handoffs: [Handoff]) -> Index {
  Index {
    campaign,
    handoffs,
    recipients_of: sent_mail.recipients_by_id(handoffs),
    first_notes: first_handoffs(handoffs, :contact),
    first_copies: first_handoffs(handoffs, :colleague),
  }
}

// Returns the contacts whose message this refers to, though they may have written nothing, and
// those who wrote it since their first note, though it may answer nothing.
fn Index.concerned_contacts(self, message: Mail, user: Str) -> List<Text> {
  claim every person: Text {
    result.has(person) == concerns_contact(@handoffs, message, person, user)
  }

  // The id alone doesn't make it a copy of ours, since an automatic answer may reuse that.
  is_copy = message.message_id is some(id)
    and @recipients_of.get(id) is some(recipients)
    and recipients.any(person => message.recipients.has(person))
    and sent_mail.authors_among(message, recipients, user).is_empty()
  prove every past in @handoffs {
    past.outcome is :not_started
      or (@recipients_of.get(past.intent.message_id) is some(people)
        and people.has(past.intent.person))
  }

  prove is_copy == is_our_own(@handoffs, message, user)

  authors = message.authors.filter(author => @came_after_first_note(message, author))
  prove every person: Text {
    authors.has(person) == is_new_from(@handoffs, message, person)
  }

  // Even what looks like our message to one person is an answer from another who wrote it.
  if is_copy { return authors.filter(author => author != user) }
  @recipients(message.references) + authors
}

// Returns the authors who wrote this in answer to any of our messages, or since their first copy.
fn Index.replying_authors(self, message: Mail, user: Str) -> List<Text> {
  claim every person: Text {
    result.has(person) == is_replying_author(@campaign, @handoffs, message, person, user)
  }

  // The id itself says whose message it is, even if a restored ledger has lost that.
  refers = message.references.any(id => message_id.step_of(id, @campaign) is not none)
    or not @recipients(message.references).is_empty()
  prove every past in @handoffs {
    if past.outcome is not :not_started and message.references.has(past.intent.message_id) {
      has_theirs(@handoffs, message.references, past.intent.person) and refers
    }
  }

  others = message.authors.filter(author => author != user)
  if refers {
    others
  } else {
    others.filter(author => @came_after_first_copy(message, author))
  }
}

fn Index.came_after_first_note(self, message: Mail, person: Str) -> Bool {
  first = @first_notes.get(person) else return false
  earlier = @handoffs[first].intent.earlier_mail

  // Older ledgers list a contact's mail by its id alone.
  not (earlier.has(message.fingerprint) or (message.message_id is some(id) and earlier.has(id)))
}

fn Index.came_after_first_copy(self, message: Mail, person: Str) -> Bool {
  claim result == is_new_since_copy(@handoffs, message, person)

  first = @first_copies.get(person) else return false
  @handoffs[first].intent.first_copy is some(colleague)
    and not colleague.earlier_mail.has(message.fingerprint)
}

// Returns the people whom these messages went to.
fn Index.recipients(self, ids: [Text]) -> List<Text> {
  claim every person: Text { result.has(person) == has_theirs(@handoffs, ids, person) }

  ids.flat_map(id => copy @recipients_of.get(id) else [])
}

type Role = contact | colleague

// Returns the position of the first handoff that may have reached each person in this role. Its
// intent has the mail that they had sent by then.
fn first_handoffs(handoffs: [Handoff], role: Role) -> Map<Str, Size> {
  claim lists_firsts(result, handoffs, role)

  var firsts = Map<Str, Size>()
  for at, handoff in handoffs {
    if not handoff.outcome.may_have_gone() { continue }
    match role {
      :contact => _ = firsts.get_or_insert(handoff.intent.person, at)
      :colleague => if handoff.intent.first_copy is some(colleague) {
        _ = firsts.get_or_insert(colleague.person, at)
      }
    }
  }

  firsts
}

spec fn lists_firsts(firsts: Map<Str, Size>, handoffs: [Handoff], role: Role) -> Bool {
  every person: Text {
    firsts.get(person) == match role {
      :contact => handoffs.find_where(past => ledger.went_to(past, person))
      :colleague => handoffs.find_where(past => ledger.is_first_copy(past, person))
    }
  }
}

pub spec fn is_reply(
  campaign: Str,
  handoffs: [Handoff],
  message: Mail,
  person: Str,
  user: Str,
) -> Bool {
  (message.kind is :ordinary and is_replying_author(campaign, handoffs, message, person, user))
    or (concerns_contact(handoffs, message, person, user)
      and not (message.kind is :auto_reply(automatic) and automatic.from.has(person))
      and not any past in handoffs { is_report_on(past, message) })
}

pub spec fn is_note(handoffs: [Handoff], message: Mail, note: AwayNote, user: Str) -> Bool {
  concerns_contact(handoffs, message, note.person, user)
    and message.kind is :auto_reply(automatic)
    and automatic.from.has(note.person)
    and automatic.mark == note.mark
}

pub spec fn is_bounce(handoffs: [Handoff], message: Mail, person: Str) -> Bool {
  message.kind is :report(report)
    and report.has_failed
    and any past in handoffs { past.intent.person == person and is_report_on(past, message) }
}

pub spec fn shows_sent(handoffs: [Handoff], message: Mail, id: Str, user: Str) -> Bool {
  match message.kind {
    :ordinary | :unclear_report => false
    :report(report) => message.references.has(id) or report.returned_ids.has(id)
    :auto_reply(automatic) => message.references.has(id)
      and any person in automatic.from { concerns_contact(handoffs, message, person, user) }
  }
}

// It's a bounce or a harmless report, and it's about this message.
spec fn is_report_on(past: Handoff, message: Mail) -> Bool {
  id = past.intent.message_id
  past.outcome is not :not_started
    and message.kind is :report(report)
    and (message.references.has(id) or report.returned_ids.has(id))
}

// The person wrote it, in answer to one of our messages or since they were first copied.
spec fn is_replying_author(
  campaign: Str,
  handoffs: [Handoff],
  message: Mail,
  person: Str,
  user: Str,
) -> Bool {
  opaque
  refers = (any id in message.references { message_id.step_of(id, campaign) is not none })
    or any past in handoffs {
      past.outcome is not :not_started and message.references.has(past.intent.message_id)
    }

  message.authors.has(person)
    and person != user
    and (refers or is_new_since_copy(handoffs, message, person))
}

spec fn is_new_since_copy(handoffs: [Handoff], message: Mail, person: Str) -> Bool {
  handoffs.find_where(past => ledger.is_first_copy(past, person)) is some(first)
    and handoffs[first].intent.first_copy is some(colleague)
    and not colleague.earlier_mail.has(message.fingerprint)
}

// It refers to a message to this person, or is new mail from them. That would make it their reply,
// if no mail were automatic.
spec fn concerns_contact(handoffs: [Handoff], message: Mail, person: Str, user: Str) -> Bool {
  if is_our_own(handoffs, message, user) {
    person != user and is_new_from(handoffs, message, person)
  } else {
    has_theirs(handoffs, message.references, person) or is_new_from(handoffs, message, person)
  }
}

spec fn is_our_own(handoffs: [Handoff], message: Mail, user: Str) -> Bool {
  not sent_mail.is_from_its_recipient(handoffs, message, user) and any past in handoffs {
    past.outcome is not :not_started
      and message.message_id == past.intent.message_id
      and message.recipients.has(past.intent.person)
  }
}

spec fn has_theirs(handoffs: [Handoff], ids: [Text], person: Str) -> Bool {
  any past in handoffs {
    ledger.went_to(past, person) and ids.has(past.intent.message_id)
  }
}

// The person wrote it, and it wasn't there when their first note was handed over.
spec fn is_new_from(handoffs: [Handoff], message: Mail, person: Str) -> Bool {
  message.authors.has(person)
    and handoffs.find_where(past => ledger.went_to(past, person)) is some(first)
    and not was_there(handoffs[first], message)
}

spec fn was_there(past: Handoff, message: Mail) -> Bool {
  past.intent.earlier_mail.has(message.fingerprint)
    or (message.message_id is some(id) and past.intent.earlier_mail.has(id))
}

// Settling a message doesn't change what any mail is.
pub proof fn settling_changes_nothing(campaign: Str, was: [Handoff], now: [Handoff], user: Str) {
  require now.size == was.size
  require every i in 0..was.size {
    now[i].intent == was[i].intent
      and (now[i].outcome is :not_started) == (was[i].outcome is :not_started)
  }

  claim every message: Mail {
    every person: Text {
      is_reply(campaign, now, message, person, user)
          == is_reply(campaign, was, message, person, user)
        and is_bounce(now, message, person) == is_bounce(was, message, person)
    }
  }

  claim every message: Mail {
    every note: AwayNote {
      is_note(now, message, note, user) == is_note(was, message, note, user)
    }
  }
}
