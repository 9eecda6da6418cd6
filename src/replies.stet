// Decides which mail is a reply. No date is trusted, since a sender's clock may be wrong and a
// file's time changes when it's copied.
import ./ledger { Ledger }
import ./mail { Mail }

// Returns everyone that these messages are replies from, or for. An answer to one of our messages
// counts whoever wrote it, since it may come from a second address, a colleague or a mail server.
pub fn repliers(book: Ledger, arrived: [Mail]) -> List<Text> {
  var recipient_of = Map<Str, Str>(), mail_before_first_note = Map<Str, [Text]>()
  for handoff in book.handoffs {
    if not handoff.outcome.may_have_gone() { continue }
    recipient_of[handoff.intent.message_id] = handoff.intent.person
    _ = mail_before_first_note.get_or_insert(handoff.intent.person, handoff.intent.earlier_mail)
  }

  var people = List<Text>()
  for message in arrived {
    is_our_own = message.message_id is some(id) and recipient_of.has(id)
    if is_our_own { continue }

    for id in message.references {
      if recipient_of.get(id) is some(person) { people.push(person) }
    }

    for author in message.authors {
      earlier = mail_before_first_note.get(author) else continue
      if not earlier.has(message.fingerprint) { people.push(author) }
    }
  }

  people
}
