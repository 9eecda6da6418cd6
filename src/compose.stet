// Writes the mail for one step to one contact.
import codec
import smtp
import ./address
import ./campaign { Campaign }
import ./ledger { Colleague, Intent, Ledger }
import ./message_id
import ./schedule
import ./template { Template }

pub data Draft { intent: Intent, recipient: Text, cc: smtp.Address?, text: Text }

// `mail_from` has the fingerprints of each person's mail so far.
pub fn draft(
  work: Campaign,
  book: Ledger,
  pick: schedule.Pick,
  mail_from: Map<Text, Set<Text>>,
  now: Moment,
) -> Draft {
  // The ledger will judge the person whom the mail is for, and the template that it's made from.
  claim if succeeds {
    result.intent.person == address.person(result.recipient)
      and result.intent.step == pick.next.step
      and result.intent.earlier_mail == (mail_from.get(result.intent.person)?.keys() else [])
      and last Template.fill(used, _) returned _
      and used.name == result.intent.template
  }

  claim if succeeds {
    last smtp.Mail.write(mail, _, _, written) returned _
      and result.text == written.replace("\r\n", "\n")
      and is_only_for(mail, result.recipient, result.cc)
      and mail.message_id == result.intent.message_id
  }

  // It's for the contact, and copies their own colleague just if the ledger allows that.
  claim if succeeds {
    row = work.contacts[pick.contact]
    is_copied = row.colleague is some(other)
      and ledger.may_be_copied(book, address.person(other.as_str()), now)
    result.recipient == row.address.as_str()
      and if is_copied { result.cc == row.colleague } else { result.cc is none }
  }

  // The intent names the colleague just if it's the first to copy them, with their mail so far.
  claim if succeeds {
    if result.cc is some(copied) and not book.has_copied(address.person(copied.as_str())) {
      result.intent.first_copy is some(colleague)
        and colleague.person == address.person(copied.as_str())
        and colleague.earlier_mail == (mail_from.get(colleague.person) else Set())
    } else {
      result.intent.first_copy is none
    }
  }

  contact = work.contacts[pick.contact]

  // `Contact.cc` tests this too, but by then `off_limits` has gone through the whole ledger.
  cc = if contact.colleague is none { none } else { contact.cc(book.off_limits(now)) }

  template = work.templates[pick.next.step - 1]
  letter = template.fill(contact)
  sender = work.config.sender()
  domain = sender.address.as_str().cut_last('@').1 else panic("an address has a domain")

  unique_id = codec.hex(Random.bytes(12))
  id = message_id.make(book.campaign, pick.next.step, template.name, unique_id, domain)

  mail = smtp.Mail {
    sender,
    to: [smtp.Mailbox { name: "", address: contact.address }],
    cc: if cc is some(colleague) { [smtp.Mailbox { name: "", address: colleague }] } else { [] },
    subject: letter.subject,
    text: letter.body,
    headers: thread_headers(book, contact.person),
    message_id: id,
  }

  var text = ""
  mail.write(now, unique_id, edit text)
  Draft {
    intent: Intent {
      message_id: id,
      person: contact.person,
      step: pick.next.step,
      template: template.name,
      subject: letter.subject,
      earlier_mail: mail_from.get(contact.person)?.keys() else [],
      first_copy: first_copy(book, cc, mail_from),
    },
    recipient: contact.address.as_str(),
    cc,
    text: text.replace("\r\n", "\n"),  // Local mail programs take Unix line endings.
  }
}

fn first_copy(book: Ledger, cc: smtp.Address?, mail_from: Map<Text, Set<Text>>) -> Colleague? {
  person = address.person((try cc).as_str())
  if book.has_copied(person) { return none }
  Colleague { person, earlier_mail: mail_from.get(person) else Set() }
}

spec fn is_only_for(mail: smtp.Mail, recipient: Str, cc: smtp.Address?) -> Bool {
  mail.to is [only]
    and only.address.as_str() == recipient
    and (if cc is some(other) {
      mail.cc is [copied] and copied.address == other
    } else {
      mail.cc.is_empty()
    })
    and mail.bcc.is_empty()
    and every header in mail.headers { header.name is "In-Reply-To" | "References" }
}

// Makes a mail program show a follow-up under the messages before it.
fn thread_headers(book: Ledger, person: Str) -> List<smtp.Header> {
  earlier = book.handoffs
    .filter(past => past.intent.person == person and past.outcome.is_sent())
    .map(past => "<{past.intent.message_id}>")
  latest = earlier.last() else return []
  [
    smtp.Header { name: "In-Reply-To", value: latest },
    smtp.Header { name: "References", value: earlier.join(" ") },
  ]
}
