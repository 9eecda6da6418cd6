// Decides which campaign `init` starts. The sent folder is what remains once a ledger is lost.
import cli
import ./campaign { Campaign }
import ./mail { Mail }
import ./mailbox { Mailbox }
import ./message_id
import ./mistake { Mistake }

pub data Options {
  recover: Text?,  // take up an earlier campaign whose ledger is lost
  new: Bool,       // start over, even with people whom an earlier campaign wrote to
} where recover is none or not new, "give either --recover or --new, and not both"

pub Options is cli.Cli { recover as "--recover CAMPAIGN" }

// The contacts that each earlier campaign wrote to.
pub data WrittenBefore { people: Map<Text, Set<Text>> }

// Returns the id for the new ledger.
pub fn campaign_id(work: Campaign, options: Options) -> Text {
  // The harm: someone whom the program has written to starts over, and she didn't ask for that.
  claim if succeeds and not options.new and options.recover is none {
    last Mailbox.read_new(_, places) returned news
      and places == [work.config.sent]
      and every sent in news.mail {
        campaign_of(sent) is none
          or every contact in work.contacts { not sent.recipients.has(contact.person) }
      }
  }

  // What's recovered is the campaign that she named, and the sent folder has a message of it.
  claim if succeeds and options.recover is some(named) {
    result == named
      and last Mailbox.read_new(_, places) returned news
      and places == [work.config.sent]
      and any sent in news.mail { campaign_of(sent) == named }
  }

  if options.new { return message_id.new_campaign() }

  var sent_folder = Mailbox()
  copies = sent_folder.read_new([work.config.sent]).mail
  if options.recover is some(id) {
    if copies.any(sent => campaign_of(sent) == id) { return id }
    fail Mistake { message: "the sent folder has no message of campaign {id}" }
  }

  people = written_to(Set.of(work.contacts.map(contact => contact.person)), copies)
  if not people.is_empty() { fail WrittenBefore { people } }
  message_id.new_campaign()
}

fn campaign_of(sent: Mail) -> Str? { message_id.campaign_of(try sent.message_id) }

fn written_to(contacts: Set<Text>, copies: [Mail]) -> Map<Text, Set<Text>> {
  claim result.is_empty() == every sent in copies {
    campaign_of(sent) is none or every person in sent.recipients { not contacts.has(person) }
  }

  var people = Map<Text, Set<Text>>()
  for sent in copies {
    id = campaign_of(sent) else continue
    for person in sent.recipients {
      if contacts.has(person) { people.get_or_insert(id, Set()).add(person) }
    }
  }

  people
}

pub fn WrittenBefore.explanation(self) -> Text {
  var text = "the sent folder has mail from an earlier campaign, so none was started.\n"
  for id, people in @people {
    text.add("  Campaign {id} wrote to {people.size} of your contacts\n")
  }

  text.add("To take a campaign up again:     followup init --recover CAMPAIGN\n")
  text + "To write to those people again:  followup init --new"
}
