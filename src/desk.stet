// A campaign with its ledger, open for one command. Every change to the ledger is saved here.
import io
import smtp
import time { Date }
import ./address
import ./campaign { Campaign }
import ./compose
import ./config { Config }
import ./contacts
import ./ledger { Ledger }
import ./mail { Mail }
import ./mailbox { Mailbox }
import ./mistake { Mistake }
import ./replies
import ./schedule
import ./sender
import ./sent_mail
import ./store

const opt_outs_file: Path = "opt-outs.txt"

pub type Desk {
  pub readonly work: Campaign,
  pub readonly book: Ledger,
  turn: store.Turn,
  inbox: Mailbox = Mailbox(),
  sent_folder: Mailbox = Mailbox(),
  mail_from: Map<Text, Set<Text>> = Map(),  // the fingerprints of each person's mail
}
  claim every method { identical(@work, old @work) }
  // The ledger is never swapped for one that has less in it.
  claim every method { ledger.has_all_of(@book, old @book) }
  claim every method except [set_return] { ledger.has_returns_of(@book, old @book) }

// Waits for the campaign's lock, and brings the ledger up to date.
pub fn open() -> Desk {
  // Whatever a crash left in flight is now settled by evidence, or else is a question for her.
  claim if succeeds {
    every handoff in result.book.handoffs { handoff.outcome is not :in_flight }
  }

  claim before store.Turn.load(_) { store.take_turn returned _ }

  // The message may have left at any time until we had the lock.
  claim before Ledger.finish(_, ending, now) {
    ending is :uncertain and store.take_turn returned _ and after store.take_turn() returned _ {
      any Clock.now() returned time { time == now }
    }
  }

  claim if succeeds {
    last campaign.load returned loaded and identical(result.work, loaded)
  }

  claim if succeeds {
    last store.Turn.load returned loaded
      and ledger.has_all_of(result.book, loaded)
      and ledger.has_returns_of(result.book, loaded)
  }

  work = campaign.load()
  turn = store.take_turn()
  var book = turn.load()

  // We have the lock, so the run that left this in flight is dead, and so is its command.
  if book.handoffs.any(handoff => handoff.outcome is :in_flight) {
    book.finish(:uncertain, Clock.now())
    turn.save(book)
  }

  var desk = Desk { work, book, turn }
  desk.catch_up()
  desk
}

// Takes in what has happened in the sent folder, the inbox and the opt-outs since the last look.
pub fn Desk.catch_up(edit self) {
  claim never uses Ledger.finish
  claim is_idle(@book) or not is_idle(old @book)
  claim if succeeds { has_opt_outs(@book) and has_replies(@book, @work.config) }

  @note_evidence()
  @note_opt_outs()
  @note_replies()
}

spec fn is_idle(book: Ledger) -> Bool {
  every handoff in book.handoffs { handoff.outcome is not :in_flight }
}

// A file there that isn't mail, as a crash may leave, is simply no evidence.
fn Desk.note_evidence(edit self) {
  claim is_idle(@book) or not is_idle(old @book)
  claim Mailbox.read_new.calls.size <= 1
  claim if succeeds { is_saved(old @book, @book) }
  claim before Mailbox.read_new(_, places) { places == [(old @work).config.sent] }

  // The ledger is given the id of every copy there, and no other.
  claim if succeeds { Ledger.confirm called }
  claim before Ledger.confirm(book, ids) {
    last Mailbox.read_new returned news and every id: Text {
      ids.has(id) == any sent in news.mail {
        sent.message_id == id
          and not sent_mail.is_from_its_recipient(book.handoffs, sent, (old @work).config.user())
      }
    }
  }

  claim before Ledger.adopt(_, intent, time) {
    (last Mailbox.read_new returned news and sent_mail.has_id(news.mail, intent.message_id))
      and last Clock.now returned now
      and ledger.is_now_or_latest(old @book, now, time)
  }

  copies = @sent_folder.read_new([@work.config.sent]).mail
  has_confirmed = @book.confirm(sent_mail.ids_of_copies(@book, copies, @work.config.user()))
  forgotten = sent_mail.forgotten_intents(@book, copies, @work)
  found_at = @book.now_or_latest(Clock.now())
  for intent in forgotten { @book.adopt(intent, found_at) }
  if has_confirmed or not forgotten.is_empty() { @turn.save(@book) }
}

fn Desk.note_opt_outs(edit self) {
  claim is_idle(@book) or not is_idle(old @book)
  claim if succeeds { has_opt_outs(@book) }

  @stop_all(contacts.parse_opt_outs(io.read_text(opt_outs_file)), :opted_out)
}

// The opt-outs have been read, and everyone in them is stopped.
spec fn has_opt_outs(book: Ledger) -> Bool {
  (last io.read_text(path, _) returned text
    and path == opt_outs_file
    and last contacts.parse_opt_outs(parsed) returned people
    and parsed == text
    and every person in people { book.stops.has(person) })
}

// Takes in the new mail under `replies`. It records what that means, and also who wrote it.
fn Desk.note_replies(edit self) {
  claim is_idle(@book) or not is_idle(old @book)

  // Mail is only news once, so another look could use up a reply.
  claim Mailbox.read_new.calls.size <= 1
  claim if succeeds { has_replies(@book, @work.config) }

  // What's settled is just what the automatic mail shows to have gone out.
  claim if succeeds { Ledger.confirm called }
  claim before Ledger.confirm(book, ids) {
    last Mailbox.read_new returned news and every id: Text {
      ids.has(id) == any message in news.mail {
        replies.shows_sent(book.handoffs, message, id, (old @work).config.user())
      }
    }
  }

  news = @inbox.read_new(@work.config.replies)
  found = replies.sort_out(@book, news.mail, @work.config.user())
  @stop_all(found.repliers, :replied)
  @stop_all(found.bounced, :bounced)
  @count_notes(found.away_notes)

  // This comes last, so that no crash can free a person whom the same mail holds back.
  spec unsettled = @book.handoffs
  @confirm(found.sent_ids)
  proof replies.settling_changes_nothing(
    @book.campaign,
    unsettled,
    @book.handoffs,
    @work.config.user(),
  )

  @remember_authors(news.mail)
  if news.not_mail.first() is some(name) {
    fail Mistake { message: "{name} can't be read as mail, and might be a reply" }
  }
}

// A first note or a first copy saves the person's mail so far, so that it's never taken for a
// reply. That has to be gathered as it's read, since mail is only news once.
fn Desk.remember_authors(edit self, arrived: [Mail]) {
  for message in arrived {
    for author in message.authors {
      @mail_from.get_or_insert(author, Set()).add(message.fingerprint)
    }
  }
}

// All her places have been read, and they had nothing but mail. Everyone who replied or bounced is
// stopped, and every away note has been counted.
spec fn has_replies(book: Ledger, settings: Config) -> Bool {
  last Mailbox.read_new(_, looked_in) returned news
    and looked_in == settings.replies
    and news.not_mail.is_empty()
    and every message in news.mail {
      every person: Text {
        if replies.is_reply(book.campaign, book.handoffs, message, person, settings.user())
            or replies.is_bounce(book.handoffs, message, person) {
          book.stops.has(person)
        }
      }
    }
    and every message in news.mail {
      every note: ledger.AwayNote {
        if replies.is_note(book.handoffs, message, note, settings.user()) {
          book.away_notes.has(note)
        }
      }
    }
}

fn Desk.confirm(edit self, sent_ids: Set<Text>) {
  claim if succeeds { is_saved(old @book, @book) }

  if @book.confirm(sent_ids) { @turn.save(@book) }
}

fn Desk.count_notes(edit self, notes: [ledger.AwayNote]) {
  claim every note in notes { @book.away_notes.has(note) }
  claim @book.handoffs == (old @book).handoffs and identical(@book.stops, (old @book).stops)
  claim if succeeds { is_saved(old @book, @book) }

  // It's for her number of days, and a clock that's behind mustn't shorten that.
  claim before Ledger.count_note(_, _, time, length) {
    config.is_days(length, (old @work).config.away_days)
      and last Clock.now returned now
      and ledger.is_now_or_latest(old @book, now, time)
  }

  seen_at = @book.now_or_latest(Clock.now())
  var has_changed = false
  for note in notes {
    if @book.count_note(note, seen_at, @work.config.time_away()) { has_changed = true }
  }

  if has_changed { @turn.save(@book) }
}

// Saves at once, so that a stop lasts even if this command fails, or its line or its file is
// deleted.
fn Desk.stop_all(edit self, people: [Text], reason: ledger.Stop) {
  claim every person: Text {
    @book.stops.has(person) == ((old @book).stops.has(person) or people.has(person))
  }

  claim @book.handoffs == (old @book).handoffs
  claim if succeeds { is_saved(old @book, @book) }

  var has_changed = false
  for person in people {
    if @book.stop(person, reason) { has_changed = true }
  }

  if has_changed { @turn.save(@book) }
}

// Either the ledger hasn't changed, or it's on disk as it is now.
spec fn is_saved(was: Ledger, now: Ledger) -> Bool {
  (store.Turn.save never called and identical(now, was))
    or (last store.Turn.save(_, saved) returned _ and identical(saved, now))
}

pub fn Desk.answer(edit self, index: Size, answer: ledger.Answer) {
  claim Ledger.answer.calls.size <= 1
  claim before Ledger.answer(_, given_index, given) { given_index == index and given == answer }
  claim if succeeds { Ledger.answer returned true and is_saved(old @book, @book) }

  if index >= @book.handoffs.size { fail Mistake { message: "there's no message {index + 1}" } }
  if not @book.answer(index, answer) {
    reason = @book.handoffs[index].outcome.description
    fail Mistake { message: "message {index + 1} isn't in question, since {reason}" }
  }

  @turn.save(@book)
}

// Makes a person away until a local day begins.
pub fn Desk.set_return(edit self, person: Str, date: Date) {
  claim if succeeds { is_saved(old @book, @book) }
  claim @book.returns.get(person) == @work.time_zone.start_of_day(date)

  @book.set_return(person, @work.time_zone.start_of_day(date))
  @turn.save(@book)
}

pub type Attempt = refused(ledger.Refusal) | made(sender.Result, cc: smtp.Address?)

// Hands one message over, if the ledger allows it.
pub fn Desk.send(edit self, pick: schedule.Pick) -> Attempt {
  claim sender.hand_over.calls.size <= 1

  // The ledger has allowed this very message, and its intent is on disk.
  claim before sender.hand_over(_, _, draft, input) {
    (last Ledger.begin(_, allowed, _) returned _ and allowed == draft.intent)
      and (last store.Turn.save(_, saved) returned _ and is_intended(saved, draft.intent))
      and (last store.Turn.stage(_, text) returned path and text == draft.text and path == input)
  }

  // The mail is addressed to the person whom the ledger judged.
  claim before sender.hand_over(_, _, draft, _) {
    (last compose.draft(_, _, _, _, _) returned composed and composed == draft)
      and address.person(draft.recipient) == draft.intent.person
  }

  // The copy is judged by the same ledger as the message, at the same time.
  claim before Ledger.begin(book, _, terms) {
    last compose.draft(work, judged, picked, _, drafted_at) returned _
      and identical(work, old @work)
      and identical(judged, book)
      and picked == pick
      and drafted_at == terms.now
  }

  // The harms: a copy to someone else's colleague, or to someone who should get nothing.
  claim before sender.hand_over(_, _, draft, _) {
    row = (old @work).contacts[pick.contact]
    draft.recipient == row.address.as_str()
      and if draft.cc is some(copied) {
        row.cells.get("cc") == copied.as_str()
          and last Ledger.begin(book, _, terms) returned _
          and ledger.may_be_copied(book, address.person(copied.as_str()), terms.now)
      }
  }

  // It's judged by her settings for its own step, at the time on the clock.
  claim before Ledger.begin(_, intent, terms) {
    campaign.are_her_terms(old @work, intent.step, terms) and last Clock.now returned terms.now
  }

  // It's judged by the ledger as `catch_up` has just left it, with every opt-out and reply in it.
  claim before Ledger.begin(book, _, _) {
    last Desk.catch_up(caught_up) returned _ and identical(book, caught_up.book)
  }

  // The next wait begins once the command has ended, however long that took.
  claim before Ledger.finish(_, ending, now) {
    (last sender.hand_over(_, _, _, _) returned seen and ending == seen.ending)
      and after sender.hand_over(_, _, _, _) returned _ {
        any Clock.now() returned time { time == now }
      }
  }

  claim if succeeds and result is :made(_, _) {
    last store.Turn.save(_, saved) returned _ and identical(saved, @book)
  }

  // A reply may have come while the last message was being sent.
  @catch_up()
  now = Clock.now()
  draft = compose.draft(@work, @book, pick, @mail_from, now)
  @book.begin(draft.intent, @work.terms(pick.next.step, now)) catch reason {
    return :refused(reason)
  }

  staged = @turn.stage(draft.text)
  @turn.save(@book)
  result = sender.hand_over(@turn, @work.config, draft, staged)
  @book.finish(result.ending, Clock.now())
  @turn.save(@book)
  :made(result, draft.cc)
}

spec fn is_intended(book: Ledger, intent: ledger.Intent) -> Bool {
  book.handoffs.last() is some(latest) and latest.intent == intent and latest.outcome is :in_flight
}
