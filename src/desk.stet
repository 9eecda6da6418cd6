// A campaign with its ledger, open for one command. Every change to the ledger is saved here.
import ./campaign { Campaign }
import ./compose
import ./ledger { Ledger }
import ./schedule
import ./sender
import ./store

pub type Desk { pub readonly work: Campaign, pub readonly book: Ledger, turn: store.Turn }

// Waits for the campaign's lock, and brings the ledger up to date.
pub fn open() -> Desk {
  work = campaign.load()
  turn = store.take_turn()
  var book = turn.load()

  // We have the lock, so the run that left this in flight is dead, and so is its command.
  if book.handoffs.any(handoff => handoff.outcome is :in_flight) {
    book.finish(:uncertain, Clock.now())
    turn.save(book)
  }

  Desk { work, book, turn }
}

pub type Attempt = refused(ledger.Refusal) | made(sender.Result)

// Hands one message over, if the ledger allows it.
pub fn Desk.send(edit self, pick: schedule.Pick) -> Attempt {
  claim sender.hand_over.calls.size <= 1

  // The ledger has allowed this very message, and its intent is on disk.
  claim before sender.hand_over(_, _, draft) {
    (last Ledger.begin(_, allowed, _) returned _ and allowed == draft.intent)
      and (last store.Turn.save(_, saved) returned _ and is_intended(saved, draft.intent))
      and (last store.Turn.stage(_, staged) returned _ and staged == draft.text)
  }

  draft = compose.draft(@work, @book, pick)
  @book.begin(draft.intent, @work.terms(pick.next.step, Clock.now())) catch reason {
    return :refused(reason)
  }

  @turn.stage(draft.text)
  @turn.save(@book)
  result = sender.hand_over(@turn, @work.config, draft)
  @book.finish(result.ending, Clock.now())
  @turn.save(@book)
  :made(result)
}

spec fn is_intended(book: Ledger, intent: ledger.Intent) -> Bool {
  book.handoffs.last() is some(latest) and latest.intent == intent and latest.outcome is :in_flight
}
