// Works out what each person gets next, and when. This only proposes: the ledger has the last word.
import ./ledger { Handoff, Ledger, StepNumber }

pub data Step { template: Text, wait: Duration }

// `wait_end` is none if there's no earlier message to wait after, as for a first note. `back` is
// when the person's time away ends, or ended.
pub data Next { step: StepNumber, wait_end: Moment?, back: Moment? = none, is_resend: Bool }

pub fn Next.due(self) -> Moment? {
  (some(wait_end), some(back)) = (@wait_end, @back) else return @wait_end else @back
  max(wait_end, back)
}

pub type Standing = stopped(ledger.Stop) | held | finished | next(Next)

// A message to send now. `contact` is an index into the list of people.
pub data Pick { contact: Size, next: Next }

// Returns the standing of each of `people`, in their order.
pub fn standings(book: Ledger, people: [Text], steps: [Step]) -> List<Standing> {
  threads = book.handoffs.group_by(handoff => handoff.intent.person)
  people.map(person => {
    if book.stops.get(person) is some(reason) { return :stopped(reason) }
    back = book.returns.get(person)
    if threads.get(person) is some(thread) {
      standing(thread, back, steps)
    } else {
      standing([], back, steps)
    }
  })
}

fn standing(thread: [Handoff], back: Moment?, steps: [Step]) -> Standing {
  if thread.any(past => past.outcome is :in_flight | :uncertain) { return :held }
  for index, step in steps {
    number = index + 1
    is_behind = thread.any(
      past => past.outcome.is_sent()
        and (past.intent.step >= number or past.intent.template == step.template)
    )
    if is_behind { continue }

    gone = thread.filter(past => past.outcome.may_have_gone())
    others = gone.filter(past => not past.is_try_of(number, step.template))
    return :next(Next {
      step: number,
      wait_end: others.map(past => past.ended + step.wait).max(),
      back,
      is_resend: gone.any(past => past.intent.template == step.template),
    })
  }

  :finished
}

// Returns every message that's due, in the order to send them: approved resends, then follow-ups
// with the longest overdue first, and then first notes in the order of the contacts.
pub fn due_now(standings: [Standing], now: Moment) -> List<Pick> {
  var picks = List<Pick>()
  for contact, standing in standings {
    if standing is :next(next) and (next.due() else now) <= now {
      picks.push(Pick { contact, next })
    }
  }

  picks.sorted_by(pick => {
    is_first = pick.next.wait_end is none
    (not pick.next.is_resend, is_first, if is_first { now } else { pick.next.due() else now })
  })
}
