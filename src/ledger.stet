// The record of every handoff to the sending command, and the rules for adding another. Only
// `Ledger.begin` records an intent, so whatever a schedule proposes has to pass the rules here.
import json { Json }

// What's known about a handoff.
pub table Outcome | description: Str {
  in_flight       | "it's being sent"
  not_started     | "the sending command couldn't be started"
  accepted        | "the sending command succeeded"
  uncertain       | "the sending command failed or was interrupted"
  found           | "the sent folder had a copy, or automatic mail showed that it went out"
  vouched         | "you said to count it as sent"
  resend_approved | "you approved one more try"
}

pub fn Outcome.may_have_gone(self) -> Bool { self is not :not_started }
pub fn Outcome.is_sent(self) -> Bool { self is :accepted | :found | :vouched }
pub fn Outcome.allows_another_try(self) -> Bool { self is :not_started | :resend_approved }

// A position in the sequence. The first note is step 1.
pub type StepNumber = Size where it >= 1

pub data Intent {
  message_id: Text,
  person: Text,  // from `address.person`
  step: StepNumber,
  template: Text,
  subject: Text,
  // The fingerprints of the mail that this person had sent by then, which can't be replies to it.
  // It has to stay a List, since an older ledger may repeat an entry, which a Set refuses to read.
  earlier_mail: List<Text> = [],
  first_copy: Colleague? = none,  // whom it copies, unless an earlier message did
}

// `earlier_mail` means the same as a contact's. No ledger has repeats here, so it can be a Set,
// which stays quick for a colleague who has written thousands of messages.
pub data Colleague { person: Text, earlier_mail: Set<Text> }

// If the message left, it was between `began` and `ended`. They're equal while it's in flight.
pub data Handoff { intent: Intent, began: Moment, ended: Moment, outcome: Outcome }

pub type Stop = replied | opted_out | bounced

// `mark` is from `mail.AutoReply`.
pub data AwayNote { person: Text, mark: Text }

pub type Ledger {
  pub readonly campaign: Text,  // random, and part of each Message-ID
  pub readonly handoffs: List<Handoff> = [],
  pub readonly stops: Map<Text, Stop> = Map(),
  pub readonly returns: Map<Text, Moment> = Map(),  // when each person's time away ends, or ended
  pub readonly away_notes: Set<AwayNote> = Set(),   // those that have been counted
}
  // No handoff is ever forgotten, reworded or moved to an earlier time.
  claim every method {
    @handoffs.size >= (old @handoffs).size
      and every i in 0..(old @handoffs).size { continues((old @handoffs)[i], @handoffs[i]) }
  }
  // A reply, an opt-out or a bounce is never forgotten.
  claim every method {
    every person, _ in old @stops { @stops.has(person) }
  }
  // Nor is an away note, which could then count again.
  claim every method {
    every note in old @away_notes { @away_notes.has(note) }
  }
  // Only the user cuts someone's time away short.
  claim every method except [set_return] { has_returns_of(self, old self) }
  // Once a message may have gone out, only the user's answer frees it for another try.
  claim every method except [answer] {
    every i in 0..(old @handoffs).size { not is_freed((old @handoffs)[i], @handoffs[i]) }
  }

pub Ledger is Json { is_saved = true }

spec fn continues(was: Handoff, now: Handoff) -> Bool {
  now.intent == was.intent
    and now.began == was.began
    and now.ended >= was.ended
    and (now.outcome is not :not_started or was.outcome is :not_started | :in_flight)
}

pub spec fn has_all_of(now: Ledger, was: Ledger) -> Bool {
  now.campaign == was.campaign
    and now.handoffs.size >= was.handoffs.size
    and every i in 0..was.handoffs.size { continues(was.handoffs[i], now.handoffs[i]) }
    and every person, _ in was.stops { now.stops.has(person) }
    and every note in was.away_notes { now.away_notes.has(note) }
}

pub spec fn has_returns_of(now: Ledger, was: Ledger) -> Bool {
  every person, back in was.returns { now.returns.get(person) is some(later) and later >= back }
}

spec fn is_freed(was: Handoff, now: Handoff) -> Bool {
  was.outcome is not :resend_approved and now.outcome is :resend_approved
}

pub fn Ledger.new(campaign: Str) -> Ledger { Ledger { campaign } }

// The facts that a new handoff is judged by. `wait` is its step's minimum spacing.
pub data Terms { now: Moment, day_start: Moment, daily_limit: Int, wait: Duration }

pub type Refusal =
  | clock_behind(until: Moment)
  | stopped
  | in_flight
  | unsettled
  | repeat
  | away
  | too_soon
  | limit_reached

// Returns the latest time of any handoff, if the clock is behind that.
pub fn Ledger.ahead_until(self, now: Moment) -> Moment? {
  claim (result is none) == has_nothing_after(self, now)
  claim if result is some(latest) {
    has_nothing_after(self, latest)
      and any past in @handoffs { past.began == latest or past.ended == latest }
  }

  var latest = now
  for past in @handoffs { latest = max(latest, max(past.began, past.ended)) }
  if latest > now { latest } else { none }
}

// Returns the time to give something that's found at `now`. A clock that's behind mustn't shorten
// the wait or the time away that begins then.
pub fn Ledger.now_or_latest(self, now: Moment) -> Moment {
  claim is_now_or_latest(self, now, result)

  @ahead_until(now) else now
}

// It's `now`, or the ledger's latest time if the clock is behind that.
pub spec fn is_now_or_latest(book: Ledger, now: Moment, time: Moment) -> Bool {
  time >= now
    and has_nothing_after(book, time)
    and (time == now or any past in book.handoffs { past.began == time or past.ended == time })
}

// Counts the messages that may have left since `day_start`. That includes any that are dated in the
// future, so setting the clock back doesn't make room for more.
pub fn Ledger.used_since(self, day_start: Moment) -> Int {
  @handoffs.count(past => past.outcome.may_have_gone() and past.ended >= day_start)
}

// A step is known by both its number and its template, since the user may reorder or rename them.
fn Handoff.rules_out(self, next: Intent) -> Bool {
  @intent.person == next.person
    and not @outcome.allows_another_try()
    and (@intent.step >= next.step or @intent.template == next.template)
}

// A resend needn't wait after the try that it repeats. Any other message does.
pub fn Handoff.is_try_of(self, step: Int, template: Str) -> Bool {
  @intent.step == step and @intent.template == template
}

fn Handoff.is_too_close_to(self, next: Intent, terms: Terms) -> Bool {
  @intent.person == next.person
    and @outcome.may_have_gone()
    and not @is_try_of(next.step, next.template)
    and terms.now < @ended + terms.wait
}

pub fn Ledger.refusal(self, next: Intent, terms: Terms) -> Refusal? {
  if @ahead_until(terms.now) is some(latest) { return :clock_behind(latest) }
  if @stops.has(next.person) { return :stopped }
  if @handoffs.any(past => past.outcome is :in_flight) { return :in_flight }
  if @handoffs.any(past => past.intent.person == next.person and past.outcome is :uncertain) {
    return :unsettled
  }

  if @handoffs.any(past => past.rules_out(next)) { return :repeat }
  if @returns.get(next.person) is some(back) and terms.now < back { return :away }
  if @handoffs.any(past => past.is_too_close_to(next, terms)) { return :too_soon }
  if @used_since(terms.day_start) >= terms.daily_limit { return :limit_reached }
  none
}

// The user's rules in her own terms. It shares no helper with `refusal`, which it checks.
pub spec fn is_allowed(book: Ledger, next: Intent, terms: Terms) -> Bool {
  has_nothing_after(book, terms.now)
    and not book.stops.has(next.person)
    and (book.returns.get(next.person) else terms.now) <= terms.now
    and sent_today(book.handoffs, terms.day_start) < terms.daily_limit
    and every past in book.handoffs {
      past.outcome is not :in_flight
        and (past.intent.person != next.person or may_follow(past, next, terms))
    }
}

pub spec fn has_nothing_after(book: Ledger, time: Moment) -> Bool {
  every past in book.handoffs { past.began <= time and past.ended <= time }
}

spec fn sent_today(handoffs: [Handoff], day_start: Moment) -> Int {
  handoffs.count(past => past.outcome is not :not_started and past.ended >= day_start)
}

spec fn may_follow(past: Handoff, next: Intent, terms: Terms) -> Bool {
  has_waited = terms.now >= past.ended + terms.wait
  match past.outcome {
    :not_started => true
    :in_flight | :uncertain => false
    :resend_approved =>
      (past.intent.step == next.step and past.intent.template == next.template) or has_waited
    :accepted | :found | :vouched =>
      past.intent.step < next.step and past.intent.template != next.template and has_waited
  }
}

// Records the intent to hand a message over, or fails with the rule that forbids it.
pub fn Ledger.begin(edit self, intent: Intent, terms: Terms) {
  claim succeeds == is_allowed(old self, intent, terms)
  claim if fails { identical(self, old self) }
  claim if succeeds {
    @handoffs
      == old @handoffs
        + [Handoff { intent, began: terms.now, ended: terms.now, outcome: :in_flight }]
  }

  // The harms: a day over its limit, a second copy that nobody approved, and a different message
  // too soon after one that they may have got.
  claim if succeeds { sent_today(@handoffs, terms.day_start) <= terms.daily_limit }
  claim if succeeds {
    every past in old @handoffs {
      if past.intent.person == intent.person
          and (past.intent.step == intent.step or past.intent.template == intent.template) {
        past.outcome is :not_started | :resend_approved
      }
    }
  }

  claim if succeeds {
    every past in old @handoffs {
      if past.intent.person == intent.person and past.intent.template != intent.template {
        past.outcome is :not_started or terms.now >= past.ended + terms.wait
      }
    }
  }

  // Nor is a message dated before something that has already happened, which would shorten the
  // wait after it.
  claim if succeeds { has_nothing_after(old self, terms.now) }

  // Nor does it go to someone who's away, or whose address is dead.
  claim if succeeds {
    @stops.get(intent.person) != :bounced
      and every person, back in @returns { person != intent.person or back <= terms.now }
  }

  if @refusal(intent, terms) is some(reason) { fail reason }
  @handoffs.push(Handoff { intent, began: terms.now, ended: terms.now, outcome: :in_flight })
}

// Returns everyone who gets nothing at `now`, not even a copy of someone else's message.
pub fn Ledger.off_limits(self, now: Moment) -> Set<Text> {
  claim every person: Text { result.has(person) == not may_be_copied(self, person, now) }

  var people = Set.of(@stops.keys())
  for person, back in @returns {
    if now < back { people.add(person) }
  }

  for past in @handoffs {
    if past.outcome is :uncertain { people.add(past.intent.person) }
  }

  people
}

pub spec fn may_be_copied(book: Ledger, person: Str, now: Moment) -> Bool {
  not book.stops.has(person)
    and (book.returns.get(person) else now) <= now
    and every past in book.handoffs {
      past.intent.person != person or past.outcome is not :uncertain
    }
}

pub fn Ledger.has_copied(self, person: Str) -> Bool {
  claim result == any past in @handoffs { is_first_copy(past, person) }

  @handoffs.any(past => past.outcome.may_have_gone() and past.intent.first_copy?.person == person)
}

pub spec fn went_to(past: Handoff, person: Str) -> Bool {
  past.outcome is not :not_started and past.intent.person == person
}

pub spec fn is_first_copy(past: Handoff, person: Str) -> Bool {
  past.outcome is not :not_started
    and past.intent.first_copy is some(colleague)
    and colleague.person == person
}

// How a handoff can end, before any evidence or answer.
pub type Ending = Outcome where it is :not_started | :accepted | :uncertain

// Ends the handoff that's in flight, if there is one. Its command must have stopped by `now`.
pub fn Ledger.finish(edit self, ending: Ending, now: Moment) {
  claim @handoffs.size == (old @handoffs).size
  claim every i in 0..@handoffs.size {
    if (old @handoffs)[i].outcome is :in_flight {
      @handoffs[i].outcome == ending and @handoffs[i].ended >= now
    } else {
      @handoffs[i] == (old @handoffs)[i]
    }
  }

  for edit handoff in @handoffs {
    if handoff.outcome is :in_flight {
      handoff.outcome = ending
      handoff.ended = max(handoff.ended, now)  // The clock may have been set back.
    }
  }
}

// Settles each message in doubt that mail shows to have gone out, and returns whether there was
// one. That also withdraws an approval to resend it, if the resend hasn't happened yet.
pub fn Ledger.confirm(edit self, sent_ids: Set<Text>) -> Bool {
  claim result or identical(self, old self)
  claim @handoffs.size == (old @handoffs).size
  claim every i in 0..@handoffs.size {
    was = (old @handoffs)[i]
    if was.outcome is :uncertain | :resend_approved and sent_ids.has(was.intent.message_id) {
      @handoffs[i] == Handoff { ..was, outcome: :found }
    } else {
      @handoffs[i] == was
    }
  }

  var has_found = false
  for edit handoff in @handoffs {
    is_in_doubt = handoff.outcome is :uncertain | :resend_approved
    if is_in_doubt and sent_ids.has(handoff.intent.message_id) {
      handoff.outcome = :found
      has_found = true
    }
  }

  has_found
}

// Records a message that went out by `now`, but that the ledger has no handoff for.
pub fn Ledger.adopt(edit self, intent: Intent, now: Moment) {
  claim @handoffs == old @handoffs + [Handoff { intent, began: now, ended: now, outcome: :found }]

  @handoffs.push(Handoff { intent, began: now, ended: now, outcome: :found })
}

// Returns the indexes of the handoffs that the user has to be asked about.
pub fn Ledger.unsettled(self) -> List<Size> {
  claim every i in 0..@handoffs.size { result.has(i) == (@handoffs[i].outcome is :uncertain) }

  var indexes = List<Size>()
  for index, handoff in @handoffs {
    if handoff.outcome is :uncertain { indexes.push(index) }
  }

  indexes
}

pub type Answer = sent | resend

// Records the user's answer about one handoff, or returns false if it's not in question. She may
// take an approval back by answering `sent`.
pub fn Ledger.answer(edit self, index: Size, answer: Answer) -> Bool {
  require index < @handoffs.size
  claim @handoffs.size == (old @handoffs).size
  claim every i in 0..@handoffs.size {
    was = (old @handoffs)[i]
    if i == index and result {
      @handoffs[i]
        == Handoff { ..was, outcome: if answer is :resend { :resend_approved } else { :vouched } }
    } else {
      @handoffs[i] == was
    }
  }

  claim if (old @handoffs)[index].outcome is :uncertain { result }

  // A message that's known to have gone out can't be approved.
  claim if result and answer is :resend { (old @handoffs)[index].outcome is :uncertain }

  edit handoff = @handoffs[index]
  handoff.outcome = match (handoff.outcome, answer) {
    (:uncertain | :resend_approved, :sent) => :vouched
    (:uncertain, :resend) => :resend_approved
    else => return false
  }

  true
}

// Cancels all of a person's later steps, for good, and returns whether that's news. The first
// reason is the one that's kept, unless it was a bounce.
pub fn Ledger.stop(edit self, person: Str, reason: Stop) -> Bool {
  claim result or identical(self, old self)
  claim @stops.has(person) and @handoffs == old @handoffs
  claim every other: Text {
    other == person or @stops.has(other) == (old @stops).has(other)
  }

  // The harm: a bounce that hides a reply or an opt-out, whichever came first.
  claim if reason is not :bounced { @stops.get(person) != :bounced }
  claim every other, was in old @stops { was is :bounced or @stops.get(other) == was }

  if @stops.get(person) is some(was) and (was is not :bounced or reason is :bounced) {
    return false
  }

  @stops[person] = reason
  true
}

// Replaces a person's time away.
pub fn Ledger.set_return(edit self, person: Str, back: Moment) {
  claim @returns.get(person) == back
  claim every other: Text {
    other == person or @returns.get(other) == (old @returns).get(other)
  }

  claim identical(self, Ledger { ..old self, returns: @returns })

  @returns[person] = back
}

// Makes a note's author away for `length` from `now`, or returns false if it has counted already.
pub fn Ledger.count_note(edit self, note: AwayNote, now: Moment, length: Duration) -> Bool {
  claim result == not (old @away_notes).has(note) and @away_notes.has(note)
  claim result or identical(self, old self)
  claim identical(self, Ledger { ..old self, returns: @returns, away_notes: @away_notes })
  claim every person: Text {
    was = (old @returns).get(person)
    if result and person == note.person and length > 0s {
      @returns.get(person) == max(was else now + length, now + length)
    } else {
      @returns.get(person) == was
    }
  }

  if not @away_notes.add(note) { return false }

  // With no time away there's no return, which would cost them their place in the order.
  if length > 0s {
    edit back = @returns.get_or_insert(note.person, now + length)
    back = max(back, now + length)
  }

  true
}
