const noon = Moment.from_seconds(1_800_014_400)

fn note(person: Str, step: StepNumber) -> Intent {
  Intent { message_id: "{person}.{step}@x", person, step, template: "{step}.txt", subject: "Hi" }
}

// The terms some whole days after `noon`, with two messages a day, three days apart.
fn on_day(day: Int) -> Terms {
  now = noon + 24h * day
  Terms { now, day_start: now - 12h, daily_limit: 2, wait: 72h }
}

fn after_first_note(ending: Ending) -> Ledger {
  var book = Ledger("c")
  book.begin(note("ann", 1), on_day(0))
  book.finish(ending, noon)
  book
}

test "only a message that never started may be tried again" {
  expect after_first_note(:not_started).refusal(note("ann", 1), on_day(0)) is none
  expect after_first_note(:accepted).refusal(note("ann", 1), on_day(400)) == :repeat
  expect after_first_note(:uncertain).refusal(note("ann", 1), on_day(400)) == :unsettled
}

test "an uncertain message holds back its own follow-ups, and nobody else's" {
  book = after_first_note(:uncertain)
  expect book.refusal(note("ann", 2), on_day(400)) == :unsettled
  expect book.refusal(note("bob", 1), on_day(0)) is none
}

test "a step that was renamed or moved is still a repeat" {
  book = after_first_note(:accepted)
  expect book.refusal(Intent { ..note("ann", 1), template: "new.txt" }, on_day(9)) == :repeat
  expect book.refusal(Intent { ..note("ann", 1), step: 2 }, on_day(9)) == :repeat
}

test "nothing begins while a message is in flight" {
  var book = Ledger("c")
  book.begin(note("ann", 1), on_day(0))
  expect book.begin(note("bob", 1), on_day(0)) fails :in_flight
}

test "an uncertain message counts against the limit, even if the clock goes back" {
  var book = after_first_note(:uncertain)
  book.begin(note("bob", 1), on_day(0))
  book.finish(:accepted, noon)
  expect book.refusal(note("cat", 1), on_day(0)) == :limit_reached

  earlier = on_day(each(-1, -9000))
  expect book.used_since(earlier.day_start) == 2
  expect book.refusal(note("cat", 1), earlier) == :clock_behind(noon)
  expect book.refusal(note("cat", 1), on_day(1)) is none
}

test "nothing begins until the clock has reached the ledger, however a handoff ended" {
  book = after_first_note(each(:not_started, :accepted, :uncertain))
  expect book.refusal(note("bob", 1), Terms { ..on_day(0), now: noon - 1us }) == :clock_behind(noon)
  expect book.refusal(note("bob", 1), on_day(0)) is none
}

test "a handoff that crosses midnight counts on both days" {
  var book = Ledger("c")
  book.begin(note("ann", 1), on_day(0))
  book.finish(:accepted, noon + 12h)
  expect book.used_since(noon - 12h) == 1 and book.used_since(noon + 12h) == 1
  expect book.used_since(noon + 36h) == 0
}

test "spacing is measured from the last message, and not from the first" {
  var book = after_first_note(:accepted)
  expect book.refusal(note("ann", 2), Terms { ..on_day(3), now: noon + 72h - 1ms }) == :too_soon
  expect book.refusal(note("ann", 2), on_day(3)) is none

  book.begin(note("ann", 2), on_day(100))
  book.finish(:accepted, on_day(100).now)
  expect book.refusal(note("ann", 3), on_day(102)) == :too_soon
  expect book.refusal(note("ann", 3), on_day(103)) is none
}

test "a stop cancels every later step" {
  var book = after_first_note(:accepted)
  expect book.stop("ann", each(Stop.all))
  expect book.refusal(note("ann", each(2, 3)), on_day(400)) == :stopped
}

test "time away delays a message to the microsecond, and does nothing else" {
  var book = after_first_note(:accepted)
  back = on_day(9).now
  book.set_return("ann", back)
  expect book.refusal(note("ann", 2), Terms { ..on_day(9), now: back - 1us }) == :away
  expect book.refusal(note("ann", 2), on_day(9)) is none
  expect book.refusal(note("bob", 1), on_day(0)) is none

  book.set_return("ann", noon)
  expect book.refusal(note("ann", 2), on_day(2)) == :too_soon
}

test "one approval is good for one more try, which counts and restarts the wait" {
  var book = after_first_note(:uncertain)
  expect book.answer(0, :resend)
  book.begin(note("ann", 1), on_day(0))
  book.finish(:uncertain, noon + 1h)

  expect not book.answer(0, :resend)
  expect book.refusal(note("ann", 1), on_day(9)) == :unsettled
  expect book.refusal(note("bob", 1), Terms { ..on_day(0), now: noon + 1h }) == :limit_reached

  expect book.answer(1, :sent)
  expect book.refusal(note("ann", 1), on_day(9)) == :repeat
  expect book.refusal(note("ann", 2), on_day(3)) == :too_soon
}

test "someone who's stopped, away or held is off limits, and only for as long as that lasts" {
  var book = after_first_note(:uncertain)
  expect book.stop("bob", each(Stop.all))
  book.set_return("cat", noon + 1h)
  expect book.off_limits(noon + 1h - 1us) == Set.of(["ann", "bob", "cat"])
  expect book.off_limits(noon + 1h) == Set.of(["ann", "bob"])

  expect book.answer(0, each(Answer.all))
  expect book.off_limits(noon + 1h) == Set.of(["bob"])
}
