const start = Moment.from_seconds(1_800_014_400)

const steps: List<Step> = [
  Step { template: "hello", wait: 0s },
  Step { template: "nudge", wait: 72h },
  Step { template: "last", wait: 120h },
]

fn intent(person: Str, step: StepNumber, sequence: [Step] = steps) -> ledger.Intent {
  template = sequence[step - 1].template
  ledger.Intent { message_id: "{person}.{step}@x", person, step, template, subject: "Hi" }
}

fn terms(now: Moment, step: StepNumber, sequence: [Step] = steps) -> ledger.Terms {
  ledger.Terms { now, day_start: now, daily_limit: 1000, wait: sequence[step - 1].wait }
}

fn Ledger.send(edit self, person: Str, step: StepNumber, day: Int) {
  @begin(intent(person, step), terms(start + 24h * day, step))
  @finish(:accepted, start + 24h * day)
}

fn next_step(book: Ledger, templates: [Text]) -> StepNumber? {
  sequence = templates.map(template => Step { template, wait: 24h })
  if standings(book, ["ann"], sequence)[0] is :next(next) { next.step } else { none }
}

test "after long downtime one step is due, and the next waits from then" {
  var book = Ledger("c")
  book.send("ann", 1, 0)
  expect due_now(standings(book, ["ann"], steps), start + 24h * 90).map(pick => pick.next.step)
    == [2]

  book.send("ann", 2, 90)
  expect standings(book, ["ann"], steps)
    == [:next(Next { step: 3, wait_end: start + 24h * 95, is_resend: false })]

  book.send("ann", 3, 95)
  expect standings(book, ["ann"], steps) == [:finished]
}

test "follow-ups come before first notes, and the longest overdue leads" {
  var book = Ledger("c")
  book.send("cat", 1, 0)
  book.send("bob", 1, 1)
  book.send("eve", 1, 8)
  everyone = standings(book, ["zed", "ann", "bob", "cat", "eve"], steps)
  expect due_now(everyone, start + 24h * 9).map(pick => pick.contact) == [3, 2, 0, 1]
}

test "an approved resend comes before a follow-up that's overdue" {
  var book = Ledger("c")
  book.send("ann", 1, 0)
  book.begin(intent("bob", 1), terms(start, 1))
  book.finish(:uncertain, start)
  expect book.answer(1, :resend)
  everyone = standings(book, ["zed", "ann", "bob"], steps)
  expect due_now(everyone, start + 24h * 9).map(pick => pick.contact) == [2, 1, 0]
}

test "after time away a follow-up is overdue from the return, and a first note keeps its place" {
  var book = Ledger("c")
  book.send("cat", 1, 0)
  book.send("bob", 1, 1)
  book.send("eve", 1, 2)
  for (person, day) in [("cat", 6), ("eve", 1), ("ann", 2), ("zed", 3), ("ivy", 10)] {
    book.set_return(person, start + 24h * day)
  }

  everyone = standings(book, ["zed", "joe", "ann", "bob", "cat", "eve", "ivy"], steps)
  expect due_now(everyone, start + 24h * 9).map(pick => pick.contact) == [3, 5, 4, 0, 1, 2]
}

test "editing the sequence repeats nothing" {
  var book = Ledger("c")
  book.send("ann", 1, 0)
  expect next_step(book, ["renamed", "nudge"]) == 2
  expect next_step(book, ["new", "hello", "nudge"]) == 3
  expect next_step(book, ["hello"]) is none
}

type Name = ann | bob

type Event =
  | wait(u8)
  | try_next(Name, ledger.Ending)
  | stop(Name)
  | set_return(Name, hours: i8)
  | approve_resends
  | reverse_steps
  | rotate_steps

test "the schedule proposes the first step that the ledger allows" (events: List<Event>) {
  var book = Ledger("c"), now = start, sequence = copy steps
  for event in events {
    match event {
      :wait(hours) => now += 1h * hours
      :stop(name) => _ = book.stop(name.name, :replied)
      :set_return(name, hours) => book.set_return(name.name, now + 1h * hours)
      :approve_resends => for index in book.unsettled() { expect book.answer(index, :resend) }
      :reverse_steps => sequence.reverse()
      :rotate_steps => sequence = [sequence[1], sequence[2], sequence[0]]
      :try_next(name, ending) => {
        // A step that's too soon isn't passed over for a later one.
        var expected: StepNumber? = none
        for step in 1..=3 {
          refusal = book.refusal(intent(name.name, step, sequence), terms(now, step, sequence))
          if refusal is none { expected = step }
          if refusal is not some(:repeat) { break }
        }

        picks = due_now(standings(book, [name.name], sequence), now)
        expect picks.first()?.next.step == expected
        step = expected else continue
        book.begin(intent(name.name, step, sequence), terms(now, step, sequence))
        book.finish(ending, now)
      }
    }
  }
}
