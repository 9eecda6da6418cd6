// A model of the whole program, written from the rules in README.md and NOTES.md. It counts in
// whole days, and works nothing out with the program's own code.
import server/scenarios { day, move_clock, run_command, write_file }
import ../ledger
import ../main { with_campaign }
import ./helpers/calendar { date_in }
import ./helpers/letters { away_note, delivery_report }
import ./helpers/post { FakePost, Post, delivered, file_copy, kill_during_send }

with Post = FakePost {}

type Name = ann | bob | cat

type Event =
  | run
  | sleep_and_run(Nights)
  | run_behind(Nights)  // with the clock that long before the last try
  | fail_run(has_gone: Bool)
  | kill_run(has_gone: Bool)
  | reply(Name)
  | reply_to(Name, author: Name)  // it refers to the last message that reached the first
  | opt_out(Name)
  | file_copies
  | answer(Name, ledger.Answer)
  | away_note(Name, refers: Bool)
  | report(Name, has_failed: Bool)
  | set_return(Name, days: Offset)
  | set_cc(Name, colleague: Name)

type Offset = Int where -3 <= it <= 9

type Nights = Int where 1 <= it <= 6

type Events = List<Event> where it.size <= 16

data Person {
  steps_sent: Size = 0,
  is_stopped: Bool = false,
  doubts: List<Int> = [],  // the numbers of the uncertain tries at the current step
  is_approved: Bool = false,
  last_try: (Int, Int)? = none,  // its day and its tick
  last_gone: Int? = none,        // the number of their last try that was delivered
  due: (Int, Int) = (0, 0),
  back: (Int, Int) = (0, 0),
  colleague: Name,           // their own name if their cell is as good as blank
  was_copied: Bool = false,  // on a message that may have gone out
}

data Model {
  people: List<Person> = [
    Person { colleague: :cat },
    Person { colleague: :ann },
    Person { colleague: :cat },
  ],
  today: Int = 0,
  tick: Int = 0,  // stands for the time of day, which only goes forward
  try_days: List<Int> = [],
  gone: List<Int> = [],  // the numbers of the tries that were delivered
  mail: List<Text> = [],
}

fn Person.move_on(edit self) {
  (day_sent, tick) = @last_try else panic("there was a try")
  @steps_sent += 1
  (@doubts, @is_approved, @due) =
    ([], false, (day_sent + if @steps_sent == 1 { 3 } else { 5 }, tick))
}

// Returns who is written to next, if anyone.
fn Model.next(self) -> Int? {
  if @try_days.count(tried => tried == @today) >= 2 { return none }
  ready = [0, 1, 2].filter(i => {
    person = @people[i]
    not person.is_stopped
      and person.steps_sent < 3
      and person.due.0 <= @today
      and person.back.0 <= @today
      and (person.doubts.is_empty() or person.is_approved)
  })

  ready.min_by(i => {
    person = @people[i]
    is_first = person.steps_sent == 0
    since = if is_first or person.due > person.back { person.due } else { person.back }
    (not person.is_approved, is_first, since)
  })
}

// Returns who is copied on a message to this person now, as `delivered` shows it.
fn Model.copied(self, index: Int) -> Text {
  name = @people[index].colleague
  other = @people[Int(name)]
  is_held = not other.doubts.is_empty() and not other.is_approved
  if Int(name) == index or other.is_stopped or other.back.0 > @today or is_held { return "" }
  "&{name.name}"
}

fn Model.write_contacts(self) {
  rows =
    Name.all.map(name => "{address_of(name)},Name,{address_of(@people[Int(name)].colleague)}\n")
  write_file("contacts.csv", "email,name,cc\n{rows.join("")}")
}

fn Model.try_next(edit self, has_gone: Bool, is_certain: Bool) {
  index = @next() else return
  @try_days.push(@today)
  @tick += 1
  number = @try_days.size
  recipients = "{Name.all[index].name}{@copied(index)}"
  if @copied(index) != "" { @people[Int(@people[index].colleague)].was_copied = true }
  edit person = @people[index]
  if has_gone {
    @gone.push(number)
    person.last_gone = number
    @mail.push("{recipients}:{["hello", "nudge", "last"][person.steps_sent]}")
  }

  (person.last_try, person.is_approved) = ((@today, @tick), false)
  if is_certain { person.move_on() } else { person.doubts.push(number) }
}

fn Model.run(edit self) {
  while @next() is not none { @try_next(true, true) }
  _ = run_command("run")
}

fn Model.play(edit self, event: Event) {
  match event {
    :run => @run()
    :sleep_and_run(nights) => {
      @today += nights
      move_clock(nights * day + 1m)
      @run()
    }
    :run_behind(nights) => if @try_days.last() is some(last_day) {
      behind = (@today - last_day + nights) * day
      move_clock(-behind)
      expect run_command("run").exit_code == 1
      move_clock(behind)
    }
    :fail_run(has_gone) => if @next() is not none {
      Post.next_conduct = if has_gone { :fails_after } else { :fails_before }
      expect run_command("run").exit_code == 1
      @try_next(has_gone, false)
    }
    :kill_run(has_gone) => if @next() is not none {
      kill_during_send(if has_gone { :hangs_after } else { :hangs_before })
      @try_next(has_gone, false)
    }
    :reply(name) => {
      @tick += 1
      write_file("inbox/{@tick}", "From: {address_of(name)}\nSubject: {@tick}\n")
      edit person = @people[Int(name)]
      if person.last_try is not none or person.was_copied { person.is_stopped = true }
    }
    :reply_to(name, author) => if @people[Int(name)].last_gone is some(number) {
      @tick += 1
      id = Post.delivered[@gone.find(number) else panic("it has gone")].message_id
      write_file("inbox/{@tick}", "From: {address_of(author)}\nReferences: <{id}>\n")
      for stopped in [name, author] { @people[Int(stopped)].is_stopped = true }
    }
    :opt_out(name) => {
      write_file("opt-outs.txt", address_of(name))
      @people[Int(name)].is_stopped = true
    }
    // Only a step's sole try is filed, to keep the model short.
    :file_copies => for edit person in @people {
      [number] = person.doubts else continue
      file_copy(@gone.find(number) else continue)
      person.move_on()
    }
    :answer(name, answer) => {
      edit person = @people[Int(name)]
      number = person.doubts.last() else return
      _ = run_command("resolve {number} {answer.name}")
      if answer is :sent { person.move_on() } else { person.is_approved = true }
    }
    :away_note(name, refers) => {
      @tick += 1
      id = if refers { @settle_last(name) else "other@f" } else { "other@f" }
      fields = "Message-ID: <{@tick}@away>\nIn-Reply-To: <{id}>\n"
      write_file("inbox/{@tick}", away_note(address_of(name), fields))
      edit person = @people[Int(name)]
      if person.last_try is not none and person.back < (@today + 7, @tick) {
        person.back = (@today + 7, @tick)
      }
    }
    :report(name, has_failed) => if @settle_last(name) is some(id) {
      @tick += 1
      write_file(
        "inbox/{@tick}",
        delivery_report(if has_failed { "failed" } else { "relayed" }, id),
      )
      if has_failed { @people[Int(name)].is_stopped = true }
    }
    :set_return(name, days) => {
      expect run_command("away {address_of(name)} {date_in(days)}").exit_code == 0
      @people[Int(name)].back = (@today + days, 0)
    }
    :set_cc(name, colleague) => {
      @people[Int(name)].colleague = colleague
      @write_contacts()
    }
  }
}

// Returns the id of the last message that reached someone, for automatic mail to be about. As with
// a copy, that's only if their step has had no other uncertain try.
fn Model.settle_last(edit self, name: Name) -> Text? {
  edit person = @people[Int(name)]
  number = try person.last_gone
  if person.doubts.size > 1 { return none }
  if person.doubts == [number] { person.move_on() }
  Post.delivered[try @gone.find(number)].message_id
}

fn address_of(name: Name) -> Text { "{name.name}@{name.name[..1]}.example" }

test "the program sends just what the model does" (events: Events) with scenarios {
  set_time_limit(120s)
  with_campaign(() => {
    var model = Model {}
    model.write_contacts()
    for event in events {
      model.play(event)
      status = run_command("status").stdout
      expect delivered() == model.mail.join(" ")
      expect status.count(": away, and") == model.people.count(person => {
        is_held = not person.doubts.is_empty() and not person.is_approved
        person.back.0 > model.today and person.steps_sent < 3 and not (person.is_stopped or is_held)
      })

      expect status.count("may have gone out, and")
        == model.people.count(person => not person.doubts.is_empty() and not person.is_approved)
    }
  })
}
