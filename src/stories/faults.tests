// A sending command that fails, kills, power cuts and disk faults, and commands that overlap.
import exec
import io
import sim
import tasks
import server/scenarios { day, move_clock, power_loss, remove_file, run_command, write_file }
import ../main { with_campaign }
import ./helpers/commands { expect_refusal, many_operations, status_of }
import ./helpers/ledgers { copy_of_state }
import ./helpers/post {
  Conduct, FakePost, Post, delivered, kill_during_send, play_out, start_slow_run,
}

with Post = FakePost {}

test "a command that fails or hangs ends the run, and its message is held" with scenarios {
  conduct: Conduct = each(:fails_before, :hangs_before)
  with_campaign(() => {
    Post.next_conduct = conduct
    failed = run_command("run")
    expect failed.exit_code == 1 and failed.stderr.contains("may have sent hello to ann@a.example")
    expect delivered() == ""

    _ = run_command("run")
    expect delivered() == "bob:hello"
    expect run_command("status").stdout.starts_with("ann@a.example: held")
  })
}

test "a message whose command fails after delivery isn't sent again" with scenarios {
  with_campaign(() => {
    Post.next_conduct = :fails_after
    expect run_command("run").exit_code == 1 and play_out("ann") == "hello"
  })
}

test "a message that was in flight at a kill is held, and counts" with scenarios {
  with_campaign(() => {
    kill_during_send(:hangs_after)
    _ = run_command("run")
    expect delivered() == "ann:hello bob:hello"

    move_clock(30 * day)
    _ = run_command("run")
    expect delivered() == "ann:hello bob:hello bob:nudge cat:hello"
  })
}

test "a command that can't be started costs nothing" with scenarios {
  with_campaign(() => {
    Exec.only_scripts = true
    failed = run_command("run")
    expect failed.exit_code == 1 and failed.stderr.contains("didn't send hello to ann@a.example")
    expect failed.stdout == "Used today: 0 of 2.\n"

    Exec.only_scripts = false
    _ = run_command("run")
    expect delivered() == "ann:hello bob:hello"
  })
}

// Nobody has a message twice, and what anyone lacks is something that she's being asked about.
fn expect_each_once_or_asked() {
  for name in ["ann", "bob", "cat"] {
    subjects = play_out(name)
    expect "hello nudge last".starts_with(subjects)
    expect subjects == "hello nudge last" or run_command("run").stdout.contains(" {name}@")
  }
}

test "whatever fails during a run, nothing is sent twice or dropped silently" with scenarios {
  set_time_limit(120s)
  with_campaign(() => {
    _ = simulate(() => run_command("run"))
    _ = run_command("run")
    expect Post.delivered.size <= 2

    power_loss()
    expect_each_once_or_asked()
  })
}

test "whatever fails during an approved resend, there's one at most" with scenarios {
  set_time_limit(120s)
  with_campaign(() => {
    kill_during_send(:hangs_after)
    simulate(() => {
      _ = run_command("resolve 1 resend")
      _ = run_command("run")
    })

    _ = run_command("resolve 1 resend")
    expect play_out("ann") is "hello" | "hello hello" | "hello hello nudge last"
  })
}

test "three runs at once send what one would" with scenarios {
  set_time_limit(120s)
  with_campaign(() => {
    _ = simulate(only: [], () => tasks.map_index(3, _ => run_command("run")))
    expect delivered() == "ann:hello bob:hello"
  })
}

// Puts these files in place of state/, as a restore does.
fn swap_state(files: [(Text, Text)]) {
  io.rename("state", "old") catch e { panic("{e}") }
  for (name, text) in files { write_file("state/{name}", text) }
}

test "a slow run keeps others out even if its lock or its state is replaced" with scenarios {
  is_swapped = each(false, true)
  second = each("run", "away bob@b.example 2999-03-01")
  with_campaign(() => {
    process = start_slow_run()
    if is_swapped { swap_state(copy_of_state()) } else { remove_file("state/lock") }

    expect_refusal(second, "another followup is at work")
    expect process.wait_for_exit(5m) == 0 and delivered() == "ann:hello bob:hello"
  })
}

test "whenever its lock or its state is replaced, a run and another command don't both act"
    with scenarios {
  set_time_limit(240s)
  is_swapped = each(false, true)
  second = each("run", "away bob@b.example 2999-03-01")
  operation = each(1..=many_operations)
  with_campaign(() => {
    (_, meanwhile) = sim.pause_at_file_operation(
      operation,
      1m,
      () => run_command("run"),
      _ => {
        if is_swapped { swap_state(copy_of_state()) } else { remove_file("state/lock") }
        (run_command(second).exit_code, delivered())
      },
    )

    if operation == many_operations { expect meanwhile is none }  // So none was left out.
    people = Post.delivered.map(mail => mail.to)
    expect people.size <= 2 and Set.of(people).size == people.size
    (exit_code, sent_by_then) = meanwhile else return
    expect exit_code is 0 | 1
    if second != "run" and exit_code == 0 {
      expect status_of("bob").ends_with("2999-03-01 00:00")
      expect delivered().contains("bob") == sent_by_then.contains("bob")
    }
  })
}

test "whenever its state is swapped for a backup, a run sends only its own message" with scenarios {
  set_time_limit(120s)
  operation = each(1..=many_operations)
  with_campaign(() => {
    _ = run_command("run")
    backup = copy_of_state()
    move_clock(day)
    (run, swapped) =
      sim.pause_at_file_operation(operation, 1m, () => run_command("run"), _ => swap_state(backup))

    if operation == many_operations { expect swapped is none }
    expect delivered() == "ann:hello bob:hello cat:hello"
      or (delivered() == "ann:hello bob:hello" and run.exit_code == 1)
  })
}

test "whenever its state is swapped for an identical copy, an away that succeeds holds"
    with scenarios {
  set_time_limit(120s)
  operation = each(1..=many_operations)
  with_campaign(() => {
    (away, swapped) = sim.pause_at_file_operation(
      operation,
      1m,
      () => run_command("away bob@b.example 2999-03-01"),
      _ => swap_state(copy_of_state()),
    )

    if operation == many_operations { expect swapped is none }
    expect away.exit_code == 1 or status_of("bob").ends_with("2999-03-01 00:00")
  })
}
