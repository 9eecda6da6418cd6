// Runs the user's sending command. No other module starts a program.
import exec
import ./compose
import ./config { Config }
import ./ledger
import ./store

// `detail` says what went wrong, unless the message was accepted.
pub data Result { ending: ledger.Ending, detail: Text = "" }

// Gives the command the staged message as its standard input, and waits until it and every process
// that it started have ended.
pub fn hand_over(turn: store.Turn, settings: Config, draft: compose.Draft, staged: Path) -> Result {
  claim never uses programs except [Exec.from_file, exec.run]
  claim exec.run.calls.size <= 1
  claim if exec.run returned _ { result.ending is not :not_started }
  claim if result.ending is :not_started {
    every exec.run(_, _, _, _, _, _) failed e { cannot_have_run(e.result.status) }
  }

  claim if result.ending is :accepted {
    any exec.run(_, _, _, _, _, _) returned ran { ran.status is :exited(0) }
  }

  // The command's whole tree holds the campaign's locks, and what it reads is the staged message.
  claim before exec.run(_, options, _, _, _, _) {
    (any Exec.from_file(file, _) returned :ok(shared) {
      file == turn.lock.handle and options.extra_fds.has(shared.id())
    })
      and (any Exec.from_file(file, _) returned :ok(shared) {
        file == turn.folder.handle and options.extra_fds.has(shared.id())
      })
      and options.group is :tree(_)
      and options.input is :file(path, :read)
      and path == staged
  }

  // It's her command, and it's told the draft's own recipient, id and copy.
  claim before exec.run(command, options, _, _, _, _) {
    command == exec.any_program(settings.send[0], settings.send[1..])
      and options.settings is [to, id, cc]
      and (to.name == "FOLLOWUP_TO" and to.value == draft.recipient)
      and (id.name == "FOLLOWUP_MESSAGE_ID" and id.value == draft.intent.message_id)
      and (cc.name == "FOLLOWUP_CC" and cc.value == (draft.cc?.as_str() else ""))
  }

  unshared = Result { ending: :not_started, detail: "the lock can't be shared with it" }
  :ok(lock) = Exec.from_file(turn.lock.handle, 0) else return unshared
  :ok(folder) = Exec.from_file(turn.folder.handle, 0) else return unshared

  options = exec.Start {
    // If we were killed while writing to a pipe, the command could send half a message as if it
    // were whole. A file can't be cut short.
    input: :file(staged, :read),
    output: :discard,
    error: :inherit,
    // If we're killed, so is the whole tree, and it holds the locks until the last process is gone.
    // So the next run can't look for evidence, or resend, while this delivery is still under way.
    group: :tree(settings.send_timeout()),
    extra_fds: [lock.id(), folder.id()],
    settings: [
      exec.any_env("FOLLOWUP_TO", draft.recipient),
      exec.any_env("FOLLOWUP_MESSAGE_ID", draft.intent.message_id),
      exec.any_env("FOLLOWUP_CC", draft.cc?.as_str() else ""),
    ],
  }

  command = exec.any_program(settings.send[0], settings.send[1..])
  ran = exec.run(command, options, timeout: settings.send_timeout()) catch e {
    return Result { ending: ending_of(e.result.status, false), detail: "{e.reason}" }
  }

  Result { ending: ending_of(ran.status, ran.complete), detail: "it ended with code {ran.code()}" }
}

// `is_complete` is false if a process that the command left behind had to be killed.
fn ending_of(status: exec.ExitStatus, is_complete: Bool) -> ledger.Ending {
  // A command that ran is never taken to have sent nothing, since it may fail after delivery.
  claim if status is :exited(_) | :killed(_) | :timed_out | :canceled { result is not :not_started }
  claim (result is :not_started) == cannot_have_run(status)
  claim (result is :accepted) == (status is :exited(0) and is_complete)

  match status {
    :exited(0) if is_complete => :accepted
    :not_runnable | :failed(:missing | :denied) => :not_started
    else => :uncertain
  }
}

// After some other failures to start, such as :busy or :other, the command may have run anyway.
spec fn cannot_have_run(status: exec.ExitStatus) -> Bool {
  status is :not_runnable or status is :failed(:missing) or status is :failed(:denied)
}
