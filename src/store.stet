// Keeps the ledger in state/. Each save replaces the whole file, so a crash leaves the old ledger
// or the new one, and there's never a torn record to guess about.
import codec
import io
import json { Json }
import system
import tasks
import ./ledger { Ledger }
import ./mistake { Mistake }

const ledger_file: Path = "state/ledger.json"

// Her sent folder may hold state/, or a backup of it. A hidden file is never read as mail, so a
// staged message can't pass for a copy. Older versions staged each one in plain sight.
const staged_prefix = ".outgoing-"
const old_staged_message: Path = "state/outgoing.eml"

// Long enough for a killed run's sending command to be cleared away.
const lock_wait = 15s

// Holding this keeps every other run out of the campaign. The lock on its folder lasts whatever is
// done to state/. The one in state/ also works between machines, and between folders that share it.
pub type Turn { pub readonly lock: io.File, pub readonly folder: io.File }

pub fn take_turn() -> Turn {
  claim if succeeds {
    any wait_for_turn() returned turn {
      turn.lock.handle == result.lock.handle and turn.folder.handle == result.folder.handle
    }
  }

  if not io.exists(ledger_file) {
    fail Mistake {
      message: "state/ledger.json is missing. Restore it, or for a new campaign run: followup init",
    }
  }

  turn = wait_for_turn()
  turn.empty_old_staged_message()
  turn
}

fn wait_for_turn() -> Turn {
  claim if succeeds {
    last io.File.lock(file, _, is_shared) returned _
      and file.handle == result.lock.handle
      and not is_shared
  }

  claim if succeeds {
    any lock_folder(_) returned locked { locked.handle == result.folder.handle }
  }

  deadline = Clock.monotonic() + lock_wait
  lock = io.open_to_write("state/lock")
  lock.lock(lock_wait) catch io.Error { reason: :busy, .. } { fail busy() }
  Turn { lock, folder: lock_folder(deadline) }
}

// Every command does this before it reads the sent folder. The file is emptied and not removed,
// since her settings or a link may name it.
fn Turn.empty_old_staged_message(self) {
  if (io.stat(old_staged_message)?.size else 0) > 0 { io.save(old_staged_message, "") }
}

fn busy() -> Mistake {
  Mistake { message: "another followup is at work on this campaign" }
}

// An exclusive lock would need the right to edit the whole folder, and then none of its files could
// be a link. So each command takes a shared one, and keeps it only if it then finds no other.
fn lock_folder(deadline: MonotonicTime) -> io.File {
  claim if succeeds {
    last Disk.lock(locked, 0, 1, :shared) returned :done
      and locked == result.handle
      and after Disk.lock(_, _, _, _) returned _ {
        Disk.is_locked(result.handle, 0, 1) returned :unlocked
      }
  }

  loop {
    folder = io.open(".")
    if Disk.lock(folder.handle, 0, 1, :shared) is :failed(reason) { fail folder.error(reason) }
    match Disk.is_locked(folder.handle, 0, 1) {
      :unlocked => return folder
      :locked => folder.close()
      :failed(reason) => fail folder.error(reason)
    }

    if Clock.monotonic() >= deadline or tasks.sleep(50ms) is not :woke { fail busy() }
  }
}

// Nothing else makes a ledger, since taking a lost one for an empty one would resend everything.
// `choose_campaign` runs under the lock, and only if there's no ledger.
pub fn create<E>(choose_campaign: fn() -> Text fails E) {
  claim before Turn.save(_, _) {
    wait_for_turn returned _
      and after wait_for_turn() returned _ { io.exists(ledger_file) returned false }
  }

  io.make_private_folders("state")
  turn = wait_for_turn()
  turn.empty_old_staged_message()
  if io.exists(ledger_file) {
    fail Mistake { message: "this campaign has been started already" }
  }

  turn.save(Ledger(choose_campaign()))
}

// Every save writes these keys. A Ledger would read one that's missing as empty, and a saved type's
// defaults can't be removed. An older ledger has neither of the last two.
data RequiredKeys {
  handoffs: json.RawJson,
  stops: json.RawJson,
  returns: json.RawJson?,
  away_notes: json.RawJson?,
} where (returns is none) == (away_notes is none), "needs both returns and away_notes, or neither"

RequiredKeys is Json

pub fn Turn.load(self) -> Ledger {
  claim if succeeds {
    last io.read(path, _) returned saved
      and path == ledger_file
      and last json.decode_saved<Ledger>(source) returned book
      and source == saved
      and identical(result, book)
  }

  saved = io.read(ledger_file)
  {
    _ = json.decode<RequiredKeys>(saved)
    json.decode_saved<Ledger>(saved)
  } catch e {
    fail Mistake { message: "state/ledger.json is damaged: {e}" }
  }
}

// When this returns, the ledger will survive a power cut.
pub fn Turn.save(self, book: Ledger) {
  claim if succeeds {
    any io.save(path, contents, is_durable) returned _ {
      is_durable and path == ledger_file and contents == json.pretty(json.encode(book)).bytes
    }
  }

  // If state/ is swapped meanwhile, the save may end up in the folder that was moved away.
  folder = io.open("state")
  io.save(ledger_file, json.pretty(json.encode(book)))
  if io.stat("state")?.is_same_file(folder.stat()) != true { fail folder.error(:changed) }
}

// Returns a file with the message, for the sending command to read. Each has a name of its own,
// which can't lead to an earlier message if state/ is replaced. A crash has no use for it
// afterward.
pub fn Turn.stage(self, message: Str) -> Path {
  claim if succeeds {
    last io.save(path, contents, _) returned _ and path == result and contents == message.bytes
  }

  for name in io.list_names("state") {
    if name.starts_with(staged_prefix) { io.remove("state/{name}", durable: false) }
  }

  name = staged_prefix + codec.hex(Random.bytes(12))
  staged: Path = "state/{name}"
  io.save(staged, message, durable: false)
  staged
}
