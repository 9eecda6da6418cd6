import system { FakeDisk }

with Fs, Disk, FileInfo, FileControl = FakeDisk.new()

test "any ledger is read back as it was saved" (book: Ledger) {
  create(() => "c")
  turn = take_turn()
  turn.save(book)
  expect turn.load() == book
}

// A person's key in `stops` or `returns` is data. Losing an intent's `earlier_mail` only makes more
// mail count as a reply. An older ledger has no `first_copy`.
test "no ledger opens once it has lost a key" (book: Ledger) {
  set_time_limit(120s)
  create(() => "c")
  turn = take_turn()
  turn.save(book)
  saved = json.decode<json.Tree>(io.read(ledger_file))
  for key in keys_in(saved, "") {
    if key.starts_with("stops/") or key.starts_with("returns/") { continue }
    if key.ends_with("/intent/earlier_mail") or key.ends_with("/intent/first_copy") { continue }

    var damaged = copy saved
    expect damaged.remove_at(key.split('/').list()) is not none
    io.save(ledger_file, damaged.json())
    expect turn.load() fails Mistake { .. }
  }
}

// Returns the path of every key, as in "handoffs/0/began".
fn keys_in(tree: json.Tree, prefix: Str) -> List<Text> {
  var keys = List<Text>()
  if tree is :object(fields) {
    for index, name in fields.names {
      keys.append(["{prefix}{name}"] + keys_in(fields.values[index], "{prefix}{name}/"))
    }
  }

  if tree is :list(items) {
    for index, item in items { keys.append(keys_in(item, "{prefix}{index}/")) }
  }

  keys
}
