import system { FakeDisk }

with Fs, Disk, FileInfo, FileControl = FakeDisk.new()

test "any ledger is read back as it was saved" (book: Ledger) {
  create()
  turn = take_turn()
  turn.save(book)
  expect turn.load() == book
}
