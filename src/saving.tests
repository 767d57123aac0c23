import system { FakeDisk }
import ./parts { Range, open_root, sample, saved, seal }

with Fs, Disk, FileInfo, FileControl = FakeDisk.new()

test "what's written around a sync in the background reads back" {
  set_time_limit(120s)
  var worked = false, first = Part {}
  _ = save("file", (edit out) => {
    first = seal(List.filled(worth_syncing, u8(7))).write(edit out)
    while_syncing(edit out, () => { worked = true })
    expect Disk.sync_yielding.calls.size == 1
    sample(10)
  })

  (file, root) = open_root()
  expect worked and file.read(root, Range { start: 0, end: 10 }) == sample(10)
  expect file.read(first, Range { start: first.size - 1, end: first.size }) == [7]
}

test "if a sync in the background fails, or the work beside it does, the old file is kept" {
  set_time_limit(120s)
  before = saved(sample(10))
  sync_fails = each(true, false)
  expect save("file", (edit out) => {
    out.add(List.filled(worth_syncing, u8(7)))
    if sync_fails { Disk.sync_yielding.answer_next(:failed(:full)) }
    while_syncing(edit out, () => if not sync_fails { fail io.error("input", :full) })
    []
  }) fails io.Error { reason: :full, .. }

  expect io.read("file") == before and io.list_names(".") == ["file"]
}

test "in a folder that can't be read, the file is synced again once it has its name" {
  io.make_folders("drop")
  file_details.chmod("drop", 0o300)
  earlier = Disk.sync_yielding.calls.size
  expect save("drop/file", (edit _) => sample(10)) == :durable
  expect Disk.sync_yielding.calls[earlier..].count(call => call.result is :done) == 2
}

test "a rename that reports an error fails the save, unless the new contents are there" {
  _ = saved(sample(10))
  Disk.publish.answer_next(:failed(:other))
  expect save("file", (edit _) => sample(11)) fails io.Error { reason: :other, .. }
  Disk.publish.answer_next(:failed(:other))
  expect save("file", (edit _) => sample(10)) == :unconfirmed
}

test "a disk that never syncs folders hasn't reported an error" {
  Fs.can_sync_folders = false
  expect save("file", (edit _) => sample(10)) == :durable
}
