import system { Disks, FakeDisk }
import unix { FakeWatch }
import ./commands

with Fs, Disk, Disks, FileInfo, FileControl = FakeDisk.new(), Watch = FakeWatch.new()

fn open_inbox() -> Store {
  maildir = Maildir.open("In")
  Store.open(FolderLock.of(maildir, shared: false), maildir)
}

test "a letter keeps its meaning if a file turns up with it during the change" {
  commands.init("In")
  io.save("In/dovecot-keywords", "0 lead\n")
  var locked = open_inbox()
  var goal = copy locked.tagging
  goal.reassign(0, "quote")
  io.save("In/cur/restored:2,a", "")

  expect locked.commit(goal) fails Problem.unexpected_letters("restored")
  expect io.read_text("In/dovecot-keywords") == "0 lead\n"
  expect io.list_names("In/cur") == ["restored:2,a"]
}

test "what a killed tool left unsynced is made durable before the next one builds on it" {
  commands.init("In")
  io.save("In/dovecot-keywords", "0 lead\n")
  io.save("In/cur/one:2,a", "")
  io.rename("In/cur/one:2,a", "In/cur/one:2,", durable: false)
  io.save("In/draft", "0 quote\n")
  io.rename("In/draft", "In/dovecot-keywords", durable: false)

  _ = open_inbox()
  Disk.restart(0)
  expect io.read_text("In/dovecot-keywords") == "0 quote\n"
  expect io.list_names("In/cur") == ["one:2,"]
}

test "a message that arrives during a change keeps its note, even if no watch reports it" {
  commands.init("In")
  io.save("In/tmp/late", "")
  io.save("In/mailtag-note-late.json", `{"tags":["lead"]}`)

  // The path led to another folder while new/ and cur/ were being watched, and then led back.
  for watch_id in [998, 999] { Watch.add.answer_next(:ok(watch_id)) }
  var locked = open_inbox()
  io.rename("In/tmp/late", "In/new/late")
  locked.commit(locked.baseline())
  _ = take locked

  expect reading.snapshot("In").tags_of("late") == ["lead"]
}
