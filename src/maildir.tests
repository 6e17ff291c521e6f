import system { Disks, FakeDisk }
import ./commands

with Fs, Disk, Disks, FileInfo, FileControl = FakeDisk.new()

const arrived = FileName { place: :new, name: "one" }
const tagged = FileName { place: :cur, name: "one:2,a" }

// Returns the folder In, with one message.
fn inbox() -> Maildir {
  commands.init("In")
  io.save("In/new/one", "hello")
  Maildir.open("In")
}

test "a rename into a folder that was deleted isn't taken for a message that's gone" {
  maildir = inbox()
  io.remove("In/cur")
  expect maildir.rename(arrived, maildir, tagged) fails io.Error { reason: :missing, .. }
  expect io.read_text("In/new/one") == "hello"
}

test "a rename onto another link to the same file keeps one name through a power cut" {
  maildir = inbox()
  file_details.make_hard_link("In/new/one", "In/cur/one:2,a")
  expect maildir.rename(arrived, maildir, tagged)
  expect io.list_names("In/new").is_empty()

  Disk.restart(each(0..20))
  expect io.read_text("In/cur/one:2,a") == "hello"
}

test "a rename onto a copy that isn't synced keeps the message through a power cut" {
  maildir = inbox()
  io.create_new("In/cur/one:2,a", replacing: none).add("hello")
  expect maildir.rename(arrived, maildir, tagged)
  expect io.list_names("In/new").is_empty()

  Disk.restart(each(0..20))
  expect io.read_text("In/cur/one:2,a") == "hello"
}

test "a message that leaves new/ survives a power cut at any point in the sync" {
  maildir = inbox()
  expect maildir.rename(arrived, maildir, tagged)
  Disk.power_loss_after = each(0..4)
  maildir.sync() catch _ {}

  Disk.restart(each(0..20))
  expect io.exists("In/new/one") or io.exists("In/cur/one:2,a")
}

test "a copy that fails leaves no draft, and one that was killed isn't in the way" {
  maildir = inbox()
  original = io.open("In/new/one")
  expect maildir.store_copy(original, arrived) fails io.Error { reason: :exists, .. }
  expect io.list_names("In/tmp").is_empty()

  io.save("In/tmp/{copy_draft}", "half of another")
  maildir.store_copy(original, tagged)
  expect io.read_text("In/cur/one:2,a") == "hello" and io.list_names("In/tmp").is_empty()
}
