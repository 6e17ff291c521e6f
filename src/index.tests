import system { Disks, FakeDisk }
import unix { FakeWatch }
import ./commands
import ./letters { spell }

with Fs, Disk, Disks, FileInfo, FileControl = FakeDisk.new(), Watch = FakeWatch.new()

fn folder_with(paths: [Str]) -> Maildir {
  commands.init("In")
  for path in paths { Fs.files["In/{path}"] = [] }
  Maildir.open("In")
}

fn Index.summary(self) -> List<Text> {
  @letters().map(((id, letters)) => "{id}={spell(letters)}").sorted()
}

test "it has the messages of both places, and no hidden file or draft" {
  index = Index.of(folder_with(["new/a", "cur/b:2,Sx", "cur/b:2,y", "cur/.hidden", "tmp/draft"]))
  expect index.summary() == ["a=", "b=xy"]
}

test "a directory isn't a message, even on a disk whose listings have no kinds" {
  maildir = folder_with(["new/a", "new/b/inside"])
  entries = ["a", "b", "gone"].map(name => unix.Entry { name: copy name.bytes, kind: :unknown })
  FileInfo.read_folder.answer_next(:ok(entries))
  expect Index.of(maildir).summary() == ["a="]
}

test "a directory that takes a message's old name isn't renamed in its place" {
  maildir = folder_with(["cur/a:2,x"])
  var index = Index.of(maildir)
  io.rename("In/cur/a:2,x", "In/cur/a:2,Sx")
  io.make_folders("In/cur/a:2,x")

  index.relabel(maildir, "a", _ => no_letters)
  expect io.list_names("In/cur") == ["a:2,S", "a:2,x"]
}

test "it learns of a message that the listing missed" {
  maildir = folder_with(["cur/a:2,x"])
  var index = Index.of(maildir)
  index.files.clear()
  io.rename("In/cur/a:2,x", "In/cur/a:2,Sx")
  io.save("In/new/b", "")
  io.create_new("In/cur/c:2,y", replacing: none).close()  // A link is reported in the same way.

  index.catch_up(maildir)
  expect index.summary() == ["a=x", "b=", "c=y"]
}

test "merging flags drops no name, since a reader may be about to unlink the other" {
  maildir = folder_with(["cur/a:2,S"])
  file_details.make_hard_link("In/cur/a:2,S", "In/cur/a:2,")
  var index = Index.of(maildir)
  index.merge_flags(maildir, FileName { place: :cur, name: "a:2,S" })

  io.remove("In/cur/a:2,S")
  expect io.list_names("In/cur") == ["a:2,"]
}

test "a file gets merged flags though a different one has that name" {
  maildir = folder_with([])
  io.save("In/cur/a:2,T", "first")
  io.save("In/cur/a:2,", "second")
  var index = Index.of(maildir)
  index.merge_flags(maildir, FileName { place: :cur, name: "a:2," })

  names = io.list_names("In/cur")
  expect names.map(name => io.read_text("In/cur/{name}")).sorted() == ["first", "second"]
  expect names.all(name => name.ends_with(":2,"))
}

test "it lists the folder again when events were lost" {
  maildir = folder_with([])
  var index = Index.of(maildir)
  Fs.files["In/cur/a:2,x"] = []  // No event reports this.
  Watch.emit(-1, :events_lost, false, 0, [])

  index.catch_up(maildir)
  expect index.summary() == ["a=x"]
}

test "a folder that was replaced isn't watched in its place" {
  maildir = folder_with([])
  io.rename("In", "Old")
  commands.init("In")
  expect Index.of(maildir) fails io.Error { reason: :changed, .. }
}

test "it looks again if its own change is never reported" {
  maildir = folder_with([])
  var index = Index.of(maildir)
  Fs.files["In/cur/a:2,x"] = []    // No event reports this.
  Watch.add.answer_next(:ok(999))  // This watch is on some other directory.
  Watch.remove.answer_next(:done)

  index.catch_up(maildir)
  expect index.summary() == ["a=x"]
}
