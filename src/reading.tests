import system { Disks, FakeDisk }
import unix { FakeWatch }
import ./commands

with Fs, Disk, Disks, FileInfo, FileControl = FakeDisk.new(), Watch = FakeWatch.new()

test "a folder that's on a read-only disk, or someone else's, can still be listed" {
  reason: system.FsError = each(:read_only, :denied)
  commands.init("In")
  io.save("In/dovecot-keywords", "0 lead\n")
  io.save("In/cur/one:2,a", "")
  FileControl.set_times_in.answer_next(:failed(reason))
  expect snapshot("In").tags_of("one") == ["lead"]
  expect FileControl.set_times_in.calls[0].result == :failed(reason)
}
