// `move`, within a disk and between disks.
import file_details
import io
import server/scenarios {
  check_all_or_nothing, main_host, power_loss, read_file, read_file_bytes, run_command, write_file,
}
import ./helpers/fixtures { reads, with_folders, with_full_folders }
import ./helpers/machine {
  contents_of, mailtag, maybe_put_out_on_another_disk, names_in, put_out_on_another_disk, refusal,
}

with scenarios

test "a move translates the letters, and keeps the flags" {
  with_folders(() => {
    write_file("In/dovecot-keywords", "0 urgent\n1 lead\n")
    write_file("In/mailtag-side.json", `{"tags_by_message":{"one":["rare"]}}`)
    write_file("Out/dovecot-keywords", "0 won\n4 urgent\n")
    for name in ["cur/one:2,Sab", "new/two"] { write_file("In/{name}", name) }

    _ = mailtag("move In Out one two one")
    expect names_in("Out/cur") == ["one:2,Sbce"] and names_in("Out/new") == ["two"]
    expect mailtag("list Out") == "one\tlead\trare\turgent\ntwo\n" and mailtag("list In") == ""
    expect read_file("In/mailtag-side.json") == `{"tags_by_message":{}}`
  })
}

test "a move that would lose something is refused" {
  with_full_folders(() => {
    write_file("Out/cur/i-plain:2,S", each("plain", "plain j", "plain i and more"))
    write_file("Out/dovecot-keywords", "0 only\n")
    before = mailtag("list In") + mailtag("list Out")

    expect run_command("move In Out i-all i-plain")
      == refusal("a different message is already called i-plain")
    expect run_command("move Out In o-all")
      == refusal(`"o-all" has the letter b, which isn't in its legend`)
    expect run_command("move In Out i-all gone") == refusal("no such message: gone")
    expect run_command("move In ./In/ i-all") == refusal("a move needs two different folders")
    expect mailtag("list In") + mailtag("list Out") == before
  })
}

test "a side entry that a crash left behind doesn't attach to a message that arrives" {
  with_folders(() => {
    write_file("Out/mailtag-side.json", `{"tags_by_message":{"one":["stale"]}}`)
    write_file("In/new/one", "")
    _ = mailtag("move In Out one")
    expect mailtag("list Out") == "one\n"
  })
}

test "a copy on another disk can be read, though the original was only hers to read as a guest" {
  with_folders(() => {
    put_out_on_another_disk()
    write_file("In/new/one", "precious")
    main_host().run_function(() => {
      file_details.chmod("In/new/one", 0o044)
      file_details.chown("In/new/one", 1001, none)
    })

    _ = mailtag("move In Out one")
    expect main_host().run_function(() => io.read_text("Out/new/one")) == "precious"
  })
}

// Long enough to be compared in several pieces.
fn long_message() -> List<u8> { List.filled_by(150_000, at => u8(at % 251)) }

test "a message that differs from the target's in just one byte isn't deleted" {
  with_folders(() => {
    var other = long_message()
    match each(0, 4096, 65_535, 65_536, 149_999, 150_000, -1) {
      -1 => _ = other.pop()
      150_000 => other.push(0)
      at => other[at] ^= 1
    }

    write_file("In/new/one", long_message())
    write_file("Out/new/one", other)
    expect run_command("move In Out one") == refusal("a different message is already called one")
    expect read_file_bytes("In/new/one") == long_message()
    expect read_file_bytes("Out/new/one") == other
  })
}

test "moving a message onto its own copy leaves one, with the tags of both" {
  with_folders(() => {
    contents = long_message().first_items(each(0, 65_536, 150_000)).map(byte => byte)
    for folder in ["In", "Out"] {
      write_file("{folder}/new/one", contents)
      _ = mailtag("add {folder} {folder} one")
    }

    _ = mailtag("move In Out one")
    expect mailtag("list In") == "" and mailtag("list Out") == "one\tIn\tOut\n"
    expect names_in("Out/cur") == ["one:2,ab"] and read_file_bytes("Out/cur/one:2,ab") == contents
  })
}

test "a copy that another program hasn't synced is made durable before the original goes" {
  with_folders(() => {
    write_file("In/new/one", "precious")
    main_host().run_function(() => io.create_new("Out/new/one", replacing: none).add("precious"))
    _ = mailtag("move In Out one")
    power_loss()
    expect read_file("Out/new/one") == "precious"
  })
}

test "a message that's moved onto a trashed copy isn't left as trash" {
  with_folders(() => {
    write_file("In/cur/one:2,RS", "hello")
    write_file("Out/cur/one:2,T", "hello")
    _ = mailtag("move In Out one")
    expect names_in("Out/cur") == ["one:2,RS"]
  })
}

// The flags on one file of a message. T marks it as trash.
data Flags { is_replied: Bool, is_seen: Bool, is_trashed: Bool }

fn Flags.path(self) -> Text {
  flags = [(@is_replied, "R"), (@is_seen, "S"), (@is_trashed, "T")].filter(((is_set, _)) => is_set)
  if flags.is_empty() { "new/one" } else { "cur/one:2,{flags.map(((_, flag)) => flag).join("")}" }
}

type Leaving = List<Flags> where 1 <= it.size <= 3
type Waiting = List<Flags> where it.size <= 2

test "a move loses no flag, and makes no message trash" (leaving: Leaving, waiting: Waiting) {
  with_folders(() => {
    maybe_put_out_on_another_disk()
    for file in leaving { write_file("In/{file.path()}", "hello") }
    for file in waiting { write_file("Out/{file.path()}", "hello") }
    _ = mailtag("move In Out one")
    power_loss()

    files = leaving + waiting
    names = names_in("Out/cur") + names_in("Out/new")
    expect contents_of("In").is_empty() and contents_of("Out").has("hello")
    expect names.any(name => name.has('R')) == files.any(file => file.is_replied)
    expect names.any(name => name.has('S')) == files.any(file => file.is_seen)
    expect names.all(name => name.has('T')) == files.all(file => file.is_trashed)
  })
}

test "a move that's killed has happened or hasn't" {
  with_full_folders(() => {
    check_all_or_nothing("move In Out i-all", reads: reads, except: [:power_loss, :error])
  })
}

// A copy can be interrupted, and a power cut can keep both names of a rename. So the message may be
// in both folders for now.
test "whatever fails in a move, the message keeps its tags, and a second run finishes it" {
  set_time_limit(300s)
  with_full_folders(() => {
    maybe_put_out_on_another_disk()
    _ = mailtag("add In fresh i-all")  // It now has 27 tags, so it needs both side files.
    moved = mailtag("list In i-all")
    (staying, waiting) = (mailtag("list In i-most i-plain"), mailtag("list Out"))

    result = simulate(() => run_command("move In Out i-all"))
    expect [staying, moved + staying].has(mailtag("list In"))
    expect [waiting, moved + waiting].has(mailtag("list Out"))

    // Another tool may write to just one of the folders before the power fails.
    _ = mailtag(each("list In", "remove In i0 i-plain", "remove Out o0 o-plain"))
    power_loss()
    (source, target) = (mailtag("list In"), mailtag("list Out"))
    expect [staying, moved + staying].has(source) and [waiting, moved + waiting].has(target)
    expect source != staying or target != waiting
    if result.exit_code == 0 { expect source == staying }

    _ = mailtag("move In Out i-all")
    power_loss()
    expect mailtag("list In") == staying and mailtag("list Out") == moved + waiting
    expect read_file("Out/cur/{names_in("Out/cur")[0]}") == "all of i"
  })
}
