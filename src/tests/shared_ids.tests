// Several files that share an id, and so count as one message.
import file_details
import io
import sim
import server/scenarios { CommandResult, main_host, power_loss, read_file, run_command, write_file }
import ./helpers/fixtures { numbered, with_folders, with_full_folders, write_legend }
import ./helpers/machine {
  contents_of, mailtag, maybe_put_out_on_another_disk, names_in, put_out_on_another_disk, refusal,
  rename, tags_and_letters, tree_of,
}
import ./helpers/neighbors { interrupt, set_fields }

with scenarios

// Gives In two different files that share the id `one`, and so count as one message.
fn write_namesakes() {
  write_file("In/dovecot-keywords", "0 lead\n1 urgent\n")
  write_file("In/cur/one:2,a", "first")
  write_file("In/cur/one:2,b", "second")
}

test "a file isn't replaced by another that shares its id" {
  with_folders(() => {
    write_namesakes()
    _ = mailtag("tidy In")
    expect names_in("In/cur") == ["one:2,a", "one:2,b"]

    _ = mailtag("add In fresh one")
    expect names_in("In/cur") == ["one,1:2,abc", "one:2,abc"]
    expect contents_of("In") == ["first", "second"]
  })
}

test "two different files that share an id don't keep another message from getting a new tag" {
  with_folders(() => {
    write_legend("In", numbered("t", 1, 26))
    write_file("In/cur/m1:2,a", "one\n")
    write_file("In/cur/m1:2,", "other\n")
    write_file("In/cur/m2:2,bcdefghijklmnopqrstuvwxyz", "two\n")

    expect mailtag("add In fresh m2") == ""
    others = List.filled_by(25, at => "{Char(u8(at) + 'b')}\t1\tt{at + 2}\n").join("")
    expect mailtag("legend In") == "a\t1\tfresh\n{others}-\t1\tt1\n"
    expect mailtag("list In --tag t1") == "m1\tt1\n"
    expect contents_of("In") == ["one\n", "other\n", "two\n"]
  })
}

test "a tag can be removed though it's all that tells two different files' names apart" {
  with_folders(() => {
    write_file("In/dovecot-keywords", "0 urgent\n1 acme\n")
    write_file("In/cur/d:2,Sab", "one\n")
    write_file("In/cur/d:2,Sb", "other\n")

    expect mailtag("remove In urgent d") == "" and mailtag("list In") == "d\tacme\n"
    expect contents_of("In") == ["one\n", "other\n"]
    expect names_in("In/cur").all(name => name.ends_with(":2,Sb"))
  })
}

test "a second copy of one message doesn't keep another from getting a new tag" {
  with_full_folders(() => {
    // A backup has brought back the name that this message had before it got the rarest tag.
    for name in ["twice:2,h", "twice:2,"] { write_file("In/cur/{name}", "the same") }
    _ = mailtag("remove In i7 i-all")

    _ = mailtag("add In fresh i-plain")
    expect mailtag("list In i-plain twice") == "i-plain\tfresh\ntwice\ti7\n"
    expect contents_of("In").has("the same")
  })
}

test "two links to one file both keep its tags, and move as one" {
  with_folders(() => {
    write_file("In/dovecot-keywords", "0 lead\n")
    write_file("In/cur/one:2,a", "hello")
    main_host().run_function(() => file_details.make_hard_link("In/cur/one:2,a", "In/cur/one:2,Sa"))

    _ = mailtag("add In urgent one")
    expect names_in("In/cur") == ["one:2,Sab", "one:2,ab"]
    _ = mailtag("move In Out one")
    expect contents_of("In").is_empty() and contents_of("Out") == ["hello"]
    expect mailtag("list Out") == "one\tlead\turgent\n"
  })
}

test "a move doesn't take a file for a copy of another that shares its id" {
  with_folders(() => {
    maybe_put_out_on_another_disk()
    write_namesakes()
    write_file("In/new/another", "")
    if each(false, true) { write_file("Out/new/one", "first") }

    before = tree_of("In") + tree_of("Out")
    expect run_command("move In Out another one")
      == refusal("a different message is already called one")
    expect tree_of("In") + tree_of("Out") == before
  })
}

test "a move is refused if any of the target's files with that id is different" {
  with_folders(() => {
    write_namesakes()
    write_file("Out/new/one", each("first", "second"))
    before = tree_of("In") + tree_of("Out")
    expect run_command("move Out In one") == refusal("a different message is already called one")
    expect tree_of("In") + tree_of("Out") == before
  })
}

test "two different files that share an id aren't moved, whenever they're renamed" {
  with_folders(() => {
    write_namesakes()
    expect interrupt("move In Out one", () => set_fields("In", :uid))
      == refusal("a different message is already called one")
    expect names_in("Out") == ["cur", "new", "tmp"] and contents_of("Out").is_empty()
  })
}

// One of the files of the message `twice`. In a full folder, a is i0 and h is i7.
data Duplicate { is_new: Bool, is_seen: Bool, has_a: Bool, has_h: Bool }

fn Duplicate.path(self) -> Text {
  flags = "{if @is_seen { "S" } else { "" }}{if @has_a { "a" } else { "" }}{if @has_h { "h" } else { "" }}"
  if @is_new and flags.is_empty() { "In/new/twice" } else { "In/cur/twice:2,{flags}" }
}

type Duplicates = List<Duplicate> where 2 <= it.size <= 4

// Runs a command on a message that starts as these files, and returns how the folders end up.
fn run_on_duplicates(files: [Duplicate], arguments: Str) -> List<Text> {
  with_full_folders(() => {
    _ = mailtag("remove In i7 i-all")  // So that it's the rarest, even if `twice` has it.
    for file in files { write_file(file.path(), "the same") }
    _ = mailtag(arguments)
    power_loss()
    tags_and_letters() + ["In", "Out"].flat_map(folder => Set.of(contents_of(folder)).keys())
  })
}

test "a message that a folder holds several times acts as one" (files: Duplicates) {
  set_time_limit(120s)
  arguments = each(
    "add In fresh i-plain",
    "add In fresh twice",
    "add In i0 twice",
    "remove In i7 twice",
    "move In Out twice",
    "move Out In o-all",
  )

  (has_a, has_h) = (files.any(file => file.has_a), files.any(file => file.has_h))
  single = Duplicate { is_new: false, is_seen: false, has_a, has_h }
  expect run_on_duplicates(files, arguments) == run_on_duplicates([single], arguments)
}

// What may be under one of a message's names. Only the first two can be compared with another, and
// a folder is no part of the message.
type Contents = first | second | unreadable | link | broken_link | folder

data Namesake { name: Duplicate, has_field: Bool, contents: Contents }

fn Namesake.write(self) {
  name = @name.path().cut_last('/').1 else panic("a path has a slash")
  main_host().run_function(() => {
    folder = if @name.path().starts_with("In/new") { "new" } else { "cur" }
    path: Path = "In/{folder}/{name.replace("twice", if @has_field { "twice,1" } else { "twice" })}"
    if file_details.metadata(path, follow: false) is not none { return }
    match @contents {
      :first | :second | :unreadable => io.save(path, @contents.name)
      :link => file_details.make_symlink("../dovecot-keywords", path)
      :broken_link => file_details.make_symlink("../gone", path)
      :folder => io.make_folders(path)
    }

    if @contents is :unreadable { file_details.chmod(path, 0) }
  })
}

type Namesakes = List<Namesake> where 2 <= it.size <= 5

// Returns the one file that has the letters of all of these, or none if there are only folders.
fn as_one(files: [Namesake]) -> Duplicate? {
  // Of several with one name, only the first is written.
  written = files.group_by(file => (file.name.path(), file.has_field)).map((_, same) => same[0])
  names = written.filter(file => file.contents is not :folder).map(file => file.name)
  if names.is_empty() { return none }
  (has_a, has_h) = (names.any(name => name.has_a), names.any(name => name.has_h))
  Duplicate { is_new: false, is_seen: false, has_a, has_h }
}

// Describes the files of `twice`, each by its contents and whether it's been seen.
fn namesakes() -> Set<(Text, Bool)> {
  main_host().run_function(() => Set.of(["new", "cur"].flat_map(place => {
    folder = io.Folder.open_to_read("In/{place}")
    folder.list().filter(entry => entry.name.starts_with("twice")).map(entry => {
      contents = match entry.stat.kind {
        :link => file_details.link_target_in(folder, entry.name).utf8_lossy()
        :file => read_file("In/{place}/{entry.name}") else panic("it was just listed")
        else => "a folder"
      }

      (contents, entry.name.has('S'))
    })
  })))
}

// Runs a command, which has to keep all of the files that `write_files` gives `twice`. Returns the
// tags and letters that it leaves.
fn run_on_namesakes(arguments: Str, expected: CommandResult, write_files: fn()) -> List<Text> {
  with_full_folders(() => {
    _ = mailtag("remove In i7 i-all")  // So that it's the rarest, even if `twice` has it.
    write_file("In/mailtag-side.json", `{"tags_by_message":{"twice":["x"],"i-all":["x"]}}`)
    write_files()

    before = namesakes()
    expect run_command(arguments) == expected
    expect namesakes() == before
    tags_and_letters()
  })
}

test "whatever files share an id, they act as one message and all are kept" (files: Namesakes) {
  set_time_limit(120s)
  arguments = each(
    "add In fresh i-plain",
    "add In fresh twice",
    "remove In i0 twice",
    "move Out In o-all",
    "tidy In",
  )

  single = as_one(files)
  expected = if single is none and arguments.ends_with("twice") {
    refusal("no such message: twice")
  } else {
    CommandResult {}
  }

  expect run_on_namesakes(arguments, expected, () => for file in files { file.write() })
    == run_on_namesakes(arguments, expected, () => if single is some(file) {
      write_file(file.path(), "")
    })
}

test "whatever fails in an eviction, files that share an id keep their contents and tags" {
  with_full_folders(() => {
    write_file("In/cur/twice:2,h", "first")
    write_file("In/cur/twice:2,", "second")
    _ = mailtag("remove In i7 i-all")
    before = namesakes()

    _ = simulate(() => run_command("add In fresh i-plain"))
    power_loss()
    expect namesakes() == before and mailtag("list In twice") == "twice\ti7\n"
    _ = mailtag("add In fresh i-plain")
    expect namesakes() == before and mailtag("list In twice") == "twice\ti7\n"
  })
}

// Does what a syncer might: it gives a different file the name that `twice,U=1` has just had.
fn renumber_namesakes() {
  if not ["twice,U=1:2,a", "twice,U=2:2,a"].all(name => names_in("In/cur").has(name)) { return }
  rename("In/cur/twice,U=1:2,a", "In/cur/twice,U=3:2,a")
  rename("In/cur/twice,U=2:2,a", "In/cur/twice,U=1:2,a")
}

// Returns whether both files are left, if they're renumbered before that file operation.
fn survives_renumbering(arguments: Str, operation: Int) -> Bool {
  with_folders(() => {
    put_out_on_another_disk()
    write_file("In/dovecot-keywords", "0 lead\n")
    write_file("In/cur/twice,U=2:2,a", "second")
    for name in ["twice,U=1:2,", "twice,U=1:2,a"] { write_file("In/cur/{name}", "first") }
    _ = sim.pause_at_file_operation(
      operation,
      1m,
      () => run_command(arguments),
      _ => renumber_namesakes(),
    )

    Set.of(contents_of("In") + contents_of("Out")) == Set.of(["first", "second"])
  })
}

// Linux removes a file only by its name, so the moment just before that can't be made safe.
test "a file isn't removed for having taken the name of one that was compared or copied" {
  arguments = each("remove In lead twice", "move In Out twice")
  unsafe_points =
    List.filled_by(200, at => at + 1).filter(at => not survives_renumbering(arguments, at))
  expect unsafe_points.size <= 1
}

// A move refuses different files that it finds at the start, so here the second comes later.
test "a file that arrives during a move isn't removed for having taken a copied one's name" {
  unsafe_points = List.filled_by(200, at => at + 1).filter(operation => {
    with_folders(() => {
      put_out_on_another_disk()
      write_file("In/new/twice", "first")
      (_, has_arrived) = sim.pause_at_file_operation(
        operation,
        1m,
        () => run_command("move In Out twice"),
        _ => {
          if names_in("In/new").has("twice") { rename("In/new/twice", "In/new/twice,U=1") }
          write_file("In/new/twice", "second")
        },
      )

      kept = contents_of("In") + contents_of("Out")
      not kept.has("first") or (has_arrived is not none and not kept.has("second"))
    })
  })

  expect unsafe_points.size <= 1
}
