// These tests run the real main on a simulated machine.
import file_details
import io
import server/scenarios {
  CommandResult, main_host, read_file, run_command, start_command, write_file,
}
import ./tests/helpers/fixtures {
  make_by_hand, tagged_delivery, with_delivered, with_folders, with_full_folders, write_folder,
  writer_commands,
}
import ./tests/helpers/machine {
  mailtag, make_symlink, names_in, on_new_machine, put_out_on_another_disk, refusal, rename,
  start_waiting, tags_and_letters, tree_of,
}
import ./tests/helpers/neighbors { interrupt, interrupt_call }

with scenarios

test "a delivery doesn't take its letters from a folder that has replaced its own" {
  with_full_folders(() => main_host().run_function(() => {
    sender = start_waiting("deliver In --tag o3")
    rename("In", "Old")
    rename("Out", "In")
    before = tree_of("In")
    sender.close_input()
    expect sender.wait_for_exit(10s) == 0 and tree_of("In") == before
    expect mailtag("list Old --tag o3") == "{sender.stdout().trim()}\to3\n"
  }))
}

test "gather doesn't carry off a directory that's in new/ or cur/" {
  on_new_machine(() => {
    write_folder("M/A", [], ["cur/m1:2,S"])
    write_folder("M/B", [], [])
    write_folder("M/A/cur/Old", ["keep"], ["cur/m2:2,Sa"])
    write_file("M/A/new/drafts/notes.txt", "not mail\n")

    expect mailtag("gather M M/B --without keep") == "M/B\tm1\n"
    expect mailtag("list M/A/cur/Old") == "m2\tkeep\n"
    expect read_file("M/A/new/drafts/notes.txt") == "not mail\n"
  })
}

// Directories that look like messages. Some have a message's id, and some a name that it will need.
const decoys: List<Text> = [
  "In/new/drafts",
  "In/cur/Old:2,Sh",
  "In/cur/i-most:2,h",
  "In/cur/i-plain:2,h",
  "Out/new/i-plain",
  "Out/cur/i-plain:2,a",
]

fn make_decoys() {
  for decoy in decoys { write_file("{decoy}/inside", "not mail") }
}

fn are_decoys_in_place() -> Bool {
  decoys.all(decoy => read_file("{decoy}/inside") == "not mail")
}

test "directories in new/ and cur/ make no difference to any command, and stay where they are" {
  is_on_another_disk = each(false, true)
  arguments = each(
    writer_commands + [
      "tidy In",
      "list In drafts",
      "add In x Old",
      "move In Out drafts",
      "move In Out i-plain",
      "find . --paths",
      "retag . --without i7 --add x",
      "gather . Out --without o0",
    ]
  )

  without_decoys = with_full_folders(() => {
    if is_on_another_disk { put_out_on_another_disk() }
    result = run_command(arguments)
    expect not are_decoys_in_place()
    (result, tags_and_letters())
  })

  with_full_folders(() => {
    if is_on_another_disk { put_out_on_another_disk() }
    make_decoys()
    result = run_command(arguments)
    expect are_decoys_in_place() and (result, tags_and_letters()) == without_decoys
  })
}

test "a directory that's made at any point in a command isn't taken for a message" {
  set_time_limit(120s)
  arguments = each("add In fresh i-plain", "find In", "retag In --without i7 --add x")
  alone = with_full_folders(() => (run_command(arguments), tags_and_letters()))
  with_full_folders(() => {
    result = interrupt(arguments, () => write_file("In/cur/Old:2,h/inside", "not mail"))
    expect read_file("In/cur/Old:2,h/inside") == "not mail"
    expect (result, tags_and_letters()) == alone
  })
}

fn nesting_refusal(directory: Str) -> CommandResult {
  refusal("\"{directory}\" can't be both a mail folder and another's new or cur")
}

test "retag doesn't break up a mail folder that's another's new/" {
  with_folders(() => {
    write_folder("Mail", [], ["cur/m1:2,S"])
    make_by_hand("Mail/new")
    write_file("Mail/new/dovecot-keywords", "0 lead\n")
    write_file("Mail/new/cur/m2:2,a", "two\n")

    expect run_command("retag Mail --without done --add todo") == nesting_refusal("Mail/new")
    expect mailtag("list Mail/new") == "m2\tlead\n"
  })
}

test "init doesn't make a mail folder of another's new/" {
  with_folders(() => {
    expect run_command("init In/new") == nesting_refusal("In/new")
    expect names_in("In/new").is_empty()
  })
}

test "a folder whose new/ or cur/ is a mail folder stops every command but init and deliver" {
  with_full_folders(() => {
    inner = "In/{each("new", "cur")}"
    make_by_hand(inner)
    write_file("{inner}/dovecot-keywords", "0 lead\n")
    before = tree_of("In") + tree_of("Out")
    others: List<Text> = [
      "list In",
      "legend In",
      "tidy In",
      "find .",
      "retag . o-all --add x",
      "gather . Out i-all",
    ]

    for arguments in writer_commands + others {
      result = run_command(arguments)
      expect CommandResult { ..result, stderr: result.stderr.replace("./", "") }
        == nesting_refusal(inner)
    }

    expect mailtag("init In") == "" and tree_of("In") + tree_of("Out") == before

    id = mailtag("deliver In --tag i3").trim()
    main_host().run_function(() => io.Folder.open_to_edit(".").remove_tree("{inner}/tmp"))
    expect mailtag("list In {id}") == "{id}\ti3\n"
  })
}

type DirectoryName = tmp | new | cur | other
type Below = List<DirectoryName> where it.size <= 3
type Spelling = plain | slash | dot | absolute | detour

data Init { below: Below, spelling: Spelling }
type Inits = List<Init> where it.size <= 12

// Returns each new/ or cur/ among these directories that's a mail folder, and is in one.
fn nested_among(directories: Set<Text>) -> Set<Text> {
  folders = directories.keys()
    .filter(path => ["tmp", "new", "cur"].all(name => directories.has("{path}/{name}")))

  Set.of(folders.filter(inner => folders.any(outer => ["{outer}/new", "{outer}/cur"].has(inner))))
}

// Runs each init, and checks it against a plain set of directories.
fn check_inits(inits: [Init]) {
  with_folders(() => {
    write_file("Box/.keep", "")
    var directories = Set<Text>()
    for init in inits {
      var path = "Box/Mail", after = copy directories
      after.add(path)
      for name in init.below {
        path.add("/{name}")
        after.add(path)
      }

      for name in ["tmp", "new", "cur"] { after.add("{path}/{name}") }
      spelled = match init.spelling {
        :plain => path
        :slash => "{path}//"
        :dot => "{path}/."
        :absolute => "/here/{path}"
        :detour => "In/../{path}"
      }

      is_refused = not nested_among(after).is_empty()
      expect run_command("init {spelled}").exit_code == if is_refused { 1 } else { 0 }
      if not is_refused { directories = after }
      made = main_host().run_function(() => io.walk("Box", _ => true).map(entry => entry.name))
      expect Set.of(made.filter(name => name != ".keep").map(name => "Box/{name}")) == directories
    }
  })
}

test "init refuses just what would nest a folder in new/ or cur/, and makes nothing" (
  inits: Inits,
) {
  check_inits(inits)
}

test "init refuses to finish a nested folder, whichever directory is the last" {
  spelling = each(Spelling.all)
  paths: List<List<Below>> = [
    [[:new], []],
    [[:cur], [:new], [:tmp, :other]],
    [[:tmp], [:new, :other], [:cur]],
    [[], [:cur, :other], [:cur]],
    [[], [:new, :tmp], [:new, :new], [:new, :cur, :other]],
  ]

  check_inits(each(paths).map(below => Init { below, spelling }))
}

test "init refuses a link that leads to another folder's cur/" {
  with_folders(() => {
    make_symlink("In/cur", "Link")
    expect run_command("init Link") == nesting_refusal("Link") and names_in("In/cur").is_empty()
  })
}

test "retag doesn't skip a folder in silence, whenever that's renamed" {
  on_new_machine(() => {
    for name in ["A", "B"] { write_folder("Mail/{name}", ["lead"], ["cur/{name}:2,a"]) }
    result = interrupt(
      "retag Mail --tag lead --remove lead --add prospect",
      last_tried: 300,
      () => rename("Mail/A", "Mail/C"),
    )

    expect result.exit_code == 1 or mailtag("list Mail/C") == "A\tprospect\n"
  })
}

// Moves a folder, or a directory above one, within the mailbox Box. The search may have passed its
// old place, its new one, both or neither.
fn rearrange(way: Int) {
  match way {
    0 => rename("Box/P/A", "Box/P/C")
    1 => rename("Box/P/A", "Box/Q/A")
    2 => rename("Box/Q/B", "Box/P/B")
    3 => rename("Box/P", "Box/Q/B/P")
    4 => {
      write_file("Box/Q/New/.keep", "")
      rename("Box/P/A", "Box/Q/New/A")
    }
    else => {
      rename("Box/P", "Box/R")
      rename("Box/Q", "Box/P")
    }
  }
}

fn ids_in(lines: Str) -> List<Text> {
  lines.lines().map(line => "{line.split('\t').list()[1]}").sorted()
}

test "however and whenever folders are renamed, a command deals with each just once, or fails" {
  set_time_limit(300s)
  way = each(0..6)
  (arguments, done) = each(
    ("find Box", "find Box"),
    ("retag Box --tag lead --add seen", "find Box --tag seen"),
    ("gather Box Box/To --tag lead", "find Box/To"),
  )

  on_new_machine(() => {
    write_folder("Box/P/A", ["lead"], ["cur/a:2,a"])
    write_folder("Box/Q/B", ["lead"], ["cur/b:2,a"])
    write_folder("Box/To", [], [])
    result = interrupt(arguments, last_tried: 400, () => rearrange(way))
    if result.exit_code != 1 {
      expect result.exit_code == 0 and ids_in(result.stdout) == ["a", "b"]
      expect ids_in(mailtag(done)) == ["a", "b"]
    }

    expect ids_in(mailtag("find Box --tag lead")) == ["a", "b"]
  })
}

// Returns none if the command hangs.
fn run_briefly(arguments: Str) -> CommandResult? {
  process = start_command(arguments, piped_input: "hello".bytes)
  exit_code = try process.wait_for_exit(5s)
  CommandResult { exit_code, stdout: process.stdout(), stderr: process.stderr() }
}

fn replace_inbox() {
  rename("In", "Old")
  make_by_hand("In")
}

test "mail arrives in one of the two folders, with its tags, whenever its folder is replaced" {
  with_full_folders(() => {
    before = mailtag("find .").replace("./In", "./Old")
    result =
      interrupt_call(250, () => run_briefly(tagged_delivery), replace_inbox) else panic("it hangs")
    expect result.exit_code == 0 and mailtag("find . --without lead") == before
    expect mailtag("find . --tag lead").cut('\t').1 == with_delivered("", result.stdout)
  })
}

test "no command hangs or loses a tag, however and whenever its folder is replaced" {
  set_time_limit(300s)
  arguments = each("add In fresh i-plain", "list In", "move In Out i-all", "retag In i-all --add x")
  is_whole = each(true, false)
  with_full_folders(() => {
    before = mailtag("list In i-all")
    result = interrupt_call(
      250,
      () => run_briefly(arguments),
      () => if is_whole {
        replace_inbox()
      } else {
        rename("In/tmp", "In/old-tmp")
        write_file("In/tmp/.keep", "")
      },
    )

    expect result is some(ended) and ended.exit_code <= 1
    expect mailtag("find . i-all").replace("\tx", "").ends_with(before)
  })
}

test "add doesn't tag In's message when it's given the path of another folder's" {
  with_folders(() => {
    write_file("In/new/same", "one\n")
    write_folder("Won", [], ["new/same"], contents: "two\n")
    expect run_command("add In x Won/new/same") == refusal(`"Won/new/same" isn't a message of In`)
    expect mailtag("find .") == "./In\tsame\n./Won\tsame\n"
  })
}

// Runs a scene in which In has the message `same`, and so do other places.
fn with_same_everywhere<T>(scene: fn() -> T) -> T {
  with_folders(() => {
    write_folder("In", ["x"], ["cur/same:2,a", "cur/first:2,a"], contents: "hers")
    for folder in ["Won", "Inbox", "In/Sub", "In/cur/Old"] {
      write_folder(folder, [], ["new/same"])
    }

    for path in ["In/tmp/same", "In/same", "store/f"] { write_file(path, "other") }
    main_host().run_function(() => {
      for folder in ["Hard", "Links", "Lost"] { io.make_folders("./{folder}") }
      file_details.make_hard_link("In/cur/same:2,a", "Hard/same")
    })

    make_symlink("../../store/f", "In/new/same,U=1")
    make_symlink("../In/cur/same:2,a", "Links/same")
    make_symlink("../In/cur/first:2,a", "Links/same,U=1")
    make_symlink("../Won/new/same", "Links/same,U=2")
    make_symlink("../Gone", "Lost/same")
    make_symlink("Loop", "Loop")
    make_symlink("In", "Alias")
    make_symlink("../Won/new", "In/away")
    scene()
  })
}

fn each_command_on_messages() -> Text { each("add In y", "remove In x", "list In", "move In Out") }

test "a path that leads to any file but a message of the folders is refused, and changes nothing" {
  with_same_everywhere(() => {
    path = each(
      "Won/new/same",
      "/here/Won/new/same",
      "Inbox/new/same",
      "In/../Won/new/same",
      "In/away/same",
      "In/Sub/new/same",
      "In/cur/Old/new/same",
      "In/tmp/same",
      "In/same",
      "Hard/same",
      "Links/same,U=1",
      "Links/same,U=2",
    )

    before = tree_of("In") + tree_of("Out")
    result = run_command("{each_command_on_messages()} first {path}")
    expect result.exit_code == 1 and result.stdout == "" and result.stderr.contains(path)
    expect tree_of("In") + tree_of("Out") == before
  })
}

// Returns how the command ends, and what every folder then has.
fn run_on_message(command: Str, message: Str) -> (CommandResult, Text) {
  with_same_everywhere(() => {
    // A move would refuse the link.
    if command.starts_with("move") { main_host().run_function(() => io.remove("In/new/same,U=1")) }

    (run_command("{command} {message}"), mailtag("find ."))
  })
}

test "a path that leads to a message of the folders, or nowhere, stands for its id" {
  command = each_command_on_messages()
  path = each(
    "In/cur/same:2,a",
    "In/new/same,U=1",
    "/here/In/cur/same:2,a",
    "Won/../In/cur//same:2,a",
    "Alias/cur/same:2,a",
    "Links/same",
    "In/new/same",
    "Won/cur/same:2,S",
    "Gone/same",
    "store/f/same",
    "Lost/same",
    "Loop/same",
  )

  by_id = run_on_message(command, "same")
  expect run_on_message(command, path) == by_id and by_id.0.exit_code == 0
}

test "a move can be repeated with the path that the message has in the target" {
  with_folders(() => {
    write_file("Out/new/one", "")
    expect mailtag("move In Out Out/new/one") == ""
  })
}
