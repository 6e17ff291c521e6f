// Directories and mail folders that are inside a folder's new/ or cur/.
import io
import server/scenarios { CommandResult, main_host, read_file, run_command, write_file }
import ./helpers/fixtures {
  make_by_hand, with_folders, with_full_folders, write_folder, writer_commands,
}
import ./helpers/machine {
  mailtag, make_symlink, names_in, on_new_machine, put_out_on_another_disk, refusal,
  tags_and_letters, tree_of,
}
import ./helpers/neighbors { interrupt }

with scenarios

test "gather doesn't carry off a directory that's in new/ or cur/" {
  on_new_machine(() => {
    write_folder("M/A", [], ["cur/m1:2,S"])
    write_folder("M/B", [], [])
    write_folder("M/A/cur/Old", ["keep"], ["cur/m2:2,Sa"])
    write_file("M/A/new/drafts/notes.txt", "not mail\n")

    expect mailtag("gather M M/B --without keep") == "M/B\tm1\n"
    expect mailtag("list M/A/cur/Old") == "m2\tkeep\n"
    expect read_file("M/A/new/drafts/notes.txt") == "not mail\n"
  })
}

// Directories that look like messages. Some have a message's id, and some a name that it will need.
const decoys: List<Text> = [
  "In/new/drafts",
  "In/cur/Old:2,Sh",
  "In/cur/i-most:2,h",
  "In/cur/i-plain:2,h",
  "Out/new/i-plain",
  "Out/cur/i-plain:2,a",
]

fn make_decoys() {
  for decoy in decoys { write_file("{decoy}/inside", "not mail") }
}

fn are_decoys_in_place() -> Bool {
  decoys.all(decoy => read_file("{decoy}/inside") == "not mail")
}

test "directories in new/ and cur/ make no difference to any command, and stay where they are" {
  is_on_another_disk = each(false, true)
  arguments = each(
    writer_commands + [
      "tidy In",
      "list In drafts",
      "add In x Old",
      "move In Out drafts",
      "move In Out i-plain",
      "find . --paths",
      "retag . --without i7 --add x",
      "gather . Out --without o0",
    ]
  )

  without_decoys = with_full_folders(() => {
    if is_on_another_disk { put_out_on_another_disk() }
    result = run_command(arguments)
    expect not are_decoys_in_place()
    (result, tags_and_letters())
  })

  with_full_folders(() => {
    if is_on_another_disk { put_out_on_another_disk() }
    make_decoys()
    result = run_command(arguments)
    expect are_decoys_in_place() and (result, tags_and_letters()) == without_decoys
  })
}

test "a directory that's made at any point in a command isn't taken for a message" {
  set_time_limit(120s)
  arguments = each("add In fresh i-plain", "find In", "retag In --without i7 --add x")
  alone = with_full_folders(() => (run_command(arguments), tags_and_letters()))
  with_full_folders(() => {
    result = interrupt(arguments, () => write_file("In/cur/Old:2,h/inside", "not mail"))
    expect read_file("In/cur/Old:2,h/inside") == "not mail"
    expect (result, tags_and_letters()) == alone
  })
}

fn nesting_refusal(directory: Str) -> CommandResult {
  refusal("\"{directory}\" can't be both a mail folder and another's new or cur")
}

test "retag doesn't break up a mail folder that's another's new/" {
  with_folders(() => {
    write_folder("Mail", [], ["cur/m1:2,S"])
    make_by_hand("Mail/new")
    write_file("Mail/new/dovecot-keywords", "0 lead\n")
    write_file("Mail/new/cur/m2:2,a", "two\n")

    expect run_command("retag Mail --without done --add todo") == nesting_refusal("Mail/new")
    expect mailtag("list Mail/new") == "m2\tlead\n"
  })
}

test "a folder whose new/ or cur/ is a mail folder stops every command but init and deliver" {
  with_full_folders(() => {
    inner = "In/{each("new", "cur")}"
    make_by_hand(inner)
    write_file("{inner}/dovecot-keywords", "0 lead\n")
    before = tree_of("In") + tree_of("Out")
    others: List<Text> = [
      "list In",
      "legend In",
      "tidy In",
      "find .",
      "retag . o-all --add x",
      "gather . Out i-all",
    ]

    for arguments in writer_commands + others {
      result = run_command(arguments)
      expect CommandResult { ..result, stderr: result.stderr.replace("./", "") }
        == nesting_refusal(inner)
    }

    expect mailtag("init In") == "" and tree_of("In") + tree_of("Out") == before

    id = mailtag("deliver In --tag i3").trim()
    main_host().run_function(() => io.Folder.open_to_edit(".").remove_tree("{inner}/tmp"))
    expect mailtag("list In {id}") == "{id}\ti3\n"
  })
}

test "init doesn't make a mail folder of another's new/" {
  with_folders(() => {
    expect run_command("init In/new") == nesting_refusal("In/new")
    expect names_in("In/new").is_empty()
  })
}

test "init refuses a link that leads to another folder's cur/" {
  with_folders(() => {
    make_symlink("In/cur", "Link")
    expect run_command("init Link") == nesting_refusal("Link") and names_in("In/cur").is_empty()
  })
}

type DirectoryName = tmp | new | cur | other
type Below = List<DirectoryName> where it.size <= 3
type Spelling = plain | slash | dot | absolute | detour

data Init { below: Below, spelling: Spelling }
type Inits = List<Init> where it.size <= 12

// Returns each new/ or cur/ among these directories that's a mail folder, and is in one.
fn nested_among(directories: Set<Text>) -> Set<Text> {
  folders = directories.keys()
    .filter(path => ["tmp", "new", "cur"].all(name => directories.has("{path}/{name}")))

  Set.of(folders.filter(inner => folders.any(outer => ["{outer}/new", "{outer}/cur"].has(inner))))
}

// Runs each init, and checks it against a plain set of directories.
fn check_inits(inits: [Init]) {
  with_folders(() => {
    write_file("Box/.keep", "")
    var directories = Set<Text>()
    for init in inits {
      var path = "Box/Mail", after = copy directories
      after.add(path)
      for name in init.below {
        path.add("/{name}")
        after.add(path)
      }

      for name in ["tmp", "new", "cur"] { after.add("{path}/{name}") }
      spelled = match init.spelling {
        :plain => path
        :slash => "{path}//"
        :dot => "{path}/."
        :absolute => "/here/{path}"
        :detour => "In/../{path}"
      }

      is_refused = not nested_among(after).is_empty()
      expect run_command("init {spelled}").exit_code == if is_refused { 1 } else { 0 }
      if not is_refused { directories = after }
      made = main_host().run_function(() => io.walk("Box", _ => true).map(entry => entry.name))
      expect Set.of(made.filter(name => name != ".keep").map(name => "Box/{name}")) == directories
    }
  })
}

test "init refuses just what would nest a folder in new/ or cur/, and makes nothing" (
  inits: Inits,
) {
  check_inits(inits)
}

test "init refuses to finish a nested folder, whichever directory is the last" {
  spelling = each(Spelling.all)
  paths: List<List<Below>> = [
    [[:new], []],
    [[:cur], [:new], [:tmp, :other]],
    [[:tmp], [:new, :other], [:cur]],
    [[], [:cur, :other], [:cur]],
    [[], [:new, :tmp], [:new, :new], [:new, :cur, :other]],
  ]

  check_inits(each(paths).map(below => Init { below, spelling }))
}
