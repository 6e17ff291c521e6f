// These tests run the real main on a simulated machine.
import file_details
import io
import server/scenarios {
  CommandResult, main_host, read_file, remove_file, run_command, start_command, write_file,
}
import ./tests/helpers/fixtures {
  TagNumber, alphabet, make_by_hand, numbered, tagged_delivery, with_delivered, with_folders,
  with_full_folders, write_folder, write_legend, writer_commands,
}
import ./tests/helpers/machine {
  LegendRow, legend_of, mailtag, make_symlink, names_in, on_new_machine, put_out_on_another_disk,
  refusal, rename, start_waiting, tags_and_letters, tree_of,
}
import ./tests/helpers/neighbors {
  Fields, flag_every_message, interrupt, interrupt_call, set_fields,
}

with scenarios

type Message = Int where 0 <= it < 4
type Named = List<Message> where 1 <= it.size <= 4  // in any order, and maybe more than once

type Step =
  | add(Named, TagNumber)
  | remove(Named, TagNumber)
  | move(Named)
  | tidy(Message)
  | flag(Message)
  | sync(Message, Fields)
  | retag(Pick, added: FewTags, removed: FewTags)
  | gather(Pick, Message)
  | redeliver(Message, FewTags, is_busy: Bool)  // A reader deletes it, and another takes its place.

type FewTags = List<TagNumber> where it.size <= 3

// The messages that a command on the whole mailbox chooses.
data Pick { named: Named?, tag: TagNumber?, without: TagNumber? }

fn Pick.arguments(self, beliefs: [Belief]) -> Text {
  named = @named.map(them => operands(beliefs, them)) else ""
  tag = @tag.map(number => "--tag t{number}") else ""
  "{named} {tag} --without {@without.map(number => "t{number}") else "unused"}"
}

fn Pick.takes(self, message: Int, belief: Belief) -> Bool {
  (@named is not some(named) or named.any(each => each == message))
    and (@tag is not some(tag) or belief.tags.has("t{tag}"))
    and (@without is not some(without) or not belief.tags.has("t{without}"))
}

type Steps = List<Step> where it.size <= 14

// What the user believes about a message, with no letters in it.
data Belief { id: Text, folder: Text, tags: Set<Text> }

fn believed_listing(beliefs: [Belief], folder: Str) -> Text {
  var listing = ""
  for belief in beliefs.sorted_by(each => each.id[..]) {
    if belief.folder != folder { continue }
    listing.add(belief.id)
    for tag in belief.tags.keys().sorted() { listing.add("\t{tag}") }
    listing.add("\n")
  }

  listing
}

// Returns what `find .` would print for these messages.
fn believed_lines(beliefs: [Belief], is_wanted: fn(Int) -> Bool) -> Text {
  var text = ""
  for folder in ["In", "Out"] {
    for number in List.filled_by(beliefs.size, at => at).sorted_by(at => beliefs[at].id[..]) {
      belief = beliefs[number]
      if belief.folder != folder or not is_wanted(number) { continue }
      text.add((["./{folder}", belief.id] + belief.tags.keys().sorted()).join("\t") + "\n")
    }
  }

  text
}

// Runs a command on the whole mailbox, which should make `change` to each message that it chooses.
fn change_chosen(edit beliefs: List<Belief>, command: Str, pick: Pick, change: fn(edit Belief)) {
  before = copy beliefs
  expect mailtag("find . {pick.arguments(beliefs)}")
    == believed_lines(before, number => pick.takes(number, before[number]))

  for number, edit belief in beliefs {
    if pick.takes(number, belief) { change(edit belief) }
  }

  expect mailtag("{command} {pick.arguments(beliefs)}")
    == believed_lines(beliefs, number => beliefs[number] != before[number])
}

// Puts two messages in a folder, with 26 tags from `first_tag` on, so that letters are short.
fn crowd(edit beliefs: List<Belief>, folder: Str, first_tag: Int) {
  tags = numbered("t", first_tag, first_tag + 25)
  write_legend(folder, tags)
  write_file("{folder}/cur/m{beliefs.size}:2,{alphabet}", "")
  beliefs.push(Belief { id: "m{beliefs.size}", folder, tags: Set.of(tags) })
  write_file("{folder}/cur/m{beliefs.size}:2,abc", "")
  beliefs.push(Belief { id: "m{beliefs.size}", folder, tags: Set.of(tags[..3]) })
}

fn operands(beliefs: [Belief], named: [Message]) -> Text {
  named.map(message => beliefs[message].id).join(" ")
}

// Adds or removes a tag. Naming messages of both folders has to be refused, with no change.
fn change_tag(beliefs: [Belief], verb: Str, tag: Str, named: [Message]) {
  for folder in ["In", "Out"] {
    present = named.filter(message => beliefs[message].folder == folder)
    if named.first_where(message => not present.has(message)) is some(absent) {
      before = mailtag("list {folder}")
      expect run_command("{verb} {folder} {tag} {operands(beliefs, named)}")
        == refusal("no such message: {beliefs[absent].id}")
      expect mailtag("list {folder}") == before
    }

    if present.is_empty() { continue }
    is_new = not legend_of(folder).any(row => row.tag == tag)
    _ = mailtag("{verb} {folder} {tag} {operands(beliefs, present)}")
    if verb == "add" and is_new {
      expect legend_of(folder).any(row => row.tag == tag and row.has_letter)
    }
  }
}

fn redeliver(edit belief: Belief, tags: [Text], is_busy: Bool) {
  folder = belief.folder
  for path in mailtag("find {folder} {belief.id} --paths").lines() { remove_file(path) }
  belief.tags = Set.of(tags)
  belief.id = main_host().run_function(() => {
    _lock: io.Lock? = if is_busy { io.lock("./{folder}/") } else { none }
    "{mailtag("deliver {folder} {tags.map(tag => "--tag {tag}").join(" ")}").trim()}"
  })
}

// Every letter is in use, and a tag goes without only if 26 others are at least as common.
fn is_tidy(rows: [LegendRow]) -> Bool {
  rows.all(row => {
    row.count > 0
      and (row.has_letter
        or rows.count(other => other.has_letter and other.count >= row.count) == 26)
  })
}

test "the folders agree with a plain set of tags for each message" (steps: Steps) {
  set_time_limit(120s)
  with_folders(() => {
    var beliefs = List<Belief>()
    crowd(edit beliefs, "In", 0)
    crowd(edit beliefs, "Out", 4)
    for step in steps {
      match step {
        :add(named, tag) => {
          change_tag(beliefs, "add", "t{tag}", named)
          for message in named { beliefs[message].tags.add("t{tag}") }
        }
        :remove(named, tag) => {
          change_tag(beliefs, "remove", "t{tag}", named)
          for message in named { beliefs[message].tags.swap_remove("t{tag}") }
        }
        :move(named) => {
          // Some of the others may be in the target already.
          target = if beliefs[named[0]].folder == "In" { "Out" } else { "In" }
          _ = mailtag("move {beliefs[named[0]].folder} {target} {operands(beliefs, named)}")
          for message in named { beliefs[message].folder = target }
        }
        :tidy(message) => {
          _ = mailtag("tidy {beliefs[message].folder}")
          expect is_tidy(legend_of(beliefs[message].folder))
        }
        :flag(message) => flag_every_message("./{beliefs[message].folder}")
        :sync(message, fields) => set_fields("./{beliefs[message].folder}", fields)
        :retag(pick, added, removed) => {
          options = added.map(tag => "--add t{tag}") + removed.map(tag => "--remove t{tag}")
          command = "retag . {options.join(" ")}"
          if options.is_empty() or added.any(tag => removed.has(tag)) {
            expect run_command("{command} {pick.arguments(beliefs)}").exit_code == 2
          } else {
            change_chosen(edit beliefs, command, pick, (edit belief) => {
              for tag in added { belief.tags.add("t{tag}") }
              for tag in removed { belief.tags.swap_remove("t{tag}") }
            })
          }
        }
        :gather(pick, message) => {
          target = beliefs[message].folder
          change_chosen(edit beliefs, "gather . {target}", pick, (edit belief) => {
            belief.folder = target
          })
        }
        :redeliver(message, tags, is_busy) =>
          redeliver(edit beliefs[message], tags.map(tag => "t{tag}"), is_busy)
      }

      for folder in ["In", "Out"] {
        expect mailtag("list {folder}") == believed_listing(beliefs, folder)
        for row in legend_of(folder) {
          expect row.count
            == beliefs.count(belief => belief.folder == folder and belief.tags.has(row.tag))
        }
      }
    }
  })
}

test "a delivery doesn't take its letters from a folder that has replaced its own" {
  with_full_folders(() => main_host().run_function(() => {
    sender = start_waiting("deliver In --tag o3")
    rename("In", "Old")
    rename("Out", "In")
    before = tree_of("In")
    sender.close_input()
    expect sender.wait_for_exit(10s) == 0 and tree_of("In") == before
    expect mailtag("list Old --tag o3") == "{sender.stdout().trim()}\to3\n"
  }))
}

test "gather doesn't carry off a directory that's in new/ or cur/" {
  on_new_machine(() => {
    write_folder("M/A", [], ["cur/m1:2,S"])
    write_folder("M/B", [], [])
    write_folder("M/A/cur/Old", ["keep"], ["cur/m2:2,Sa"])
    write_file("M/A/new/drafts/notes.txt", "not mail\n")

    expect mailtag("gather M M/B --without keep") == "M/B\tm1\n"
    expect mailtag("list M/A/cur/Old") == "m2\tkeep\n"
    expect read_file("M/A/new/drafts/notes.txt") == "not mail\n"
  })
}

// Directories that look like messages. Some have a message's id, and some a name that it will need.
const decoys: List<Text> = [
  "In/new/drafts",
  "In/cur/Old:2,Sh",
  "In/cur/i-most:2,h",
  "In/cur/i-plain:2,h",
  "Out/new/i-plain",
  "Out/cur/i-plain:2,a",
]

fn make_decoys() {
  for decoy in decoys { write_file("{decoy}/inside", "not mail") }
}

fn are_decoys_in_place() -> Bool {
  decoys.all(decoy => read_file("{decoy}/inside") == "not mail")
}

test "directories in new/ and cur/ make no difference to any command, and stay where they are" {
  is_on_another_disk = each(false, true)
  arguments = each(
    writer_commands + [
      "tidy In",
      "list In drafts",
      "add In x Old",
      "move In Out drafts",
      "move In Out i-plain",
      "find . --paths",
      "retag . --without i7 --add x",
      "gather . Out --without o0",
    ]
  )

  without_decoys = with_full_folders(() => {
    if is_on_another_disk { put_out_on_another_disk() }
    result = run_command(arguments)
    expect not are_decoys_in_place()
    (result, tags_and_letters())
  })

  with_full_folders(() => {
    if is_on_another_disk { put_out_on_another_disk() }
    make_decoys()
    result = run_command(arguments)
    expect are_decoys_in_place() and (result, tags_and_letters()) == without_decoys
  })
}

test "a directory that's made at any point in a command isn't taken for a message" {
  set_time_limit(120s)
  arguments = each("add In fresh i-plain", "find In", "retag In --without i7 --add x")
  alone = with_full_folders(() => (run_command(arguments), tags_and_letters()))
  with_full_folders(() => {
    result = interrupt(arguments, () => write_file("In/cur/Old:2,h/inside", "not mail"))
    expect read_file("In/cur/Old:2,h/inside") == "not mail"
    expect (result, tags_and_letters()) == alone
  })
}

fn nesting_refusal(directory: Str) -> CommandResult {
  refusal("\"{directory}\" can't be both a mail folder and another's new or cur")
}

test "retag doesn't break up a mail folder that's another's new/" {
  with_folders(() => {
    write_folder("Mail", [], ["cur/m1:2,S"])
    make_by_hand("Mail/new")
    write_file("Mail/new/dovecot-keywords", "0 lead\n")
    write_file("Mail/new/cur/m2:2,a", "two\n")

    expect run_command("retag Mail --without done --add todo") == nesting_refusal("Mail/new")
    expect mailtag("list Mail/new") == "m2\tlead\n"
  })
}

test "init doesn't make a mail folder of another's new/" {
  with_folders(() => {
    expect run_command("init In/new") == nesting_refusal("In/new")
    expect names_in("In/new").is_empty()
  })
}

test "a folder whose new/ or cur/ is a mail folder stops every command but init and deliver" {
  with_full_folders(() => {
    inner = "In/{each("new", "cur")}"
    make_by_hand(inner)
    write_file("{inner}/dovecot-keywords", "0 lead\n")
    before = tree_of("In") + tree_of("Out")
    others: List<Text> = [
      "list In",
      "legend In",
      "tidy In",
      "find .",
      "retag . o-all --add x",
      "gather . Out i-all",
    ]

    for arguments in writer_commands + others {
      result = run_command(arguments)
      expect CommandResult { ..result, stderr: result.stderr.replace("./", "") }
        == nesting_refusal(inner)
    }

    expect mailtag("init In") == "" and tree_of("In") + tree_of("Out") == before

    id = mailtag("deliver In --tag i3").trim()
    main_host().run_function(() => io.Folder.open_to_edit(".").remove_tree("{inner}/tmp"))
    expect mailtag("list In {id}") == "{id}\ti3\n"
  })
}

type DirectoryName = tmp | new | cur | other
type Below = List<DirectoryName> where it.size <= 3
type Spelling = plain | slash | dot | absolute | detour

data Init { below: Below, spelling: Spelling }
type Inits = List<Init> where it.size <= 12

// Returns each new/ or cur/ among these directories that's a mail folder, and is in one.
fn nested_among(directories: Set<Text>) -> Set<Text> {
  folders = directories.keys()
    .filter(path => ["tmp", "new", "cur"].all(name => directories.has("{path}/{name}")))

  Set.of(folders.filter(inner => folders.any(outer => ["{outer}/new", "{outer}/cur"].has(inner))))
}

// Runs each init, and checks it against a plain set of directories.
fn check_inits(inits: [Init]) {
  with_folders(() => {
    write_file("Box/.keep", "")
    var directories = Set<Text>()
    for init in inits {
      var path = "Box/Mail", after = copy directories
      after.add(path)
      for name in init.below {
        path.add("/{name}")
        after.add(path)
      }

      for name in ["tmp", "new", "cur"] { after.add("{path}/{name}") }
      spelled = match init.spelling {
        :plain => path
        :slash => "{path}//"
        :dot => "{path}/."
        :absolute => "/here/{path}"
        :detour => "In/../{path}"
      }

      is_refused = not nested_among(after).is_empty()
      expect run_command("init {spelled}").exit_code == if is_refused { 1 } else { 0 }
      if not is_refused { directories = after }
      made = main_host().run_function(() => io.walk("Box", _ => true).map(entry => entry.name))
      expect Set.of(made.filter(name => name != ".keep").map(name => "Box/{name}")) == directories
    }
  })
}

test "init refuses just what would nest a folder in new/ or cur/, and makes nothing" (
  inits: Inits,
) {
  check_inits(inits)
}

test "init refuses to finish a nested folder, whichever directory is the last" {
  spelling = each(Spelling.all)
  paths: List<List<Below>> = [
    [[:new], []],
    [[:cur], [:new], [:tmp, :other]],
    [[:tmp], [:new, :other], [:cur]],
    [[], [:cur, :other], [:cur]],
    [[], [:new, :tmp], [:new, :new], [:new, :cur, :other]],
  ]

  check_inits(each(paths).map(below => Init { below, spelling }))
}

test "init refuses a link that leads to another folder's cur/" {
  with_folders(() => {
    make_symlink("In/cur", "Link")
    expect run_command("init Link") == nesting_refusal("Link") and names_in("In/cur").is_empty()
  })
}

test "retag doesn't skip a folder in silence, whenever that's renamed" {
  on_new_machine(() => {
    for name in ["A", "B"] { write_folder("Mail/{name}", ["lead"], ["cur/{name}:2,a"]) }
    result = interrupt(
      "retag Mail --tag lead --remove lead --add prospect",
      last_tried: 300,
      () => rename("Mail/A", "Mail/C"),
    )

    expect result.exit_code == 1 or mailtag("list Mail/C") == "A\tprospect\n"
  })
}

// Moves a folder, or a directory above one, within the mailbox Box. The search may have passed its
// old place, its new one, both or neither.
fn rearrange(way: Int) {
  match way {
    0 => rename("Box/P/A", "Box/P/C")
    1 => rename("Box/P/A", "Box/Q/A")
    2 => rename("Box/Q/B", "Box/P/B")
    3 => rename("Box/P", "Box/Q/B/P")
    4 => {
      write_file("Box/Q/New/.keep", "")
      rename("Box/P/A", "Box/Q/New/A")
    }
    else => {
      rename("Box/P", "Box/R")
      rename("Box/Q", "Box/P")
    }
  }
}

fn ids_in(lines: Str) -> List<Text> {
  lines.lines().map(line => "{line.split('\t').list()[1]}").sorted()
}

test "however and whenever folders are renamed, a command deals with each just once, or fails" {
  set_time_limit(300s)
  way = each(0..6)
  (arguments, done) = each(
    ("find Box", "find Box"),
    ("retag Box --tag lead --add seen", "find Box --tag seen"),
    ("gather Box Box/To --tag lead", "find Box/To"),
  )

  on_new_machine(() => {
    write_folder("Box/P/A", ["lead"], ["cur/a:2,a"])
    write_folder("Box/Q/B", ["lead"], ["cur/b:2,a"])
    write_folder("Box/To", [], [])
    result = interrupt(arguments, last_tried: 400, () => rearrange(way))
    if result.exit_code != 1 {
      expect result.exit_code == 0 and ids_in(result.stdout) == ["a", "b"]
      expect ids_in(mailtag(done)) == ["a", "b"]
    }

    expect ids_in(mailtag("find Box --tag lead")) == ["a", "b"]
  })
}

// Returns none if the command hangs.
fn run_briefly(arguments: Str) -> CommandResult? {
  process = start_command(arguments, piped_input: "hello".bytes)
  exit_code = try process.wait_for_exit(5s)
  CommandResult { exit_code, stdout: process.stdout(), stderr: process.stderr() }
}

fn replace_inbox() {
  rename("In", "Old")
  make_by_hand("In")
}

test "mail arrives in one of the two folders, with its tags, whenever its folder is replaced" {
  with_full_folders(() => {
    before = mailtag("find .").replace("./In", "./Old")
    result =
      interrupt_call(250, () => run_briefly(tagged_delivery), replace_inbox) else panic("it hangs")
    expect result.exit_code == 0 and mailtag("find . --without lead") == before
    expect mailtag("find . --tag lead").cut('\t').1 == with_delivered("", result.stdout)
  })
}

test "no command hangs or loses a tag, however and whenever its folder is replaced" {
  set_time_limit(300s)
  arguments = each("add In fresh i-plain", "list In", "move In Out i-all", "retag In i-all --add x")
  is_whole = each(true, false)
  with_full_folders(() => {
    before = mailtag("list In i-all")
    result = interrupt_call(
      250,
      () => run_briefly(arguments),
      () => if is_whole {
        replace_inbox()
      } else {
        rename("In/tmp", "In/old-tmp")
        write_file("In/tmp/.keep", "")
      },
    )

    expect result is some(ended) and ended.exit_code <= 1
    expect mailtag("find . i-all").replace("\tx", "").ends_with(before)
  })
}

test "add doesn't tag In's message when it's given the path of another folder's" {
  with_folders(() => {
    write_file("In/new/same", "one\n")
    write_folder("Won", [], ["new/same"], contents: "two\n")
    expect run_command("add In x Won/new/same") == refusal(`"Won/new/same" isn't a message of In`)
    expect mailtag("find .") == "./In\tsame\n./Won\tsame\n"
  })
}

// Runs a scene in which In has the message `same`, and so do other places.
fn with_same_everywhere<T>(scene: fn() -> T) -> T {
  with_folders(() => {
    write_folder("In", ["x"], ["cur/same:2,a", "cur/first:2,a"], contents: "hers")
    for folder in ["Won", "Inbox", "In/Sub", "In/cur/Old"] {
      write_folder(folder, [], ["new/same"])
    }

    for path in ["In/tmp/same", "In/same", "store/f"] { write_file(path, "other") }
    main_host().run_function(() => {
      for folder in ["Hard", "Links", "Lost"] { io.make_folders("./{folder}") }
      file_details.make_hard_link("In/cur/same:2,a", "Hard/same")
    })

    make_symlink("../../store/f", "In/new/same,U=1")
    make_symlink("../In/cur/same:2,a", "Links/same")
    make_symlink("../In/cur/first:2,a", "Links/same,U=1")
    make_symlink("../Won/new/same", "Links/same,U=2")
    make_symlink("../Gone", "Lost/same")
    make_symlink("Loop", "Loop")
    make_symlink("In", "Alias")
    make_symlink("../Won/new", "In/away")
    scene()
  })
}

fn each_command_on_messages() -> Text { each("add In y", "remove In x", "list In", "move In Out") }

test "a path that leads to any file but a message of the folders is refused, and changes nothing" {
  with_same_everywhere(() => {
    path = each(
      "Won/new/same",
      "/here/Won/new/same",
      "Inbox/new/same",
      "In/../Won/new/same",
      "In/away/same",
      "In/Sub/new/same",
      "In/cur/Old/new/same",
      "In/tmp/same",
      "In/same",
      "Hard/same",
      "Links/same,U=1",
      "Links/same,U=2",
    )

    before = tree_of("In") + tree_of("Out")
    result = run_command("{each_command_on_messages()} first {path}")
    expect result.exit_code == 1 and result.stdout == "" and result.stderr.contains(path)
    expect tree_of("In") + tree_of("Out") == before
  })
}

// Returns how the command ends, and what every folder then has.
fn run_on_message(command: Str, message: Str) -> (CommandResult, Text) {
  with_same_everywhere(() => {
    // A move would refuse the link.
    if command.starts_with("move") { main_host().run_function(() => io.remove("In/new/same,U=1")) }

    (run_command("{command} {message}"), mailtag("find ."))
  })
}

test "a path that leads to a message of the folders, or nowhere, stands for its id" {
  command = each_command_on_messages()
  path = each(
    "In/cur/same:2,a",
    "In/new/same,U=1",
    "/here/In/cur/same:2,a",
    "Won/../In/cur//same:2,a",
    "Alias/cur/same:2,a",
    "Links/same",
    "In/new/same",
    "Won/cur/same:2,S",
    "Gone/same",
    "store/f/same",
    "Lost/same",
    "Loop/same",
  )

  by_id = run_on_message(command, "same")
  expect run_on_message(command, path) == by_id and by_id.0.exit_code == 0
}

test "a move can be repeated with the path that the message has in the target" {
  with_folders(() => {
    write_file("Out/new/one", "")
    expect mailtag("move In Out Out/new/one") == ""
  })
}
