// Runs the real main on a simulated machine, and looks at that machine's files.
import file_details
import io
import system
import server/scenarios {
  CommandResult, HostProcess, main_host, read_file, run_command, start_command,
}
import /src/main

// Runs a scene on a machine that has no files, and returns what the scene does. To compare two
// runs, give each a machine, and compare what they return.
pub fn on_new_machine<T>(scene: fn() -> T) -> T {
  var outcome: T? = none
  scenarios.run(main.main, autostart: false, () => { outcome = scene() })
  outcome else panic("the scene has run")
}

// Runs a command that has to succeed, and returns what it printed.
pub fn mailtag(arguments: Str, input: Str = "") -> Text {
  result = run_command(arguments, input: input)
  expect result.stderr == "" and result.exit_code == 0
  result.stdout
}

pub fn refusal(reason: Str) -> CommandResult {
  CommandResult { exit_code: 1, stderr: "mailtag: {reason}\n" }
}

// Starts a command, and checks that it's kept waiting.
pub fn start_waiting(arguments: Str) -> HostProcess {
  process = start_command(arguments)
  expect process.wait_for_exit(10s) is none
  process
}

// Returns all that the commands can show of In and Out.
pub fn tags_and_letters() -> List<Text> {
  ["list In", "list Out", "legend In", "legend Out"].map(command => mailtag(command))
}

pub data LegendRow { has_letter: Bool, count: Int, tag: Text }

pub fn legend_of(folder: Str) -> List<LegendRow> {
  mailtag("legend {folder}").lines().map(line => {
    [letter, count, tag] = line.split('\t').list() else panic("a row has three cells")
    LegendRow { has_letter: letter != "-", count: count.to_int() else panic("no count"), tag }
  })
}

pub fn names_in(folder: Path) -> List<Text> {
  main_host().run_function(() => io.list_names(folder))
}

pub fn notes_in(folder: Path) -> List<Text> {
  names_in(folder).filter(name => name.starts_with("mailtag-note-"))
}

// Returns what each of a folder's message files says, sorted.
pub fn contents_of(folder: Str) -> List<Text> {
  ["new", "cur"]
    .flat_map(place => names_in("./{folder}/{place}").map(name => {
      read_file("{folder}/{place}/{name}") else panic("it was just listed")
    }))
    .sorted()
}

// Every name below a folder, with its owner, its mode and any contents.
pub fn tree_of(top: Path) -> List<Text> {
  main_host().run_function(() => {
    folder = io.Folder.open_to_read(top)
    folder.walk(enter: _ => true).map(entry => {
      details = file_details.metadata_in(folder, entry.name) else panic("it was just listed")
      contents = if details.kind is :file { folder.read_text(entry.name) } else { "" }
      "{entry.name} {details.user} {details.mode} {contents}"
    })
  })
}

pub fn rename(from: Path, to: Path) { main_host().run_function(() => io.rename(from, to)) }

pub fn make_symlink(target: Path, at: Path) {
  main_host().run_function(() => file_details.make_symlink(target, at))
}

pub fn put_out_on_another_disk() { main_host().edit_disk(disk => disk.mount("Out")) }

// The test is repeated with Out on the same disk as In, and on another.
pub fn maybe_put_out_on_another_disk() {
  if each(false, true) { put_out_on_another_disk() }
}

pub const her = 1001  // the user whose mail it is

// Gives a folder, and all that's in it, to her. The commands run as root.
pub fn give_to_her(path: Path) {
  main_host().run_function(() => {
    folder = io.Folder.open_to_edit(path)
    for name in [""] + folder.walk(enter: _ => true).map(entry => entry.name) {
      file_details.set_metadata(folder, name, user: her, group: her)
    }

    io.sync_tree(path)
  })
}

pub fn owners_in(path: Path) -> List<Int> {
  main_host().run_function(() => {
    folder = io.Folder.open_to_read(path)
    folder.list_names().filter_map(name => file_details.metadata_in(folder, name)?.user)
  })
}

pub fn is_all_hers(folder: Path) -> Bool {
  ["", "/new", "/cur"].all(
    below => owners_in(system.any_path("{folder}{below}")).all(user => user == her)
  )
}
