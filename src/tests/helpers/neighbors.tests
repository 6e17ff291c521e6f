// What other programs do to a folder, and ways to have them do it at each point of a command.
import file_details
import io
import sim
import server/scenarios { CommandResult, main_host, run_command, start_command }
import ./machine { mailtag }

// Calls `run`, and runs `interruption` before one of its file operations, or else after them all.
// The test is repeated for each of them. `last_tried` has to be more than there are.
pub fn interrupt_call<T>(
  last_tried: Int,
  run: concurrent fn() -> T,
  interruption: concurrent fn(),
) -> T {
  operation = each(1..=last_tried)
  (result, interrupted) = sim.pause_at_file_operation(operation, 1m, run, _ => interruption())
  if operation == last_tried { expect interrupted is none }  // So no operation was left out.
  if interrupted is none { interruption() }
  result
}

// Runs a command, with `interruption` at each point in turn, as `interrupt_call` does.
pub fn interrupt(
  arguments: Str,
  last_tried: Int = 200,
  interruption: concurrent fn(),
) -> CommandResult {
  interrupt_call(last_tried, () => run_command(arguments), interruption)
}

// Does what a mail reader would, with no lock: it moves every message to cur/ and flags it.
pub fn flag_every_message(folder: Path) {
  main_host().run_function(
    () => for place in ["cur", "new"] {
      for name in io.list_names("{folder}/{place}") {
        (id, flags) = name.cut_text(":2,")
        io.rename("{folder}/{place}/{name}", "{folder}/cur/{id}:2,F{flags else ""}", durable: false)
      }
    }
  )
}

// Some readers flag a message by a link and then an unlink. This is the first half, and returns the
// old names.
pub fn link_flagged_names(folder: Path) -> List<Text> {
  main_host().run_function(() => ["cur", "new"].flat_map(place => {
    io.list_names("{folder}/{place}").map(name => {
      (id, flags) = name.cut_text(":2,")
      file_details.make_hard_link("{folder}/{place}/{name}", "{folder}/cur/{id}:2,F{flags else ""}")
      "{place}/{name}"
    })
  }))
}

fn unlink_names(folder: Path, paths: [Text]) {
  main_host().run_function(() => for path in paths { io.Folder.open_to_edit(folder).remove(path) })
}

// How a reader flags every message, and which part of that falls inside a command.
type Flagging = rename | link | unlink

// Runs a command while a reader flags every message of In. The test is repeated for each way that
// it can do so, at each of the command's file operations.
pub fn run_beside_reader(arguments: Str) -> CommandResult {
  match each(Flagging.all) {
    :rename => interrupt(arguments, () => flag_every_message("In"))
    :link => interrupt(arguments, () => _ = link_flagged_names("In"))
    :unlink => {
      old_names = link_flagged_names("In")
      interrupt(arguments, () => unlink_names("In", old_names))
    }
  }
}

// What a syncer may put between a message's id and its flags.
pub table Fields | text: Str {
  dropped        | ""
  uid            | ",U=5"
  size_first     | ",S=4,U=6"
}

// Does what a mail syncer would, with no lock: it gives every message these fields.
pub fn set_fields(folder: Path, fields: Fields) {
  main_host().run_function(
    () => for place in ["cur", "new"] {
      for name in io.list_names("{folder}/{place}") {
        (stem, flags) = name.cut_text(":2,")
        renamed = "{stem.cut(',').0}{fields.text}{flags.map(them => ":2,{them}") else ""}"
        io.rename("{folder}/{place}/{name}", "{folder}/{place}/{renamed}", durable: false)
      }
    }
  )
}

// Runs a command while the message m is moved, to an old folder or a new one. The test is repeated
// with the move starting at each of the command's file operations. Returns what the command
// printed.
pub fn run_beside_mover(arguments: Str, from: Str, other: Str) -> Text {
  to = each("{other}", "Box/0", "Box/A/New")
  result = interrupt(arguments, last_tried: 300, () => {
    _ = mailtag("init {to}")
    _ = start_command("move {from} {to} m").wait_for_exit(1s)
  })

  expect result.exit_code == 0
  result.stdout
}

// Runs a scene while another tool has the lock of In.
pub fn while_busy(scene: fn()) {
  main_host().run_function(() => {
    _lock = io.lock("In/")
    scene()
  })
}
