// Folders that are renamed or replaced during a command.
import server/scenarios { CommandResult, main_host, start_command, write_file }
import ./helpers/fixtures {
  make_by_hand, tagged_delivery, with_delivered, with_full_folders, write_folder,
}
import ./helpers/machine { mailtag, on_new_machine, rename, start_waiting, tree_of }
import ./helpers/neighbors { interrupt, interrupt_call }

with scenarios

test "retag doesn't skip a folder in silence, whenever that's renamed" {
  on_new_machine(() => {
    for name in ["A", "B"] { write_folder("Mail/{name}", ["lead"], ["cur/{name}:2,a"]) }
    result = interrupt(
      "retag Mail --tag lead --remove lead --add prospect",
      last_tried: 300,
      () => rename("Mail/A", "Mail/C"),
    )

    expect result.exit_code == 1 or mailtag("list Mail/C") == "A\tprospect\n"
  })
}

// Moves a folder, or a directory above one, within the mailbox Box. The search may have passed its
// old place, its new one, both or neither.
fn rearrange(way: Int) {
  match way {
    0 => rename("Box/P/A", "Box/P/C")
    1 => rename("Box/P/A", "Box/Q/A")
    2 => rename("Box/Q/B", "Box/P/B")
    3 => rename("Box/P", "Box/Q/B/P")
    4 => {
      write_file("Box/Q/New/.keep", "")
      rename("Box/P/A", "Box/Q/New/A")
    }
    else => {
      rename("Box/P", "Box/R")
      rename("Box/Q", "Box/P")
    }
  }
}

fn ids_in(lines: Str) -> List<Text> {
  lines.lines().map(line => "{line.split('\t').list()[1]}").sorted()
}

test "however and whenever folders are renamed, a command deals with each just once, or fails" {
  set_time_limit(300s)
  way = each(0..6)
  (arguments, done) = each(
    ("find Box", "find Box"),
    ("retag Box --tag lead --add seen", "find Box --tag seen"),
    ("gather Box Box/To --tag lead", "find Box/To"),
  )

  on_new_machine(() => {
    write_folder("Box/P/A", ["lead"], ["cur/a:2,a"])
    write_folder("Box/Q/B", ["lead"], ["cur/b:2,a"])
    write_folder("Box/To", [], [])
    result = interrupt(arguments, last_tried: 400, () => rearrange(way))
    if result.exit_code != 1 {
      expect result.exit_code == 0 and ids_in(result.stdout) == ["a", "b"]
      expect ids_in(mailtag(done)) == ["a", "b"]
    }

    expect ids_in(mailtag("find Box --tag lead")) == ["a", "b"]
  })
}

test "a delivery doesn't take its letters from a folder that has replaced its own" {
  with_full_folders(() => main_host().run_function(() => {
    sender = start_waiting("deliver In --tag o3")
    rename("In", "Old")
    rename("Out", "In")
    before = tree_of("In")
    sender.close_input()
    expect sender.wait_for_exit(10s) == 0 and tree_of("In") == before
    expect mailtag("list Old --tag o3") == "{sender.stdout().trim()}\to3\n"
  }))
}

// Returns none if the command hangs.
fn run_briefly(arguments: Str) -> CommandResult? {
  process = start_command(arguments, piped_input: "hello".bytes)
  exit_code = try process.wait_for_exit(5s)
  CommandResult { exit_code, stdout: process.stdout(), stderr: process.stderr() }
}

fn replace_inbox() {
  rename("In", "Old")
  make_by_hand("In")
}

test "mail arrives in one of the two folders, with its tags, whenever its folder is replaced" {
  with_full_folders(() => {
    before = mailtag("find .").replace("./In", "./Old")
    result =
      interrupt_call(250, () => run_briefly(tagged_delivery), replace_inbox) else panic("it hangs")
    expect result.exit_code == 0 and mailtag("find . --without lead") == before
    expect mailtag("find . --tag lead").cut('\t').1 == with_delivered("", result.stdout)
  })
}

test "no command hangs or loses a tag, however and whenever its folder is replaced" {
  set_time_limit(300s)
  arguments = each("add In fresh i-plain", "list In", "move In Out i-all", "retag In i-all --add x")
  is_whole = each(true, false)
  with_full_folders(() => {
    before = mailtag("list In i-all")
    result = interrupt_call(
      250,
      () => run_briefly(arguments),
      () => if is_whole {
        replace_inbox()
      } else {
        rename("In/tmp", "In/old-tmp")
        write_file("In/tmp/.keep", "")
      },
    )

    expect result is some(ended) and ended.exit_code <= 1
    expect mailtag("find . i-all").replace("\tx", "").ends_with(before)
  })
}
