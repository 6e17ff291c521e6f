// Commands that run at once: they take turns, and none deadlocks or is kept out.
import io
import tasks
import unix
import server/scenarios {
  CommandResult, HostProcess, check_concurrent, main_host, run_command, set_disk_fault,
  start_command, write_file,
}
import ./helpers/fixtures {
  Writer, make_by_hand, reads, with_folders, with_full_folders, write_folder, writer_commands,
}
import ./helpers/machine { mailtag, names_in, on_new_machine, rename, start_waiting }
import ./helpers/neighbors { while_busy }

with scenarios

test "two commands at once act as if one ran after the other" (first: Writer, second: Writer) {
  set_time_limit(300s)
  with_full_folders(() => check_concurrent(first.arguments, second.arguments, reads: reads))
}

test "a reader never sees half of a change" (writer: Writer, reads_first: Bool) {
  with_full_folders(() => if reads_first {
    check_concurrent("list In", writer.arguments, reads: reads)
  } else {
    check_concurrent(writer.arguments, "list In", reads: reads)
  })
}

test "a command on the mailbox and another at once act as if one ran after the other" {
  set_time_limit(300s)
  commands: List<Text> = [
    "find . --tag i7",
    "retag . --tag i7 --remove i7 --add o7",
    "gather . Out --tag i7",
  ]

  first = each(commands)
  second = each(commands + ["move In Out i-all", "add In i7 i-plain", "retag In i-all --remove i7"])
  with_full_folders(() => check_concurrent(first, second, reads: reads))
}

test "tidy and another command at once act as if one ran after the other" {
  set_time_limit(300s)
  other = each(writer_commands + ["tidy In", "list In", "legend In"])
  (first, second) = each(("tidy In", other[..]), (other[..], "tidy In"))
  with_full_folders(() => {
    // Tidying will pass the letter h from i7 to this tag.
    write_file(
      "In/mailtag-side.json",
      `{"tags_by_message":{"i-all":["common"],"i-most":["common"]}}`,
    )
    check_concurrent(first, second, reads: reads + ["legend In"])
  })
}

test "three tools that add different tags to one message all succeed" {
  with_full_folders(() => {
    results =
      simulate(only: [], () => tasks.map_index(3, n => run_command("add In new{n} i-plain")))
    expect results.all(result => result == CommandResult {})
    expect mailtag("list In i-plain") == "i-plain\tnew0\tnew1\tnew2\n"
  })
}

test "readers share a folder, but one that comes after a waiting writer waits behind it" {
  with_folders(() => main_host().run_function(() => {
    write_file("In/new/one", "")
    first_reader = io.lock("In/", shared: true)
    expect start_command("list In").wait_for_exit(10s) == 0

    writer = start_waiting("add In urgent one")
    late_reader = start_waiting("list In")
    _ = take first_reader
    expect writer.wait_for_exit(10s) == 0 and late_reader.wait_for_exit(10s) == 0
    expect late_reader.stdout() == "one\turgent\n"
  }))
}

test "opposite moves that wait for one folder don't deadlock" {
  with_full_folders(() => main_host().run_function(() => {
    lock = io.lock("./{each("In", "Out")}/")
    commands =
      each(["move In Out i-all", "move Out In o-all"], ["move Out In o-all", "move In Out i-all"])

    movers = commands.map(command => start_waiting(command))
    _ = take lock
    expect movers.all(mover => mover.wait_for_exit(1m) == 0)
  }))
}

test "a new folder that comes first in the order of locks doesn't deadlock find with a move" {
  on_new_machine(() => main_host().run_function(() => {
    for folder in ["Early", "Box/A", "Box/B"] { write_folder(folder, [], ["new/m"]) }
    expect io.stat("Early") is some(early) and io.stat("Box/A") is some(a) and early.inode < a.inode

    lock = io.lock("Box/B/")
    finder = start_waiting("find Box")
    rename("Early", "Box/Early")
    mover = start_waiting("move Box/Early Box/A m")
    _ = take lock
    expect mover.wait_for_exit(1m) == 0 and finder.wait_for_exit(1m) == 0
    expect finder.stdout() == "Box/A\tm\nBox/B\tm\n"
  }))
}

test "commands on mailboxes inside each other don't deadlock, even if a tmp is a mail folder" {
  on_new_machine(() => main_host().run_function(() => {
    // Folders are locked in the order in which they're made here.
    for folder in ["Drafts", "Box/A", "Box"] { write_folder(folder, ["todo"], ["cur/m:2,a"]) }
    io.remove("Box/tmp")
    io.rename("Drafts", "Box/tmp")

    var commands: List<Text> = [
      "retag Box --tag todo --add seen",
      "retag Box/A --tag todo --add other",
      "move Box/tmp Box m",
      "gather Box Box/A --tag todo",
      "find Box",
    ]

    if each(false, true) { commands.reverse() }
    held: Path = each("Box/", "Box/A/")
    lock = io.lock(held)
    processes = commands.map(command => start_command(command))
    _ = tasks.sleep(10s)
    _ = take lock
    expect processes.all(process => process.wait_for_exit(1m) == 0)
  }))
}

test "a command on the mailbox takes no inotify instance while it waits" {
  with_folders(() => while_busy(() => {
    _ = start_waiting("find .")
    expect Watch.open never called
  }))
}

test "mail arrives while the folder is locked" {
  with_folders(() => main_host().run_function(() => {
    _lock = io.lock("In/")
    writer = start_command("add In urgent gone")
    id = mailtag("deliver In", input: "hello")
    expect names_in("In/new") == [id.trim()] and writer.exit_code() is none
  }))
}

test "a delivery waits a moment for the lock, but never for its input while it has it" {
  with_folders(() => main_host().run_function(() => {
    sender = start_waiting("deliver In --tag lead")
    lock = io.lock("In/", 0s)
    sender.close_input()
    expect sender.wait_for_exit(200ms) is none
    _ = take lock
    expect sender.wait_for_exit(10s) == 0
    expect names_in("In/cur") == ["{sender.stdout().trim()}:2,a"]
  }))
}

test "mail with tags arrives though a reader has the lock, and a writer is waiting for it" {
  with_folders(() => main_host().run_function(() => {
    write_file("In/new/one", "")
    lock = io.lock("In/", shared: true)
    writer = start_waiting("add In urgent one")
    sender = start_command("deliver In --tag lead", piped_input: "hello".bytes)
    expect sender.wait_for_exit(3s) == 0
    _ = take lock
    expect writer.wait_for_exit(10s) == 0
    expect names_in("In/cur") == ["{sender.stdout().trim()}:2,a", "one:2,b"]
  }))
}

test "a command that's waiting goes before every delivery, even one that was there first" {
  with_folders(() => main_host().run_function(() => {
    if each(false, true) { make_by_hand("In/tmp") }
    lock = io.lock("In/")
    is_one_early = each(true, false)
    var senders = List<HostProcess>()
    if is_one_early {
      senders.push(start_command("deliver In --tag x", piped_input: []))
    }

    _ = tasks.sleep(100ms)
    reader = start_command("legend In")
    _ = tasks.sleep(each(100ms, 9s))
    for _ in 0..3 {
      senders.push(start_command("deliver In --tag x", piped_input: []))
    }

    _ = tasks.sleep(100ms)

    _ = take lock
    expect reader.wait_for_exit(1s) == 0 and not reader.stdout().starts_with("a")
    expect senders.all(sender => sender.wait_for_exit(2s) == 0)
    expect mailtag("list In --tag x").lines().size == senders.size
  }))
}

test "however long tagged mail keeps coming, every command ends within a few seconds" {
  set_time_limit(300s)
  commands: List<Text> = [
    "add In x i-plain",
    "list In",
    "move Out In o-plain",
    "retag . i-all --add x",
  ]
  with_full_folders(() => {
    if each(false, true) { make_by_hand("In/tmp") }
    set_disk_fault(:slow(50ms))  // So that there's always a delivery at work, and others waiting.
    end = Clock.monotonic() + 20s
    _ = tasks.map_index(
      21,
      number => while Clock.monotonic() < end {
        if number > 0 {
          _ = mailtag("deliver In --tag i3")
        } else {
          for arguments in commands { expect start_command(arguments).wait_for_exit(3s) == 0 }
        }
      },
    )
  })
}
