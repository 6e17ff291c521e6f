// Messages that are named by their paths.
import file_details
import io
import server/scenarios { CommandResult, main_host, run_command, write_file }
import ./helpers/fixtures { with_folders, write_folder }
import ./helpers/machine { mailtag, make_symlink, refusal, tree_of }

with scenarios

test "add doesn't tag In's message when it's given the path of another folder's" {
  with_folders(() => {
    write_file("In/new/same", "one\n")
    write_folder("Won", [], ["new/same"], contents: "two\n")
    expect run_command("add In x Won/new/same") == refusal(`"Won/new/same" isn't a message of In`)
    expect mailtag("find .") == "./In\tsame\n./Won\tsame\n"
  })
}

// Runs a scene in which In has the message `same`, and so do other places.
fn with_same_everywhere<T>(scene: fn() -> T) -> T {
  with_folders(() => {
    write_folder("In", ["x"], ["cur/same:2,a", "cur/first:2,a"], contents: "hers")
    for folder in ["Won", "Inbox", "In/Sub", "In/cur/Old"] {
      write_folder(folder, [], ["new/same"])
    }

    for path in ["In/tmp/same", "In/same", "store/f"] { write_file(path, "other") }
    main_host().run_function(() => {
      for folder in ["Hard", "Links", "Lost"] { io.make_folders("./{folder}") }
      file_details.make_hard_link("In/cur/same:2,a", "Hard/same")
    })

    make_symlink("../../store/f", "In/new/same,U=1")
    make_symlink("../In/cur/same:2,a", "Links/same")
    make_symlink("../In/cur/first:2,a", "Links/same,U=1")
    make_symlink("../Won/new/same", "Links/same,U=2")
    make_symlink("../Gone", "Lost/same")
    make_symlink("Loop", "Loop")
    make_symlink("In", "Alias")
    make_symlink("../Won/new", "In/away")
    scene()
  })
}

fn each_command_on_messages() -> Text { each("add In y", "remove In x", "list In", "move In Out") }

test "a path that leads to any file but a message of the folders is refused, and changes nothing" {
  with_same_everywhere(() => {
    path = each(
      "Won/new/same",
      "/here/Won/new/same",
      "Inbox/new/same",
      "In/../Won/new/same",
      "In/away/same",
      "In/Sub/new/same",
      "In/cur/Old/new/same",
      "In/tmp/same",
      "In/same",
      "Hard/same",
      "Links/same,U=1",
      "Links/same,U=2",
    )

    before = tree_of("In") + tree_of("Out")
    result = run_command("{each_command_on_messages()} first {path}")
    expect result.exit_code == 1 and result.stdout == "" and result.stderr.contains(path)
    expect tree_of("In") + tree_of("Out") == before
  })
}

// Returns how the command ends, and what every folder then has.
fn run_on_message(command: Str, message: Str) -> (CommandResult, Text) {
  with_same_everywhere(() => {
    // A move would refuse the link.
    if command.starts_with("move") { main_host().run_function(() => io.remove("In/new/same,U=1")) }

    (run_command("{command} {message}"), mailtag("find ."))
  })
}

test "a path that leads to a message of the folders, or nowhere, stands for its id" {
  command = each_command_on_messages()
  path = each(
    "In/cur/same:2,a",
    "In/new/same,U=1",
    "/here/In/cur/same:2,a",
    "Won/../In/cur//same:2,a",
    "Alias/cur/same:2,a",
    "Links/same",
    "In/new/same",
    "Won/cur/same:2,S",
    "Gone/same",
    "store/f/same",
    "Lost/same",
    "Loop/same",
  )

  by_id = run_on_message(command, "same")
  expect run_on_message(command, path) == by_id and by_id.0.exit_code == 0
}

test "a folder whose new/ is a link isn't a mail folder, even if a message's path leads there" {
  with_folders(() => {
    write_file("Out/new/one", "")
    main_host().run_function(() => io.remove("In/new"))
    make_symlink("../Out/new", "In/new")
    expect run_command("list In In/new/one")
      == refusal(`"In" isn't a mail folder: it needs cur, new and tmp`)
  })
}

test "a move can be repeated with the path that the message has in the target" {
  with_folders(() => {
    write_file("Out/new/one", "")
    expect mailtag("move In Out Out/new/one") == ""
  })
}
