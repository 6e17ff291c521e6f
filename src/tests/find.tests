// `find`, and the search for a mailbox's folders, which `retag` and `gather` share.
import file_details
import io
import system
import unix
import server/scenarios { main_host, run_command, write_file }
import ./helpers/fixtures { with_folders, with_sales_mailbox, with_traveler, write_folder }
import ./helpers/machine { mailtag, make_symlink, refusal, rename, start_waiting }
import ./helpers/neighbors { flag_every_message, interrupt, run_beside_mover }

with scenarios

test "find prints the chosen messages of every folder" {
  with_sales_mailbox(() => {
    expect mailtag("find Mail/ --tag 'call back' --without done")
      == "Mail\tm2\tcall back\tlead\nMail/.Sent\tm3\tcall back\nMail/Deals/Won\tm5\tcall back\tlead\n"
    expect mailtag("find Mail// m9 Mail/cur/m4,U=1:2, m9")
      == "Mail\tm9\nMail/.Sent\tm4\tcall back\tdone\n"
    expect mailtag("find ./Mail/Deals --without t1") == "./Mail/Deals/Won\tm5\tcall back\tlead\n"
    expect mailtag("find Mail/./Deals/./ m5").starts_with("Mail/./Deals/./Won\tm5\t")
    expect mailtag("find Mail m9 --tag lead") == ""
    expect run_command("find Mail m1 m7") == refusal("no such message: m7")
  })
}

test "each folder's copy of a message is judged by its own tags" {
  with_sales_mailbox(() => {
    write_file("Mail/Calls/new/m1", "")
    expect mailtag("find Mail m1") == "Mail\tm1\tlead\nMail/Calls\tm1\n"
    expect mailtag("find Mail m1 --without lead") == "Mail/Calls\tm1\n"
  })
}

test "find sorts by the bytes of a folder's whole name" {
  with_folders(() => {
    for name in ["a/b", "a-b", "a", "B", "é"] { write_folder("Box/{name}", [], ["new/m"]) }
    expect mailtag("find Box") == "Box/B\tm\nBox/a\tm\nBox/a-b\tm\nBox/a/b\tm\nBox/é\tm\n"
  })
}

test "find --paths prints every file of a message, by folder, id and path" {
  with_folders(() => {
    write_folder("Box", ["x"], ["new/a", "cur/a:2,a", "cur/a,U=1:2,", "cur/a+:2,a", "cur/b:2,"])
    write_folder("Box/A", ["x"], ["cur/a:2,a"])
    main_host().run_function(() => file_details.make_hard_link("Box/new/a", "Box/cur/a:2,S"))
    expect mailtag("find Box/ --tag x --paths").lines() == [
      "Box/cur/a,U=1:2,",
      "Box/cur/a:2,S",
      "Box/cur/a:2,a",
      "Box/new/a",
      "Box/cur/a+:2,a",
      "Box/A/cur/a:2,a",
    ]
  })
}

test "find --paths prints one path for a file, whenever a reader renames it" {
  with_folders(() => {
    write_folder("Box", [], ["new/one", "cur/two:2,S", "cur/two,U=1:2,S"])
    paths = interrupt("find Box --paths", () => flag_every_message("Box")).stdout.lines()
    expect paths.size == 3 and paths.count(path => path.contains("one")) == 1
    expect paths.count(path => path.contains("U=1")) == 1
  })
}

test "a mailbox has no linked or half-made folders, but has those below a plain cur" {
  with_folders(() => {
    write_file("In/new/outside", "")
    write_folder("Box/cur/A", [], ["new/inside"])
    write_file("Box/Half/new/early", "")
    make_symlink("../In", "Box/Out")
    make_symlink("cur/A", "Box/Again")
    expect mailtag("find Box") == "Box/cur/A\tinside\n"
    expect run_command("find Box/Half") == refusal(`"Box/Half" has no mail folder`)
    expect run_command("find Gone") == refusal(`"Gone": no such file or folder`)
  })
}

test "a search that can't watch a directory fails, and one whose events were lost starts again" {
  with_sales_mailbox(() => {
    expected = mailtag("find Mail")
    Watch.read.answer_next(:ok([unix.Change { id: -1, kind: :events_lost }]))
    expect mailtag("find Mail") == expected

    Watch.add.answer_next(:failed(:full))
    expect run_command("find Mail").stderr.contains("can't watch")
  })
}

test "find waits for a folder that was made while it waited for another" {
  with_traveler((home, other) => main_host().run_function(() => {
    first = io.lock(system.any_path("{other}/"))
    finder = start_waiting("find Box")
    write_folder("Box/New", [], [])
    new = io.lock("Box/New/")
    _ = take first
    expect finder.wait_for_exit(10s) is none

    // The new folder's holder now takes the message, as a move would.
    rename(system.any_path("{home}/cur/m:2,a"), "Box/New/cur/m:2,")
    _ = take new
    expect finder.wait_for_exit(10s) == 0 and finder.stdout() == "Box/New\tm\n"
  }))
}

test "a folder may be deleted while find waits" {
  with_traveler((home, other) => main_host().run_function(() => {
    lock = io.lock(system.any_path("{home}/"))
    finder = start_waiting("find Box")
    io.remove_tree(system.any_path(other))
    _ = take lock
    expect finder.wait_for_exit(10s) == 0 and finder.stdout() == "{home}\tm\ttodo\n"
  }))
}

test "find meets a message just once, whenever and wherever it's moved" {
  set_time_limit(120s)
  with_traveler((home, other) => {
    lines = run_beside_mover("find Box --tag todo", home, other).lines()
    expect lines.size == 1 and lines[0].ends_with("\tm\ttodo")
  })
}
