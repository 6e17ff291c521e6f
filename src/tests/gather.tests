// `gather`.
import server/scenarios { CommandResult, main_host, power_loss, read_file, run_command, write_file }
import ./helpers/fixtures { fill, with_folders, with_sales_mailbox, with_traveler, write_folder }
import ./helpers/machine { mailtag, make_symlink, names_in, on_new_machine, refusal, tree_of }
import ./helpers/neighbors { flag_every_message, interrupt, run_beside_mover }

with scenarios

test "gather moves the chosen messages, and prints them under the mailbox's name for the target" {
  with_sales_mailbox(() => {
    _ = mailtag("retag Mail --tag lead --remove lead --add prospect")
    make_symlink("Mail/Calls", "Shortcut")
    to = each("./Mail/Calls/", "Mail/Deals/../Calls", "Shortcut", "/here/Mail/Calls")
    expect mailtag("gather Mail {to} --tag 'call back' --without done").lines() == [
      "Mail/Calls\tm2\tcall back\tprospect",
      "Mail/Calls\tm3\tcall back",
      "Mail/Calls\tm5\tcall back\tprospect",
    ]

    expect mailtag("retag Mail m4 m3 m9 --add done --remove prospect")
      == "Mail\tm9\tdone\nMail/Calls\tm3\tcall back\tdone\n"
    expect mailtag("gather Mail {to} m2") == ""
  })
}

test "gather needs a choice, and a target in the mailbox" {
  with_sales_mailbox(() => {
    expect run_command("gather Mail Mail/Calls").exit_code == 2
    to = each("Mail", "Mail/Calls", "Mail/Deals", "Mail/tmp/Old", "Mail/Deals/Won/cur", "Gone")
    result = run_command("gather Mail/Deals {to} --tag none")
    expect result.exit_code == 1
    expect result.stderr.replace(`"`, "")
      == "mailtag: {to} isn't one of the folders of Mail/Deals\n"
  })
}

fn with_twins(scene: fn()) {
  on_new_machine(() => {
    write_folder("Box/A", ["x", "go"], ["cur/a:2,b", "cur/twin:2,Rab"])
    write_folder("Box/B", ["go", "y"], ["cur/twin:2,Sab"])
    write_folder("Box/C", ["go"], ["cur/z:2,a"], contents: "z two\n")
    write_folder("Box/To", ["go"], ["cur/here:2,a"])
    write_file("Box/B/cur/z:2,b", "z one\n")
    scene()
  })
}

const gathered_twins = "Box/To\ta\tgo\nBox/To\ttwin\tgo\tx\ty\nBox/To\tz\tgo\n"

test "gather joins identical copies, and refuses different ones if both are chosen" {
  with_twins(() => {
    expect run_command("gather Box Box/To a twin z")
      == refusal("a different message is already called z")
    expect mailtag("gather Box Box/To --tag go") == gathered_twins
    expect names_in("Box/To/cur") == ["a:2,a", "here:2,a", "twin:2,RSabc", "z:2,a"]
    expect mailtag("find Box --without go") == "Box/B\tz\ty\n"
  })
}

test "a message that's joined with the target's copy is printed once, with the tags of both" {
  with_twins(() => {
    write_file("Box/To/new/a", "")
    _ = mailtag("add Box/To {each("go", "x")} a")
    printed = mailtag("gather Box Box/To a --tag go")
    expect printed.contains("\tgo")
      and printed == mailtag("find Box a")
      and printed.lines().size == 1
  })
}

test "whatever gather refuses, it changes no folder first" {
  with_twins(() => {
    write_file("Box/A/mailtag-moving", "")
    reason = match each(0..6) {
      0 => {
        write_file("Box/To/new/z", "other")
        "different"
      }
      1 => {
        write_file("Box/C/new/z", "other")
        "different"
      }
      2 => {
        write_file("Box/C/cur/twin:2,a", "other")
        "different"
      }
      3 => {
        write_file("Box/C/cur/odd:2,aq", "")
        "isn't in its legend"
      }
      4 => {
        make_symlink("../dovecot-keywords", "Box/C/cur/link:2,a")
        "symbolic link"
      }
      else => {
        make_symlink("../../C/cur/z:2,a", "Box/To/new/z")
        "link"
      }
    }

    before = tree_of("Box")
    result = run_command("gather Box Box/To --tag go")
    expect result.exit_code == 1 and result.stdout == "" and result.stderr.contains(reason)
    expect tree_of("Box") == before
  })
}

test "tags that come from different folders compete for letters together" {
  with_folders(() => {
    fill("Out", "o")
    write_folder("Out/A", ["early", "common"], ["cur/m1:2,a", "cur/m2:2,b"])
    write_folder("Out/B", ["common", "late"], ["cur/m3:2,a", "cur/m4:2,b"])
    _ = mailtag("gather Out Out m1 m2 m3 m4")
    rows = mailtag("legend Out").lines()
    expect rows.has("h\t2\tcommon") and rows.has("a\t1\tearly") and rows.has("-\t1\tlate")
  })
}

test "gather meets a message just once, whenever and wherever it's moved" {
  set_time_limit(120s)
  with_traveler((home, other) => {
    _ = mailtag("init Box")
    expect run_beside_mover("gather Box Box --tag todo", home, other) == "Box\tm\ttodo\n"
    expect mailtag("find Box") == "Box\tm\ttodo\n"
  })
}

test "a reader may rename every message at any point in a gather" {
  set_time_limit(120s)
  with_twins(() => {
    result = interrupt("gather Box Box/To --tag go", last_tried: 600, () => {
      for folder in ["A", "B", "C", "To"] { flag_every_message("Box/{folder}") }
    })

    expect result == CommandResult { stdout: gathered_twins }
    expect mailtag("find Box/To --paths").lines().all(path => path.has('F'))
  })
}

test "whatever fails in a gather, no message or tag is lost, and a second run finishes it" {
  set_time_limit(300s)
  with_twins(() => {
    if each(false, true) { main_host().edit_disk(disk => disk.mount("Box/C")) }
    before = mailtag("find Box").lines()
    _ = simulate(() => run_command("gather Box Box/To --tag go"))
    if each(false, true) { power_loss() }

    now = mailtag("find Box").lines()
    expect now.all(line => before.has(line) or gathered_twins.lines().has(line))
    _ = mailtag("gather Box Box/To --tag go")
    power_loss()
    expect mailtag("find Box --without none").replace("Box/To\there\tgo\n", "")
      == "Box/B\tz\ty\n{gathered_twins}"
    expect read_file("Box/To/cur/z:2,a") == "z two\n"
  })
}
