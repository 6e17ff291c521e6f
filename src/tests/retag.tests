// `retag`.
import file_details
import tasks
import server/scenarios { CommandResult, main_host, power_loss, run_command, write_file }
import ./helpers/fixtures {
  alphabet, fill, numbered, with_folders, with_sales_mailbox, with_traveler, write_folder,
}
import ./helpers/machine { give_to_her, mailtag, on_new_machine, refusal, tree_of }
import ./helpers/neighbors { run_beside_mover, run_beside_reader }

with scenarios

test "retag renames a tag in every folder, and prints just the messages that changed" {
  with_sales_mailbox(() => {
    expect run_command("retag Mail m1 m7 --add stray") == refusal("no such message: m7")
    many = numbered("t", 1, 25).sorted().join("\t")
    expect mailtag("retag Mail --tag lead --remove lead --add prospect").lines() == [
      "Mail\tm1\tprospect",
      "Mail\tm2\tcall back\tprospect",
      "Mail/Deals/Won\tm5\tcall back\tprospect",
      "Mail/Deals/Won\tm6\tprospect\t{many}",
    ]

    // The new name has a blank letter in Mail, and its old one in Won.
    expect mailtag("find Mail m9 m6 Mail/.Sent/cur/m2:2,S m5 m9 --paths").lines() == [
      "Mail/cur/m2,U=5:2,Sac",
      "Mail/new/m9",
      "Mail/Deals/Won/cur/m5:2,Sa",
      "Mail/Deals/Won/cur/m6:2,{alphabet}",
    ]

    expect mailtag("retag Mail m4 m9 --add done --remove prospect") == "Mail\tm9\tdone\n"
    expect mailtag("retag Mail --tag lead --remove lead") == ""
  })
}

test "a retag that chooses or changes nothing, or contradicts itself, is a bad command line" {
  with_sales_mailbox(() => {
    arguments = each("--add x", "m1", "--without x", "m1 --add x --add y --remove y", "m1 --add ''")
    expect run_command("retag Mail {arguments}").exit_code == 2
  })
}

test "a missing message or another user's folder is refused before any folder changes" {
  with_sales_mailbox(() => {
    write_file("Mail/mailtag-moving", "")
    command = each("retag Mail --add fresh", "gather Mail Mail/Calls")
    is_hers = each(false, true)
    if is_hers { give_to_her("Mail/Deals/Won") }

    before = tree_of("Mail")
    expect run_command("{command} m1 {if is_hers { "" } else { "gone" }}") == refusal(
      if is_hers { `"Mail/Deals/Won" belongs to another user` } else { "no such message: gone" }
    )
    expect tree_of("Mail") == before and mailtag("find Mail --tag t1").contains("m6")
  })
}

test "a retag that fails partway prints the folders that it finished" {
  with_sales_mailbox(() => {
    main_host().run_function(() => file_details.chmod("Mail/Deals/Won", 0o500))
    result = run_command("retag Mail m9 m5 --add fresh")
    expect result.exit_code == 1 and result.stdout == "Mail\tm9\tfresh\n"
  })
}

// Runs a scene on a mailbox whose folders have the tag `old` in each of the ways that they can.
fn with_old_tag<T>(scene: fn() -> T) -> T {
  on_new_machine(() => {
    write_folder("Box", ["old", "kept"], ["cur/roomy:2,Sab", "cur/other:2,b"])
    write_folder("Box/Full", ["old"] + numbered("t", 1, 25), [
      "cur/full:2,{alphabet}",
      "cur/only:2,a",
    ])
    write_folder("Box/Side", [], ["new/side"])
    write_file("Box/Side/mailtag-side.json", `{"tags_by_message":{"side":["old"]}}`)
    scene()
  })
}

test "of three tools that take one tag away, just one prints each message" {
  with_old_tag(() => {
    boxes: List<Text> = ["Box", "Box/Full", "Box"]
    results = simulate(
      only: [],
      () => tasks.map(boxes, box => run_command("retag {box} --tag old --remove old")),
    )

    expect results.all(result => result.exit_code == 0)
    ids = results.flat_map(
      result => result.stdout.lines().map(line => "{line.split('\t').list()[1]}")
    )
    expect ids.sorted() == ["full", "only", "roomy", "side"]
  })
}

test "retag meets a message just once, whenever and wherever it's moved" {
  set_time_limit(120s)
  with_traveler((home, other) => {
    expect run_beside_mover("retag Box --tag todo --add seen", home, other).lines().size == 1
    lines = mailtag("find Box").lines()
    expect lines.size == 1 and lines[0].ends_with("\tm\tseen\ttodo")
  })
}

test "a reader may rename every message at any point in a rename of a tag" {
  set_time_limit(120s)
  with_folders(() => {
    fill("In", "i")
    expected = mailtag("find In --tag i0").replace("\ti0", "\tfresh")
    result = run_beside_reader("retag In --tag i0 --remove i0 --add fresh")
    expect result == CommandResult { stdout: expected }
      and mailtag("find In --tag fresh") == expected
  })
}

test "however a rename is interrupted, no message has neither name, and a second run finishes it" {
  set_time_limit(300s)
  rename = "retag Box --tag old --remove old --add new{each("", " --add newer --remove t9")}"
  finished = with_old_tag(() => {
    _ = mailtag(rename)
    [mailtag("find Box"), mailtag("find Box --paths")]
  })

  with_old_tag(() => {
    before = mailtag("find Box").lines()
    _ = simulate(() => run_command(rename))
    if each(false, true) { power_loss() }

    now = mailtag("find Box").lines()
    expect now.size == before.size
    for at, line in now {
      tags = Set.of(line.split('\t').list())
      expect [before[at], finished[0].lines()[at]].any(
        whole => whole.split('\t').all(tag => tags.has(tag))
      )
    }

    _ = mailtag(rename)
    power_loss()
    expect [mailtag("find Box"), mailtag("find Box --paths")] == finished
  })
}
