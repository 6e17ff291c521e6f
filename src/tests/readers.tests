// Readers and syncers, which rename, link and delete messages with no lock.
import file_details
import io
import server/scenarios { CommandResult, main_host, read_file, remove_file, write_file }
import ./helpers/fixtures { Writer, with_folders, with_full_folders, writer_commands }
import ./helpers/machine {
  contents_of, mailtag, maybe_put_out_on_another_disk, names_in, put_out_on_another_disk, rename,
  tags_and_letters,
}
import ./helpers/neighbors {
  flag_every_message, interrupt, link_flagged_names, run_beside_reader, set_fields,
}

with scenarios

test "a reader may rename every message at any point in an eviction" {
  with_full_folders(() => {
    expected = mailtag("list In").replace("i-plain", "i-plain\tfresh")
    expect interrupt("add In fresh i-plain", () => flag_every_message("In")).exit_code == 0
    expect mailtag("list In") == expected
    expect names_in("In/cur").count(name => name.contains(":2,F")) == 3
  })
}

test "a message may be deleted at any point in an eviction" {
  with_full_folders(() => {
    result = interrupt(
      "add In fresh i-plain",
      () => for name in names_in("In/cur") {
        if name.starts_with("i-all") { remove_file("In/cur/{name}") }
      },
    )

    expect result.exit_code == 0
    expect mailtag("list In --tag fresh") == "i-plain\tfresh\n"
  })
}

test "whenever and however a reader flags messages, a command does what it would have alone" {
  set_time_limit(300s)
  writer = each(Writer.all)
  alone = with_full_folders(() => {
    _ = mailtag(writer.arguments)
    tags_and_letters()
  })

  with_full_folders(() => {
    expect run_beside_reader(writer.arguments) == CommandResult {}
    expect tags_and_letters() == alone
  })
}

test "a removed tag doesn't come back through a link that a reader made meanwhile" {
  with_folders(() => {
    write_file("In/new/one", "")
    _ = mailtag("add In urgent one")
    result = interrupt("remove In urgent one", () => _ = link_flagged_names("In"))
    expect result.exit_code == 0 and mailtag("list In") == "one\n"
  })
}

test "a move leaves no link behind that a reader made meanwhile" {
  with_folders(() => {
    write_file("In/new/one", "")
    result = interrupt("move In Out one", () => _ = link_flagged_names("In"))
    expect result.exit_code == 0 and mailtag("list In") + mailtag("list Out") == "one\n"
  })
}

test "a tag is added though a reader unlinks one of two names meanwhile" {
  with_folders(() => {
    write_file("In/new/one", "")
    main_host().run_function(() => file_details.make_hard_link("In/new/one", "In/cur/one:2,"))
    old_name: Path = each("In/new/one", "In/cur/one:2,")
    result =
      interrupt("add In urgent one", () => main_host().run_function(() => io.remove(old_name)))
    expect result == CommandResult {} and names_in("In/cur") == ["one:2,a"]
  })
}

test "a reader may rename every message at any point in a move" {
  with_full_folders(() => {
    maybe_put_out_on_another_disk()
    expected = mailtag("list In i-all") + mailtag("list Out")
    result = interrupt("move In Out i-all", () => {
      flag_every_message("In")
      flag_every_message("Out")
    })

    expect result.exit_code == 0 and mailtag("list Out") == expected
    expect not mailtag("list In").contains("i-all")
  })
}

test "a flag that's set while a message is copied to another disk goes with it" {
  with_folders(() => {
    put_out_on_another_disk()
    write_file("In/new/one", "hello")
    result = interrupt("move In Out one", () => if not names_in("In/new").is_empty() {
      flag_every_message("In")
    } else {
      flag_every_message("Out")
    })

    expect result.exit_code == 0 and names_in("Out/cur") == ["one:2,F"]
  })
}

test "a tag in the side file stays with a message that a syncer gives a field" {
  with_full_folders(() => {
    write_file("In/cur/m1:2,h", "one")
    _ = mailtag("remove In i7 i-all")
    _ = mailtag("add In fresh i-plain")
    rename("In/cur/m1:2,", "In/cur/m1,U=5:2,")

    expect mailtag("list In --tag i7") == "m1\ti7\n"
    _ = mailtag("tidy In")
    expect mailtag("list In --tag i7") == "m1\ti7\n"
  })
}

test "longer ids still name their messages, in the side file and in a command" {
  with_folders(() => {
    write_file("In/cur/m1,U=5:2,Sa", "one\n")
    write_file("In/cur/m2,S=4,U=6:2,", "two\n")
    write_file("In/dovecot-keywords", "0 urgent\n")
    write_file(
      "In/mailtag-side.json",
      `{"tags_by_message": {"m1": ["acme"], "m2,S=4": ["quote"], "m2,S=4,U=6": ["call back"]}}`,
    )

    expect mailtag("list In") == "m1\tacme\turgent\nm2\tcall back\tquote\n"
    expect mailtag("move In Out m1 In/cur/m2,S=4,U=6:2,") == ""
    expect mailtag("list Out m2,S=4 m1,U=99") == "m2\tcall back\tquote\nm1\tacme\turgent\n"
    expect names_in("Out/cur") == ["m1,U=5:2,Sad", "m2,S=4,U=6:2,bc"]
  })
}

test "a tag that an older side file has under several ids is removed from them all" {
  with_folders(() => {
    write_file("In/cur/m,U=3:2,", "")
    write_file("In/mailtag-side.json", `{"tags_by_message":{"m,U=1":["x","y"],"m":["y","x","z"]}}`)
    _ = mailtag("remove In x m")
    expect read_file("In/mailtag-side.json") == `{"tags_by_message":{"m":["y","z"]}}`
  })
}

// Fills both folders, and gives the messages fields, and i-all and o-all a tag in the side file.
fn with_synced_folders<T>(scene: fn() -> T) -> T {
  with_full_folders(() => {
    write_file("In/mailtag-side.json", `{"tags_by_message":{"i-all":["rare"]}}`)
    write_file("Out/mailtag-side.json", `{"tags_by_message":{"o-all,U=5":["odd"]}}`)
    set_fields("In", :uid)
    set_fields("Out", :uid)
    scene()
  })
}

test "whenever a syncer changes fields, a command does what it would have alone" {
  set_time_limit(300s)
  arguments = each(writer_commands + ["tidy In", "list In"])
  alone = with_synced_folders(() => [mailtag(arguments)] + tags_and_letters())
  with_synced_folders(() => {
    result = interrupt(arguments, () => {
      set_fields("In", :size_first)
      set_fields("Out", :dropped)
    })

    expect result.exit_code == 0 and [result.stdout] + tags_and_letters() == alone
    expect (names_in("In/cur") + names_in("In/new")).all(
      name => name.contains(",S=4,U=6") or name.starts_with("o-all")
    )
  })
}

test "a syncer may change every message's fields at any point in a move to another disk" {
  with_synced_folders(() => {
    put_out_on_another_disk()
    expected = mailtag("list In i-all") + mailtag("list Out")
    result = interrupt("move In Out i-all", () => {
      set_fields("In", :dropped)
      set_fields("Out", :size_first)
    })

    expect result.exit_code == 0 and mailtag("list Out") == expected
    expect contents_of("In") == ["most of i", "plain i"] and contents_of("Out").size == 4
  })
}
