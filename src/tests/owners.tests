// Folders that belong to another user.
import file_details
import io
import unix
import server/scenarios { main_host, power_loss, read_file, run_command, write_file }
import ./helpers/fixtures {
  tagged_delivery, with_delivered, with_folders, with_full_folders, writer_commands,
}
import ./helpers/machine {
  give_to_her, her, is_all_hers, mailtag, names_in, notes_in, owners_in, refusal, tags_and_letters,
  tree_of,
}
import ./helpers/neighbors { interrupt }

with scenarios

test "root can't add a tag in her folder" {
  with_folders(() => {
    write_file("In/new/one", "")
    give_to_her("In")
    expect run_command("add In urgent one") == refusal(`"In" belongs to another user`)
    expect read_file("In/dovecot-keywords") is none
  })
}

test "no command changes another user's folder, or the other folder of a move" {
  with_full_folders(() => {
    arguments = each(writer_commands + ["tidy In", "init In"])
    for folder in ["In", "Out"] { write_file("{folder}/mailtag-moving", "") }
    if arguments == "init In" and each(false, true) {
      main_host().run_function(() => io.remove("In/tmp"))
    }

    give_to_her("In")
    before = tree_of("In") + tree_of("Out")

    // A caller who isn't root usually can't even open her folder.
    if each(false, true) {
      main_host().edit_disk(disk => { disk.denied = ["In/cur"] })
    }

    expect run_command(arguments) == refusal(`"In" belongs to another user`)
    main_host().edit_disk(disk => disk.denied.clear())
    expect tree_of("In") + tree_of("Out") == before
  })
}

test "another user's folder can be listed" {
  with_full_folders(() => {
    before = tags_and_letters()
    give_to_her("In")
    expect tags_and_letters() == before
  })
}

test "she can change her own folders" {
  with_full_folders(() => {
    give_to_her("In")
    give_to_her("Out")
    main_host().edit_disk(disk => { disk.user = her })
    for _ in 0..10 { Process.user.answer_next(her) }  // That doesn't follow the disk's user.
    _ = mailtag(each(writer_commands + ["init In", "deliver In"]))
    while Process.user() == her {}  // Use up the answers that it didn't need.
  })
}

test "a message that root delivers belongs to the folder's owner" {
  with_folders(() => {
    give_to_her("In")
    _ = mailtag("deliver In", input: "hello")
    expect owners_in("In/new") == [her]
  })
}

test "a delivered message is hers from the moment that it appears" {
  with_folders(() => {
    give_to_her("In")
    result = interrupt("deliver In", () => { expect owners_in("In/new").all(user => user == her) })
    expect result.exit_code == 0 and owners_in("In/new") == [her]
  })
}

test "whatever fails, a message that arrives is hers" {
  with_folders(() => {
    give_to_her("In")
    _ = simulate(() => run_command("deliver In", input: "hello"))
    power_loss()
    expect owners_in("In/new").all(user => user == her)
  })
}

test "a delivery that can't be made hers stores nothing" {
  with_folders(() => {
    give_to_her("In")
    before = tree_of("In")
    main_host().edit_disk(disk => { disk.user = her + 1 })
    result = run_command("deliver In", input: "hello")
    expect result.exit_code == 1 and result.stderr.contains("can't give") and result.stdout == ""
    expect tree_of("In") == before
  })
}

fn mode_of(path: Path) -> Int? {
  main_host().run_function(
    () => file_details.metadata(path, follow: false).map(details => details.mode & 0o777)
  )
}

test "root's delivery gives letters, and what it writes is hers from the moment that it appears" {
  with_full_folders(() => {
    main_host().run_function(() => file_details.chmod("In/dovecot-keywords", 0o640))
    give_to_her("In")
    before = mailtag("list In")
    result = interrupt(tagged_delivery, () => { expect is_all_hers("In") })
    expect is_all_hers("In") and names_in("In/tmp").is_empty() and notes_in("In").is_empty()
    expect mailtag("list In") == with_delivered(before, result.stdout)
    expect names_in("In/cur").has("{result.stdout.trim()}:2,dh")
    expect mode_of("In/dovecot-keywords") == 0o640 and mode_of("In/mailtag-side.json") == 0o600
  })
}

test "a delivery with tags that can't be made hers changes nothing" {
  with_full_folders(() => {
    give_to_her("In")
    before = tree_of("In")
    main_host().edit_disk(disk => { disk.user = her + 1 })
    result = run_command(tagged_delivery, input: "hello")
    expect result.exit_code == 1 and result.stderr.contains("can't give") and result.stdout == ""
    expect tree_of("In") == before
  })
}
