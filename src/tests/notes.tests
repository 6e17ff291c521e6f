// The notes that hold a message's tags when its delivery couldn't give them letters.
import server/scenarios { power_loss, read_file, remove_file, run_command, write_file }
import ./helpers/fixtures { with_folders, with_full_folders }
import ./helpers/machine { mailtag, names_in, notes_in, refusal, rename, tree_of }
import ./helpers/neighbors { interrupt, while_busy }

with scenarios

// Delivers "hello" to In while it's locked, and returns the id.
fn deliver_while_busy(options: Str) -> Text {
  var id = ""
  while_busy(() => { id = mailtag("deliver In {options}", input: "hello").trim() })
  id
}

test "mail with tags arrives while the folder is locked, and every command sees them" {
  with_folders(() => {
    id = deliver_while_busy("--tag lead --tag 'call back' --tag lead")
    expect read_file("In/new/{id}") == "hello" and names_in("In/tmp").is_empty()
    expect read_file("In/mailtag-note-{id}.json") == `{"tags":["lead","call back","lead"]}`
    expect mailtag("list In") == "{id}\tcall back\tlead\n"
    expect mailtag("legend In") == "-\t1\tcall back\n-\t1\tlead\n"
    expect mailtag("gather . Out --without lead") == ""

    (command, found) = each(
      ("add In won {id}", "./In\t{id}\tcall back\tlead\twon\n"),
      ("remove In lead {id}", "./In\t{id}\tcall back\n"),
      ("retag . --tag lead --remove lead --add won", "./In\t{id}\tcall back\twon\n"),
      ("tidy In", "./In\t{id}\tcall back\tlead\n"),
      ("move In Out {id}", "./Out\t{id}\tcall back\tlead\n"),
      ("gather . Out --tag lead", "./Out\t{id}\tcall back\tlead\n"),
    )

    _ = mailtag(command)
    power_loss()
    expect mailtag("find .") == found and notes_in("In").is_empty()
  })
}

test "mail with tags arrives in a damaged folder, and has them once that's mended" {
  with_folders(() => {
    damaged = "In/{each("dovecot-keywords", "mailtag-side.json", "mailtag-note-one.json")}"
    write_file("In/new/one", "")
    write_file(damaged, "damaged")
    id = mailtag("deliver In --tag lead").trim()
    expect read_file(damaged) == "damaged" and run_command("list In").stderr.contains("is damaged")
    remove_file(damaged)
    expect mailtag("list In") == "{id}\tlead\none\n"
  })
}

test "mail with tags arrives though the user has run out of inotify instances" {
  with_folders(() => {
    Watch.open.answer_next(:failed(:full))
    id = mailtag("deliver In --tag lead").trim()
    expect notes_in("In").size == 1 and mailtag("list In") == "{id}\tlead\n"
  })
}

test "a note's tags get their letters at the folder's next change" {
  with_full_folders(() => {
    id = deliver_while_busy("--tag i3 --tag lead")
    others = mailtag("list In i-all i-most")
    _ = mailtag(
      each(
        "add In i0 i-plain",
        "remove In i0 i-plain",
        "tidy In",
        "move In Out i-plain",
        "move Out In o-plain",
        "retag In i-plain --add i0",
        "gather . In o-plain",
      )
    )

    expect read_file("In/cur/{id}:2,dh") == "hello" and mailtag("list In i-all i-most") == others
    expect read_file("In/mailtag-side.json") == `{"tags_by_message":{"i-all":["i7"]}}`
  })
}

test "a refused command leaves a note as it is" {
  with_folders(() => {
    id = deliver_while_busy("--tag lead")
    before = tree_of("In")
    command = each("add In x", "move In Out", "retag In --add x", "gather . Out")
    expect run_command("{command} {id} gone") == refusal("no such message: gone")
    expect tree_of("In") == before
  })
}

test "a note is kept while its message is a draft, and removed once the message is gone" {
  with_folders(() => {
    id = deliver_while_busy("--tag lead")
    rename("In/new/{id}", "In/tmp/{id}")
    _ = mailtag("tidy In")
    expect notes_in("In").size == 1 and mailtag("legend In") == ""
    remove_file("In/tmp/{id}")
    _ = mailtag("tidy In")
    expect notes_in("In").is_empty()
  })
}

test "a note that a crash left behind doesn't attach to a message that comes back" {
  with_folders(() => {
    write_file("In/mailtag-note-one.json", `{"tags":["stale"]}`)
    if each(false, true) { write_file("In/tmp/one", "") }
    write_file("Out/new/one", "")
    _ = mailtag("move Out In one")
    expect mailtag("list In") == "one\n"
  })
}

test "a message that arrives with a note at any point in a command keeps its tags" {
  set_time_limit(120s)
  with_full_folders(() => {
    write_file("In/tmp/late", "hello")
    write_file("In/mailtag-note-late.json", `{"tags":["i7","lead"]}`)
    command = each("add In fresh i-plain", "move In Out i-all", "find In --without lead")
    result = interrupt(command, () => rename("In/tmp/late", "In/new/late"))
    expect result.exit_code == 0 and not result.stdout.contains("late")
    expect mailtag("list In late") == "late\ti7\tlead\n"
  })
}

// A second run may give urgent the letter that the first took from lead, so the legend can differ.
test "whatever fails, a change to a message with a note happens or doesn't" {
  set_time_limit(120s)
  with_full_folders(() => {
    write_file("In/mailtag-note-i-plain.json", `{"tags":["i3","lead","urgent"]}`)
    (command, removed) = each(
      ("remove In lead i-plain", "\tlead"),
      ("retag In --tag i3 --remove lead --remove urgent", "\tlead\turgent"),
    )

    before = mailtag("list In")
    after = before.replace(removed, "")
    result = simulate(() => run_command(command))
    if each(false, true) { power_loss() }
    now = mailtag("list In")
    expect now == after or (now == before and result.exit_code != 0)

    _ = mailtag(command)
    power_loss()
    expect mailtag("list In") == after and notes_in("In").is_empty()
    expect names_in("In/cur").any(name => name.starts_with("i-plain:2,d"))
  })
}
