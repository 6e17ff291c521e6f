// `deliver`, with and without tags.
import io
import tasks
import server/scenarios {
  CommandResult, main_host, power_loss, read_file, remove_file, run_command, start_command,
  write_file,
}
import ./helpers/fixtures {
  TagNumber, alphabet, numbered, tagged_delivery, with_delivered, with_folders, with_full_folders,
  write_folder, writer_commands,
}
import ./helpers/machine {
  contents_of, give_to_her, is_all_hers, legend_of, mailtag, names_in, notes_in, refusal,
  start_waiting, tree_of,
}
import ./helpers/neighbors { interrupt, run_beside_reader }

with scenarios

test "a delivered message is in new/, under the id that was printed" {
  with_folders(() => {
    id = mailtag("deliver In", input: "Subject: hello\n")
    expect read_file("In/new/{id.trim()}") == "Subject: hello\n"
    expect names_in("In/tmp").is_empty()
  })
}

test "a quiet delivery prints nothing, unless it fails" {
  with_folders(() => {
    expect mailtag("deliver In --quiet", input: "Subject: hello\n") == ""
    expect contents_of("In") == ["Subject: hello\n"]
    expect run_command("deliver Gone --quiet") == refusal(`"Gone": no such file or folder`)
  })
}

test "a delivery that has stored its message succeeds, though nobody reads the id" {
  with_folders(() => {
    sender = start_waiting("deliver In {each("", "--tag lead")}")
    sender.close_output()
    sender.close_input()
    expect sender.wait_for_exit(10s) == 0 and contents_of("In").size == 1
  })
}

test "a folder that isn't a Maildir is refused" {
  with_folders(() => {
    expect run_command("deliver In/cur")
      == refusal(`"In/cur" isn't a mail folder: it needs cur, new and tmp`)
    expect run_command("deliver Gone") == refusal(`"Gone": no such file or folder`)
    expect run_command("deliver").exit_code == 2
  })
}

test "mail with tags isn't delivered to what isn't a mail folder" {
  with_folders(() => {
    write_file("Notes/todo.txt", "not mail\n")
    expect run_command("deliver Notes --tag lead --quiet")
      == refusal(`"Notes" isn't a mail folder: it needs cur, new and tmp`)
    expect names_in("Notes") == ["todo.txt"]
  })
}

test "a tag that's empty or has a control character stores nothing" {
  with_folders(() => {
    before = tree_of("In")
    result = run_command("deliver In --tag done --tag '{each("", "a\tb", "a\n")}'", input: "hello")
    expect result.exit_code == 2 and result.stdout == "" and result.stderr.contains("empty")
    expect tree_of("In") == before
  })
}

test "deliveries in the same second each get an id of their own" {
  with_folders(() => {
    ids = tasks.map_index(100, n => mailtag("deliver In", input: "{n}"))
    for n, id in ids { expect read_file("In/new/{id.trim()}") == "{n}" }
  })
}

test "delivered tags get letters, and the message has no flags" {
  with_folders(() => {
    write_folder("In", [], ["cur/m1:2,Sa", "cur/m2:2,Sac"])
    write_file("In/dovecot-keywords", "0 lead\n2 done\n")
    quote = "Subject: quote\n\nPlease call.\n"
    expect mailtag("deliver In --tag lead --tag 'call back' --tag lead --quiet", input: quote) == ""
    name = names_in("In/cur")[0]
    expect name.ends_with(".mailtag:2,ab") and read_file("In/cur/{name}") == quote

    expect mailtag("deliver In --quiet", input: "Subject: hello\n") == ""
    expect mailtag("legend In") == "a\t3\tlead\nb\t1\tcall back\nc\t1\tdone\n"
    expect mailtag("find In --tag lead --without 'call back'")
      == "In\tm1\tlead\nIn\tm2\tdone\tlead\n"
    expect notes_in("In").is_empty() and names_in("In/tmp").is_empty()
  })
}

test "of two new tags that are delivered to a full folder, one evicts the rarest" {
  with_folders(() => {
    tags = numbered("t", 0, 25)
    write_folder("In", tags, ["cur/m1:2,S{alphabet}", "cur/m2:2,abceghijklmnopqrstuvwxyz"])
    expect mailtag("deliver In --quiet --tag urgent --tag quote --tag t3") == ""
    rows = List.filled_by(26, at => {
      if at == 5 { "f\t1\tquote" } else { "{Char(u8(at) + 'a')}\t2\tt{at}" }
    })

    expect mailtag("legend In") == rows.join("\n") + "\n-\t1\tt5\n-\t1\turgent\n"
  })
}

// Delivers a message to a full folder, and moves it to In if that's the other. Returns In's legend.
fn legend_after_arrival(tags: [Text], delivered_to: Str) -> Text {
  with_full_folders(() => {
    id = mailtag("deliver {delivered_to} {tags.map(tag => "--tag {tag}").join(" ")}").trim()
    if delivered_to != "In" { _ = mailtag("move {delivered_to} In {id}") }
    expect mailtag("list In {id}") == ([id] + Set.of(tags).keys().sorted()).join("\t") + "\n"
    mailtag("legend In")
  })
}

test "a delivery leaves the same folder as a move that brings the same tags" (
  numbers: List<TagNumber>,
) {
  tags = numbers.map(number => "i{number}")
  expect legend_after_arrival(tags, delivered_to: "In")
    == legend_after_arrival(tags, delivered_to: "Out")
}

test "several filters deliver at once, and each message gets its own tags and their letters" {
  with_folders(() => {
    ids = tasks.map_index(4, n => mailtag("deliver In --tag all --tag own{n}", input: "{n}"))
    for n, id in ids {
      expect mailtag("list In {id.trim()}") == "{id.trim()}\tall\town{n}\n"
    }

    expect legend_of("In").count(row => row.has_letter) == 5
  })
}

// The id that a successful delivery printed, or else gave in its warning.
fn reported_id(result: CommandResult) -> Text {
  warning = result.stderr.cut_text("the message was stored as ").1 else return result.stdout.trim()
  warning.cut(',').0.replace(`"`, "")
}

test "whatever fails, a message arrives whole or not at all" {
  with_folders(() => {
    result = simulate(() => run_command("deliver In", input: "hello"))
    power_loss()
    arrived = names_in("In/new")
    expect arrived.all(name => read_file("In/new/{name}") == "hello")
    if result.exit_code == 0 { expect arrived == [reported_id(result)] }
  })
}

// Checks that In has what it had before, and either the whole message with its tags, or none.
fn check_delivery(before: Str, result: CommandResult) {
  // The simulation may cut the power after a command, and take an unreported message with it.
  is_stored = contents_of("In").has("hello")
  now = mailtag("list In")
  if result.exit_code == 0 { expect now == with_delivered(before, reported_id(result)) }
  expect now == if is_stored { with_delivered(before, now.cut('\t').0) } else { before }
}

test "whatever fails, a message arrives whole and with all of its tags, or not at all" {
  set_time_limit(300s)
  with_full_folders(() => {
    before = mailtag("list In")
    (is_hers, is_damaged) = (each(false, true), each(false, true))
    if is_damaged { write_file("In/mailtag-side.json", "damaged") }  // This forces a note.
    if is_hers { give_to_her("In") }
    result = simulate(() => run_command(tagged_delivery, input: "hello"))
    if each(false, true) { power_loss() }
    if is_damaged {
      main_host().run_function(() => io.remove("In/mailtag-side.json"))
    }

    if is_hers { expect is_all_hers("In") } else { _ = mailtag(each("list In", "tidy In")) }
    check_delivery(before, result)
  })
}

// Each try for the lock is a point of failure, so this has just one case.
test "whatever fails while a delivery waits for the lock, it has all of its tags or isn't there" {
  set_time_limit(300s)
  with_full_folders(() => main_host().run_function(() => {
    before = mailtag("list In")
    lock = io.lock("In/")
    result = simulate(() => run_command(tagged_delivery, input: "hello"))
    _ = take lock
    power_loss()
    check_delivery(before, result)
  }))
}

test "mail that arrives at any point in an eviction is kept, and has no tags" {
  with_full_folders(() => {
    expected = mailtag("list In").replace("i-plain", "i-plain\tfresh") + "late\n"
    result = interrupt("add In fresh i-plain", () => main_host().run_function(() => {
      io.save("In/tmp/late", "hello")
      io.rename("In/tmp/late", "In/new/late")
    }))

    expect result.exit_code == 0 and mailtag("list In") == expected
    expect read_file("In/new/late") == "hello"
  })
}

// The other command either waits for the delivery, or runs while it's paused.
test "a command that starts at any point in a delivery meets the message with all of its tags" {
  set_time_limit(120s)
  with_full_folders(() => {
    // This forces a note, and is mended once there is one.
    if each(false, true) { write_file("In/mailtag-side.json", "damaged") }
    command = each("gather . Out --without lead", "add In fresh i-plain", "list In")
    result = interrupt(tagged_delivery, () => {
      if notes_in("In").size > 0 { remove_file("In/mailtag-side.json") }
      other = start_command(command)
      _ = other.wait_for_exit(10s)
      expect other.stdout()
        .lines()
        .all(line => line.ends_with("urgent") or not line.contains("mailtag"))
    })

    if read_file("In/mailtag-side.json") == "damaged" { remove_file("In/mailtag-side.json") }
    expect mailtag("list In {result.stdout.trim()}") == with_delivered("", result.stdout)
  })
}

test "mail with tags arrives at any point in another command, and changes no other tags" {
  set_time_limit(300s)
  arguments = each(writer_commands + ["tidy In", "retag . --without lead --add x"])
  alone = with_full_folders(() => {
    _ = mailtag(arguments)
    mailtag("list In") + mailtag("list Out")
  })

  with_full_folders(() => {
    result = interrupt(arguments, last_tried: 300, () => {
      expect start_command(tagged_delivery, piped_input: "hello".bytes).wait_for_exit(3s) == 0
    })

    now = mailtag("list In") + mailtag("list Out")
    expect result.exit_code == 0 and now == with_delivered(alone, now.cut('\t').0)
  })
}

test "a reader may rename every message at any point in a delivery that evicts" {
  with_full_folders(() => {
    before = mailtag("list In")
    result = run_beside_reader(tagged_delivery)
    expect mailtag("list In") == with_delivered(before, result.stdout) and notes_in("In").is_empty()
  })
}
