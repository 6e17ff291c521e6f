// These tests run the real main on a simulated machine.
import io
import server/scenarios { CommandResult, main_host, power_loss, read_file, run_command, write_file }

with scenarios

// Runs a command that has to succeed, and returns what it printed.
fn mailtag(arguments: Str, input: Str = "") -> Text {
  result = run_command(arguments, input: input)
  expect result.stderr == "" and result.exit_code == 0
  result.stdout
}

fn refusal(reason: Str) -> CommandResult {
  CommandResult { exit_code: 1, stderr: "mailtag: {reason}\n" }
}

fn names_in(folder: Path) -> List<Text> { main_host().run_function(() => io.list_names(folder)) }

// Runs a scene on a machine that has the empty folders In and Out.
fn with_folders(scene: fn()) {
  scenarios.run(main, autostart: false, () => {
    for folder in ["In", "Out"] { _ = mailtag("init {folder}") }
    scene()
  })
}

test "a delivered message is in new/, under the id that was printed" {
  with_folders(() => {
    id = mailtag("deliver In", input: "Subject: hello\n")
    expect read_file("In/new/{id.trim()}") == "Subject: hello\n"
    expect names_in("In/tmp").is_empty()
  })
}

test "whatever fails, a message arrives whole or not at all" {
  with_folders(() => {
    result = simulate(() => run_command("deliver In", input: "hello"))
    power_loss()
    arrived = names_in("In/new")
    expect arrived.all(name => read_file("In/new/{name}") == "hello")
    if result.exit_code == 0 { expect arrived == [result.stdout.trim()] }
  })
}

test "a folder that isn't a Maildir is refused" {
  with_folders(() => {
    expect run_command("deliver In/cur")
      == refusal(`"In/cur" isn't a mail folder: it needs cur, new and tmp`)
    expect run_command("deliver Gone") == refusal(`"Gone": no such file or folder`)
    expect run_command("deliver").exit_code == 2
  })
}

test "list reads letters through the legend, and adds the side file's tags" {
  with_folders(() => {
    write_file("In/dovecot-keywords", "0 urgent\n2 call back\n")
    write_file("In/mailtag-side.json", `{"tags_by_message":{"one":["rare"],"gone":["old"]}}`)
    for name in ["cur/one:2,Sac", "cur/two:2,a", "new/three"] { write_file("In/{name}", "") }

    expect mailtag("list In") == "one\tcall back\trare\turgent\nthree\ntwo\turgent\n"
    expect mailtag("list In In/cur/two:2,a three") == "two\turgent\nthree\n"
    expect mailtag("list In --tag urgent --tag rare") == "one\tcall back\trare\turgent\n"
    expect run_command("list In two gone") == refusal("no such message: gone")
  })
}

test "a damaged legend or side file is reported" {
  with_folders(() => {
    write_file("In/dovecot-keywords", "0 urgent\nlead\n")
    expect run_command("list In") == refusal(`"In/dovecot-keywords" is damaged at line 2`)
    write_file("Out/mailtag-side.json", `{"tags_by`)
    result = run_command("list Out")
    expect result.exit_code == 1 and result.stderr.contains(`"Out/mailtag-side.json" is damaged`)
  })
}
