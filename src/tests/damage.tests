// Legends, side files and directories that can't be read, and letters that aren't explained.
import file_details
import server/scenarios { main_host, read_file, remove_file, run_command, write_file }
import ./helpers/fixtures {
  with_folders, with_full_folders, with_sales_mailbox, write_folder, writer_commands,
}
import ./helpers/machine { mailtag, names_in, on_new_machine, refusal, tree_of }

with scenarios

test "a damaged legend or side file is reported" {
  with_folders(() => {
    write_file("In/dovecot-keywords", "0 urgent\nlead\n")
    expect run_command("list In") == refusal(`"In/dovecot-keywords" is damaged at line 2`)
    write_file("Out/mailtag-side.json", `{"tags_by`)
    result = run_command("list Out")
    expect result.exit_code == 1 and result.stderr.contains(`"Out/mailtag-side.json" is damaged`)
  })
}

test "a note that's cut short is reported" {
  with_folders(() => {
    write_file("In/new/m1", "one\n")
    write_file("In/mailtag-note-m1.json", `{"tags":["lea`)
    result = run_command("list In")
    expect result.exit_code == 1 and result.stdout == ""
    expect result.stderr.contains(`"In/mailtag-note-m1.json" is damaged`)
  })
}

test "a damaged legend or side file stops every change, and isn't overwritten" {
  with_full_folders(() => {
    damaged = "In/{each("dovecot-keywords", "mailtag-side.json")}"
    write_file(damaged, "damaged")
    before = names_in("In/cur")
    result = run_command(each(writer_commands + ["tidy In"]))
    expect result.exit_code == 1 and result.stderr.contains("is damaged")
    expect read_file(damaged) == "damaged" and names_in("In/cur") == before
    _ = mailtag("deliver In")
  })
}

// Returns a command on the sales mailbox. The test is repeated for each.
fn each_mailbox_command() -> Text {
  each("find Mail m1", "retag Mail m1 --add fresh", "gather Mail Mail/Calls m1")
}

test "a damaged folder stops a command on the whole mailbox" {
  with_sales_mailbox(() => {
    write_file("Mail/mailtag-moving", "")
    write_file("Mail/Deals/Won/{each("dovecot-keywords", "mailtag-side.json")}", "damaged")
    before = tree_of("Mail")
    result = run_command(each_mailbox_command())
    expect result.exit_code == 1 and result.stdout == "" and result.stderr.contains("is damaged")
    expect tree_of("Mail") == before
  })
}

test "a directory that can't be read stops a command on the whole mailbox" {
  with_sales_mailbox(() => {
    before = tree_of("Mail")
    unreadable: Path = each("Mail/Deals", "Mail/Deals/Won/new")
    main_host().run_function(() => file_details.chmod(unreadable, 0))
    result = run_command(each_mailbox_command())
    main_host().run_function(() => file_details.chmod(unreadable, 0o700))
    expect result == refusal("\"{unreadable}\": access is denied") and tree_of("Mail") == before
  })
}

test "a sweeper isn't handed kept mail when the legend is lost" {
  with_folders(() => {
    id = mailtag("deliver In --tag keep").trim()
    remove_file("In/dovecot-keywords")
    expect run_command("find In --without keep --paths")
      == refusal("\"{id}\" has the letter a, which isn't in its legend")
  })
}

test "an unexplained letter stops just a --without that would choose its message" {
  on_new_machine(() => {
    write_folder("Mail/A", ["keep"], ["cur/m1:2,Sab", "cur/m2:2,S"])
    write_folder("Mail/B", [], ["cur/m3:2,Sa"])
    write_file("Mail/B/dovecot-keywords", "1 keep\n")

    before = tree_of("Mail")
    command = each("find Mail", "retag Mail --add junk", "gather Mail Mail/{each("A", "B")}")
    expect run_command("{command} --without keep")
      == refusal(`"m3" has the letter a, which isn't in its legend`)
    expect tree_of("Mail") == before

    expect mailtag("find Mail") == "Mail/A\tm1\tkeep\nMail/A\tm2\nMail/B\tm3\n"
    expect mailtag("find Mail m1 m2 --without keep --paths") == "Mail/A/cur/m2:2,S\n"
    expect mailtag("list Mail/B") == "m3\n"
    expect mailtag("retag Mail m3 --add junk") == "Mail/B\tm3\tjunk\n"
  })
}
