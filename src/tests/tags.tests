// Listing, adding and removing a folder's tags, and `legend` and `tidy`.
import server/scenarios { check_all_or_nothing, power_loss, read_file, run_command, write_file }
import ./helpers/fixtures { Writer, reads, with_folders, with_full_folders, write_folder }
import ./helpers/machine { mailtag, names_in, on_new_machine, refusal }

with scenarios

test "list reads letters through the legend, and adds the side file's tags" {
  with_folders(() => {
    write_file("In/dovecot-keywords", "0 urgent\n2 call back\n")
    write_file("In/mailtag-side.json", `{"tags_by_message":{"one":["rare"],"gone":["old"]}}`)
    for name in ["cur/one:2,Sac", "cur/two:2,a", "new/three"] { write_file("In/{name}", "") }

    expect mailtag("list In") == "one\tcall back\trare\turgent\nthree\ntwo\turgent\n"
    expect mailtag("list In In/cur/two:2,a three") == "two\turgent\nthree\n"
    expect mailtag("list In --tag urgent --tag rare") == "one\tcall back\trare\turgent\n"
    expect run_command("list In two gone") == refusal("no such message: gone")
  })
}

test "a file's name can't pass itself off as a tag or another message" {
  with_folders(() => {
    write_file("In/new/one\turgent\ntwo", "")
    expect mailtag("list In") == "one?urgent?two\n"
  })
}

test "legend shows the letters, a letter that isn't explained, and the side file's tags" {
  with_folders(() => {
    write_file("In/dovecot-keywords", "0 urgent\n2 unused\n")
    write_file("In/mailtag-side.json", `{"tags_by_message":{"one":["rare"]}}`)
    for name in ["one:2,az", "two:2,a"] { write_file("In/cur/{name}", "") }
    expect mailtag("legend In") == "a\t2\turgent\nc\t0\tunused\nz\t1\t\n-\t1\trare\n"

    _ = mailtag("tidy In")
    expect mailtag("legend In") == "a\t2\turgent\nb\t1\trare\nz\t1\t\n"
  })
}

test "a tag becomes a letter in the file's name, and removing it keeps the flags" {
  with_folders(() => {
    for name in ["cur/one:2,S", "new/two"] { write_file("In/{name}", "") }
    _ = mailtag("add In urgent one two")
    _ = mailtag("add In lead one")
    expect names_in("In/cur") == ["one:2,Sab", "two:2,a"]
    expect read_file("In/dovecot-keywords") == "0 urgent\n1 lead\n"

    _ = mailtag("remove In urgent one")
    expect names_in("In/cur") == ["one:2,Sb", "two:2,a"]
  })
}

test "a command that names a missing message changes nothing" {
  with_full_folders(() => {
    before = mailtag("list In")
    command = each("add In fresh", "remove In i0")
    expect run_command("{command} i-all gone") == refusal("no such message: gone")
    expect mailtag("list In") == before
  })
}

test "the 27th tag sends the rarest one to the side file" {
  with_full_folders(() => {
    others = mailtag("list In i-all i-most")
    _ = mailtag("add In fresh i-plain")
    expect mailtag("list In i-all i-most") == others
    expect names_in("In/cur") == [
      "i-all:2,Sabcdefgijklmnopqrstuvwxyz",
      "i-most:2,abcdefgijklmnopqrstuvwxyz",
      "i-plain:2,h",
    ]
    expect read_file("In/mailtag-side.json") == `{"tags_by_message":{"i-all":["i7"]}}`
  })
}

test "whatever fails, the tags are the old ones or the new ones" {
  writer = each(Writer.all.filter(writer => not writer.arguments.starts_with("move")))
  with_full_folders(() => check_all_or_nothing(writer.arguments, reads: reads))
}

test "whatever fails, tidying changes no tag" {
  with_full_folders(() => {
    // Tidying will pass the letter h from "fresh" back to i7. The message i-all has both.
    _ = mailtag("add In fresh i-all")
    _ = mailtag("add In i7 i-plain")

    before = mailtag("list In")
    _ = simulate(() => run_command("tidy In"))
    expect mailtag("list In") == before
    _ = mailtag("tidy In")
    power_loss()
    expect mailtag("list In") == before and mailtag("legend In").contains("h\t2\ti7\n")
  })
}

test "legend, tidy and the other commands agree on a folder that has tags of every kind" {
  on_new_machine(() => {
    write_folder("In", [], ["cur/m1:2,Saz", "cur/m2:2,a", "new/m3"])
    write_file("In/dovecot-keywords", "0 urgent\n2 unused\n")
    write_file("In/mailtag-side.json", `{"tags_by_message":{"m1":["rare"]}}`)
    write_file("In/mailtag-note-m3.json", `{"tags":["lead","urgent"]}`)
    expect mailtag("legend In") == "a\t3\turgent\nc\t0\tunused\nz\t1\t\n-\t1\tlead\n-\t1\trare\n"

    expect mailtag("tidy In") == ""
    expect mailtag("find In --paths") == "In/cur/m1:2,Sacz\nIn/cur/m2:2,a\nIn/cur/m3:2,ab\n"

    expect mailtag("init Deals/Won") == ""
    expect run_command("move In Deals/Won m2 m1")
      == refusal(`"m1" has the letter z, which isn't in its legend`)
    expect mailtag("gather . Deals/Won --tag lead") == "./Deals/Won\tm3\tlead\turgent\n"
    expect mailtag("list In Gone/cur/m2:2,S m1 --tag urgent") == "m2\turgent\nm1\trare\turgent\n"
  })
}
