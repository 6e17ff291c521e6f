// Messages that are symbolic links.
import io
import system
import server/scenarios { main_host, run_command, write_file }
import ./helpers/fixtures { with_folders, with_full_folders }
import ./helpers/machine {
  mailtag, make_symlink, maybe_put_out_on_another_disk, names_in, put_out_on_another_disk, refusal,
  tree_of,
}
import ./helpers/neighbors { interrupt, set_fields }

with scenarios

// Makes the message `linked` a link to a file that says "precious". The test is repeated for each
// place that the link can be in, and each way that it can lead there.
fn write_link() {
  for path in ["store/f", "In/new/.f", "In/cur/.g"] { write_file(path, "precious") }
  (at, beside): (Path, Path) = each(("In/new/linked", ".f"), ("In/cur/linked:2,Sh", ".g"))
  make_symlink(each(beside, "../../store/f", "../new/.f", "/here/store/f"), at)
}

test "a symbolic link can be listed and tagged, and still leads to its message" {
  with_full_folders(() => {
    write_link()
    _ = mailtag("remove In i7 i-all")  // So that it's the rarest, even if the link has it.
    _ = mailtag(each("add In fresh i-plain", "remove In i7 linked", "move Out In o-all", "tidy In"))
    _ = mailtag("add In i0 linked")
    expect mailtag("list In linked --tag i0").starts_with("linked\ti0")

    links = main_host().run_function(() => ["new", "cur"].flat_map(place => {
      names = io.list_names("In/{place}").filter(name => name.starts_with("linked"))
      names.map(name => io.read_text(system.any_path("In/{place}/{name}")))
    }))

    expect links == ["precious"]
  })
}

test "a move doesn't leave a symbolic link that leads nowhere" {
  with_folders(() => {
    _ = mailtag("init deep/W")
    write_file("store/f", "precious")
    make_symlink("../../store/f", "In/cur/s:2,Sa")
    write_file("In/dovecot-keywords", "0 urgent\n")

    expect run_command("move In deep/W s")
      == refusal(`"s" is a symbolic link, so it can't be moved`)
    expect main_host().run_function(() => io.read_text("In/cur/s:2,Sa")) == "precious"
    expect names_in("deep/W") == ["cur", "new", "tmp"]
  })
}

test "a move to another disk doesn't stop halfway at a symbolic link" {
  with_folders(() => {
    put_out_on_another_disk()
    write_file("In/new/one", "")
    make_symlink("../../store/f", "In/new/s")

    expect run_command("move In Out one s")
      == refusal(`"s" is a symbolic link, so it can't be moved`)
    expect mailtag("list In") == "one\ns\n" and mailtag("list Out") == ""
  })
}

test "a move that would take any symbolic link changes nothing" {
  with_full_folders(() => {
    maybe_put_out_on_another_disk()
    write_link()
    match each(0..3) {
      0 => {}
      1 => write_file("In/cur/linked,U=5:2,", "precious")
      else => write_file("Out/new/linked", "precious")
    }

    before = tree_of("In") + tree_of("Out")
    expect run_command("move In Out {each("i-all linked", "linked i-all")}")
      == refusal(`"linked" is a symbolic link, so it can't be moved`)
    expect tree_of("In") + tree_of("Out") == before
  })
}

test "a symbolic link isn't moved, whenever it's renamed" {
  with_folders(() => {
    make_symlink("../../store/f", "In/new/s")
    expect interrupt("move In Out s", () => set_fields("In", :uid))
      == refusal(`"s" is a symbolic link, so it can't be moved`)
    expect names_in("In/new") == ["s,U=5"]
  })
}
