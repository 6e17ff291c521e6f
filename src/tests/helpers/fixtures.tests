// The folders and mailboxes that several subjects' tests start from, and commands to try on them.
import server/scenarios { write_file }
import ./machine { mailtag, on_new_machine }

pub const alphabet = "abcdefghijklmnopqrstuvwxyz"

// For generated tags. There are a few more of them than letters.
pub type TagNumber = Int where 0 <= it < 32

// Returns tags such as t1, t2 and t3.
pub fn numbered(name: Str, first: Int, last: Int) -> List<Text> {
  List.filled_by(last - first + 1, at => "{name}{first + at}")
}

// Gives the letters to these tags, from a on.
pub fn write_legend(folder: Str, tags: [Text]) {
  lines = List.filled_by(tags.size, at => "{at} {tags[at]}\n")
  write_file("{folder}/dovecot-keywords", lines.join(""))
}

// Makes a mail folder with these tags in its legend, and these files, which all say `contents`.
pub fn write_folder(folder: Str, tags: [Text], files: [Text], contents: Str = "") {
  _ = mailtag("init {folder}")
  if not tags.is_empty() { write_legend(folder, tags) }
  for file in files { write_file("{folder}/{file}", contents) }
}

// Makes a mail folder as another program would, with no checks.
pub fn make_by_hand(folder: Str) {
  for name in ["tmp", "new", "cur"] { write_file("{folder}/{name}/.keep", "") }
}

// Runs a scene on a machine that has the empty folders In and Out.
pub fn with_folders<T>(scene: fn() -> T) -> T {
  on_new_machine(() => {
    for folder in ["In", "Out"] { _ = mailtag("init {folder}") }
    scene()
  })
}

// Fills a folder's legend with NAME0 to NAME25. NAME-all has all of those tags, and NAME-most lacks
// NAME7, which is at the letter h and so is the rarest.
pub fn fill(folder: Str, name: Str) {
  write_legend(folder, numbered(name, 0, 25))
  write_file("{folder}/cur/{name}-all:2,S{alphabet}", "all of {name}")
  write_file("{folder}/cur/{name}-most:2,abcdefgijklmnopqrstuvwxyz", "most of {name}")
  write_file("{folder}/new/{name}-plain", "plain {name}")
}

// Runs a scene in which neither folder has a letter to spare.
pub fn with_full_folders<T>(scene: fn() -> T) -> T {
  with_folders(() => {
    fill("In", "i")
    fill("Out", "o")
    scene()
  })
}

// Commands that change the full folders, each in a different way.
pub table Writer | arguments: Str {
  add_known      | "add In i3 i-plain"
  add_fresh      | "add In fresh i-plain"
  add_to_carrier | "add In other i-all"
  add_rarest     | "add In i7 i-plain"
  move_in        | "move Out In o-all"
  move_out       | "move In Out i-all"
  remove_rarest  | "remove In i7 i-all"
}

pub const writer_commands: List<Text> = Writer.all.map(writer => "{writer.arguments}")

// What shows whether two runs have ended alike.
pub const reads: List<Text> = ["list In", "list Out"]

// In the full folder In, one of these tags has a letter, and the others are new.
pub const tagged_delivery = "deliver In --tag i3 --tag lead --tag urgent"

// Returns what `list In` should print, if that delivery has added this message.
pub fn with_delivered(listing: Str, id: Str) -> Text { "{id.trim()}\ti3\tlead\turgent\n{listing}" }

// Runs a scene on the mailbox Mail, which is a folder itself. Below it are a hidden folder, a full
// one, an empty one, and one in tmp/ that isn't part of the mailbox.
pub fn with_sales_mailbox(scene: fn()) {
  on_new_machine(() => {
    write_folder("Mail", ["call back", "lead"], ["cur/m2,U=5:2,Sab", "cur/m1:2,b", "new/m9"])
    write_folder("Mail/.Sent", ["done", "call back"], ["cur/m3:2,Sb", "cur/m4:2,Sab"])
    write_folder("Mail/Deals/Won", ["lead"] + numbered("t", 1, 25), [
      "cur/m5:2,Sa",
      "cur/m6:2,{alphabet}",
    ])

    write_file("Mail/Deals/Won/mailtag-side.json", `{"tags_by_message": {"m5": ["call back"]}}`)
    write_folder("Mail/Calls", [], [])
    write_file("Mail/Deals/notes.txt", "not mail\n")
    write_folder("Mail/tmp/Old", ["call back"], ["cur/m7:2,a"])
    scene()
  })
}

// Runs a scene on a mailbox in which the message m has the tag todo, and starts in either folder.
pub fn with_traveler(scene: fn(Text, Text)) {
  on_new_machine(() => {
    for folder in ["Box/A", "Box/B"] { write_folder(folder, ["todo"], []) }
    (home, other): (Text, Text) = each(("Box/A", "Box/B"), ("Box/B", "Box/A"))
    write_folder(home, ["todo"], ["cur/m:2,a"])
    scene(home, other)
  })
}
