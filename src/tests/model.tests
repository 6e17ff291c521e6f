// Generated runs of every command, against a plain model that has no letters.
import io
import server/scenarios { main_host, remove_file, run_command, write_file }
import ./helpers/fixtures { TagNumber, alphabet, numbered, with_folders, write_legend }
import ./helpers/machine { LegendRow, legend_of, mailtag, refusal }
import ./helpers/neighbors { Fields, flag_every_message, set_fields }

with scenarios

type Message = Int where 0 <= it < 4
type Named = List<Message> where 1 <= it.size <= 4  // in any order, and maybe more than once

type FewTags = List<TagNumber> where it.size <= 3

// The messages that a command on the whole mailbox chooses.
data Pick { named: Named?, tag: TagNumber?, without: TagNumber? }

// What the user believes about a message, with no letters in it.
data Belief { id: Text, folder: Text, tags: Set<Text> }

fn operands(beliefs: [Belief], named: [Message]) -> Text {
  named.map(message => beliefs[message].id).join(" ")
}

fn Pick.arguments(self, beliefs: [Belief]) -> Text {
  named = @named.map(them => operands(beliefs, them)) else ""
  tag = @tag.map(number => "--tag t{number}") else ""
  "{named} {tag} --without {@without.map(number => "t{number}") else "unused"}"
}

fn Pick.takes(self, message: Int, belief: Belief) -> Bool {
  (@named is not some(named) or named.any(each => each == message))
    and (@tag is not some(tag) or belief.tags.has("t{tag}"))
    and (@without is not some(without) or not belief.tags.has("t{without}"))
}

fn redeliver(edit belief: Belief, tags: [Text], is_busy: Bool) {
  folder = belief.folder
  for path in mailtag("find {folder} {belief.id} --paths").lines() { remove_file(path) }
  belief.tags = Set.of(tags)
  belief.id = main_host().run_function(() => {
    _lock: io.Lock? = if is_busy { io.lock("./{folder}/") } else { none }
    "{mailtag("deliver {folder} {tags.map(tag => "--tag {tag}").join(" ")}").trim()}"
  })
}

type Step =
  | add(Named, TagNumber)
  | remove(Named, TagNumber)
  | move(Named)
  | tidy(Message)
  | flag(Message)
  | sync(Message, Fields)
  | retag(Pick, added: FewTags, removed: FewTags)
  | gather(Pick, Message)
  | redeliver(Message, FewTags, is_busy: Bool)  // A reader deletes it, and another takes its place.

type Steps = List<Step> where it.size <= 14

fn believed_listing(beliefs: [Belief], folder: Str) -> Text {
  var listing = ""
  for belief in beliefs.sorted_by(each => each.id[..]) {
    if belief.folder != folder { continue }
    listing.add(belief.id)
    for tag in belief.tags.keys().sorted() { listing.add("\t{tag}") }
    listing.add("\n")
  }

  listing
}

// Returns what `find .` would print for these messages.
fn believed_lines(beliefs: [Belief], is_wanted: fn(Int) -> Bool) -> Text {
  var text = ""
  for folder in ["In", "Out"] {
    for number in List.filled_by(beliefs.size, at => at).sorted_by(at => beliefs[at].id[..]) {
      belief = beliefs[number]
      if belief.folder != folder or not is_wanted(number) { continue }
      text.add((["./{folder}", belief.id] + belief.tags.keys().sorted()).join("\t") + "\n")
    }
  }

  text
}

// Runs a command on the whole mailbox, which should make `change` to each message that it chooses.
fn change_chosen(edit beliefs: List<Belief>, command: Str, pick: Pick, change: fn(edit Belief)) {
  before = copy beliefs
  expect mailtag("find . {pick.arguments(beliefs)}")
    == believed_lines(before, number => pick.takes(number, before[number]))

  for number, edit belief in beliefs {
    if pick.takes(number, belief) { change(edit belief) }
  }

  expect mailtag("{command} {pick.arguments(beliefs)}")
    == believed_lines(beliefs, number => beliefs[number] != before[number])
}

// Puts two messages in a folder, with 26 tags from `first_tag` on, so that letters are short.
fn crowd(edit beliefs: List<Belief>, folder: Str, first_tag: Int) {
  tags = numbered("t", first_tag, first_tag + 25)
  write_legend(folder, tags)
  write_file("{folder}/cur/m{beliefs.size}:2,{alphabet}", "")
  beliefs.push(Belief { id: "m{beliefs.size}", folder, tags: Set.of(tags) })
  write_file("{folder}/cur/m{beliefs.size}:2,abc", "")
  beliefs.push(Belief { id: "m{beliefs.size}", folder, tags: Set.of(tags[..3]) })
}

// Adds or removes a tag. Naming messages of both folders has to be refused, with no change.
fn change_tag(beliefs: [Belief], verb: Str, tag: Str, named: [Message]) {
  for folder in ["In", "Out"] {
    present = named.filter(message => beliefs[message].folder == folder)
    if named.first_where(message => not present.has(message)) is some(absent) {
      before = mailtag("list {folder}")
      expect run_command("{verb} {folder} {tag} {operands(beliefs, named)}")
        == refusal("no such message: {beliefs[absent].id}")
      expect mailtag("list {folder}") == before
    }

    if present.is_empty() { continue }
    is_new = not legend_of(folder).any(row => row.tag == tag)
    _ = mailtag("{verb} {folder} {tag} {operands(beliefs, present)}")
    if verb == "add" and is_new {
      expect legend_of(folder).any(row => row.tag == tag and row.has_letter)
    }
  }
}

// Every letter is in use, and a tag goes without only if 26 others are at least as common.
fn is_tidy(rows: [LegendRow]) -> Bool {
  rows.all(row => {
    row.count > 0
      and (row.has_letter
        or rows.count(other => other.has_letter and other.count >= row.count) == 26)
  })
}

test "the folders agree with a plain set of tags for each message" (steps: Steps) {
  set_time_limit(120s)
  with_folders(() => {
    var beliefs = List<Belief>()
    crowd(edit beliefs, "In", 0)
    crowd(edit beliefs, "Out", 4)
    for step in steps {
      match step {
        :add(named, tag) => {
          change_tag(beliefs, "add", "t{tag}", named)
          for message in named { beliefs[message].tags.add("t{tag}") }
        }
        :remove(named, tag) => {
          change_tag(beliefs, "remove", "t{tag}", named)
          for message in named { beliefs[message].tags.swap_remove("t{tag}") }
        }
        :move(named) => {
          // Some of the others may be in the target already.
          target = if beliefs[named[0]].folder == "In" { "Out" } else { "In" }
          _ = mailtag("move {beliefs[named[0]].folder} {target} {operands(beliefs, named)}")
          for message in named { beliefs[message].folder = target }
        }
        :tidy(message) => {
          _ = mailtag("tidy {beliefs[message].folder}")
          expect is_tidy(legend_of(beliefs[message].folder))
        }
        :flag(message) => flag_every_message("./{beliefs[message].folder}")
        :sync(message, fields) => set_fields("./{beliefs[message].folder}", fields)
        :retag(pick, added, removed) => {
          options = added.map(tag => "--add t{tag}") + removed.map(tag => "--remove t{tag}")
          command = "retag . {options.join(" ")}"
          if options.is_empty() or added.any(tag => removed.has(tag)) {
            expect run_command("{command} {pick.arguments(beliefs)}").exit_code == 2
          } else {
            change_chosen(edit beliefs, command, pick, (edit belief) => {
              for tag in added { belief.tags.add("t{tag}") }
              for tag in removed { belief.tags.swap_remove("t{tag}") }
            })
          }
        }
        :gather(pick, message) => {
          target = beliefs[message].folder
          change_chosen(edit beliefs, "gather . {target}", pick, (edit belief) => {
            belief.folder = target
          })
        }
        :redeliver(message, tags, is_busy) =>
          redeliver(edit beliefs[message], tags.map(tag => "t{tag}"), is_busy)
      }

      for folder in ["In", "Out"] {
        expect mailtag("list {folder}") == believed_listing(beliefs, folder)
        for row in legend_of(folder) {
          expect row.count
            == beliefs.count(belief => belief.folder == folder and belief.tags.has(row.tag))
        }
      }
    }
  })
}
