// The side file, which holds the tags that aren't written as letters.
import io
import json { Json }
import ./legend { Tag }
import ./maildir { Maildir }
import ./marks { Marks }
import ./names
import ./problems { Problem }
import ./tagging { Tagging }

pub const file_name = "mailtag-side.json"

pub data SideFile { tags_by_message: Map<Text, List<Tag>> = Map() }
pub SideFile is Json { is_saved = true }

pub fn SideFile.tags_of(self, id: Str) -> List<Tag> { @tags_by_message.get(id) else [] }

// An older side file has fields in its ids, and so may have several entries for one message.
pub fn SideFile.joined(self) -> SideFile {
  claim every id: Text, tag: Tag {
    result.tags_of(id).has(tag)
      == any key, tags in @tags_by_message { names.id_in(key) == id and tags.has(tag) }
  }

  var joined = SideFile {}
  for key, tags in @tags_by_message {
    invariant every id: Text, tag: Tag {
      joined.tags_of(id).has(tag) == any done, its_tags in @tags_by_message {
        not _rest.has(done) and names.id_in(done) == id and its_tags.has(tag)
      }
    }

    edit entry = joined.tags_by_message.get_or_insert(names.id_in(key), [])
    entry.append(tags.filter(tag => not entry.has(tag)))
  }

  joined
}

// Returns the side file in which each message has the tags that `entry` returns for it.
pub fn SideFile.of(tagging: Tagging, entry: fn(Str, Marks) -> List<Tag>) -> SideFile {
  claim every id, marks in tagging.messages { result.tags_of(id) == entry(id, marks) }

  var side = SideFile {}
  for id, marks in tagging.messages {
    invariant every each, its_marks in tagging.messages {
      side.tags_of(each) == if _rest.has(each) { [] } else { entry(each, its_marks) }
    }

    tags = entry(id, marks)
    if not tags.is_empty() { side.tags_by_message[id] = tags }
  }

  side
}

pub fn SideFile.load(maildir: Maildir) -> SideFile {
  saved = maildir.top.read(file_name) catch io.Error { reason: :missing, .. } { return SideFile {} }
  json.decode_saved<SideFile>(saved) catch e {
    fail Problem.damaged_json(maildir.top.name_of(file_name), e)
  }
}
