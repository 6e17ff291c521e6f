// Checks that the files that share an id are identical, before any of them is moved.
//
// It keeps digests, since the files may be in more folders than can be open at once. No file is
// removed on a digest's word: copies.stet compares the bytes.
import sha256 { Sha256 }
import ./index { Index }
import ./maildir { Maildir }
import ./problems { Problem }

// Whether a message that's leaving this folder has more than one file, and so has to be compared.
// It's in another folder if it's in the target, or is leaving that one too.
pub fn needs_comparing(index: Index, id: Str, is_in_another_folder: Bool) -> Bool {
  is_in_another_folder or index.has_several_files(id)
}

pub type Namesakes { digests: Map<Text, [u8; 32]> }  // by message id

pub fn Namesakes.new() -> Namesakes { Namesakes { digests: Map() } }

// Fails unless the message's files in this folder match each other, and all that came before. It
// opens none after the first that differs.
pub fn Namesakes.compare(edit self, edit index: Index, maildir: Maildir, id: Str) {
  _ = index.look_at_files(maildir, id, name => {
    file = try maildir.open_file(name)
    var hash = Sha256.new()
    file.read_with(chunk => hash.add(chunk))
    digest = hash.digest()
    if @digests.get_or_insert(id, digest) != digest { fail Problem.id_is_taken(id) }
    digest
  })
}
