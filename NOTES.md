# Notes

## Open question
- Should a command make sure that its watches are on the folder that it opened? They go by path, so a path that's switched away and back can leave them on another folder, as README.md's limits say. A reader's rename during the listing could then break rule 1 or 3. Stet can't watch an open directory, and the check that's left, touching new/ and cur/ in every command, is one that other programs would see.

## Rules that must always hold
1. A message never gains or loses a tag because a letter was reassigned or another message was delivered, even for a moment, or after a crash.
2. When two tools add different tags to one message, it ends up with both.
3. A letter gets a new meaning only when no message or pending move carries the old one.
4. A message that changes folders keeps exactly its tags.
5. Tags never run out. When letters do, it's the rarest tag that gives one up.
6. Mail keeps arriving, whatever the tool is doing, and arriving mail never keeps a command waiting for more than a few seconds.
7. No message is ever lost or altered, and one that could be read before a command can be read after it.
8. A change that was reported as done survives a power cut.
9. A rename that changes only a message's fields or flags never changes its tags, whatever a command is doing then.
10. Files that share an id never keep another message from getting a tag, and neither is overwritten.
11. `find`, `retag` and `gather` never miss a message, or meet it twice, because it's being moved within the mailbox, even to a new folder.
12. Choosing and changing are one step. If two tools run `retag Mail --tag todo --remove todo` at once, just one of them prints each message.
13. However `retag` is interrupted, no message has lost a `--remove` tag without having every `--add` tag. So running a rename again finishes it.
14. No mix of commands deadlocks, even on mailboxes inside each other.
15. `retag` and `gather` make every refusal before any change, in any folder.
16. No command ever meets a new message without all of the tags that it was delivered with, unless they've since been removed.
17. `--without` never chooses a message that has an unexplained letter.
18. No command renames or moves a directory.

## Other rules
These are the ones that neither SPEC.md nor README.md gives.

### Letters and names
- A new tag gets a blank letter, or else an unused one, or else the rarest tag's. Ties go to the earliest letter. Of several new tags in one command, the commonest go first, and once one of those is the rarest, the rest go to the side file. An evicted tag gets a letter again when it's added while one is unused, or when `tidy` finds it commoner than a tag that has one.
- A message moves from new/ to cur/ when it gets a letter, unless it's a symbolic link whose target doesn't start with `/` or `../`, which would lead elsewhere from there.
- A file's name has to hold its letters, so a change fails if it would make one longer than the disk allows, usually 255 bytes. That's a failure of the disk and not a refusal, so `retag` may have changed earlier folders by then.
- A side file that was written with fields in its ids keeps all of its tags. Entries that have one id are joined, and the folder's next change saves them that way.
- A control character in an id, a folder's name or a path is printed as `?`.

### Deliveries and notes
- A delivery with tags reads all of its input, and then waits up to a second for any command that's waiting, and a second for the lock. It gives the lock up if a command is waiting by then. If it can't give letters, for that or any other reason, it leaves a note, and succeeds with no warning. The folder's next change first gives letters to the tags in its notes, as if one move had brought those messages.
- A message counts as stored once it would survive a power cut. So if the disk fails the sync just after it has appeared, `deliver` exits with 1 and leaves it there. A second copy is better than a lost one.
- A killed delivery leaves its draft in tmp/, and any note stays until the first change after that draft is deleted. One that fails or is killed while it gives letters may have evicted a tag, and left its own in the legend, unused.

### Moves and shared ids
- Moving a message that's only in the target succeeds, so that a move can be repeated.
- A power cut during a move, or any interruption of one between disks, can leave a message in both folders, with its tags in each. Repeating the move removes the source's copy, and the other keeps the tags and flags of both. So one that was taken off just one copy comes back.
- When a move finds the message in the target, or a reader flags it while it's being copied, it ends up with the flags of both names. But it's trash (T) only if both were. It keeps the fields that it has in the target.
- A copy on another disk keeps the original's time and mode, and its owner can always read it.
- When a different file has the name that a change within a folder needs, the file that's being renamed gets the extra field. So does one whose name a directory has, even in the target of a move. The field is the lowest number that's free, or just a comma if the name has no room for one. Both files keep their contents, flags and id. A symbolic link, or a file that can't be read, counts as different.
- A `move` or `gather` is refused unless all of the files with a message's id are identical, both those that it would take and those in the target. A message that `gather` joins with the target's copy counts as moved, and is printed once. That copy needn't have been chosen. Copies in other folders that weren't chosen stay where they are.

### Refusals and interruptions
- A damaged legend, side file or note, or a new/ or cur/ that's a mail folder itself, stops every command in that folder but `init` and `deliver`, and every command on a mailbox that has the folder. The inner folder still works when it's named by itself, so that its mail can be moved out.
- A command that names a missing message changes nothing, and nor does a move that's refused. But `add`, `remove` and `move` first finish any rename that a kill or a power cut left half done.
- A path that's given to `add`, `remove`, `move` or `list` has to be directly in the new/ or cur/ of one of their folders, or be a symbolic link to such a file with the same id, or lead nowhere. So a draft, a hard link elsewhere and a message of a folder inside theirs are refused, as is a path that can't be looked up. `find`, `retag` and `gather` take any path for its id.
- A command that's interrupted may have dealt with only some of its messages. A `retag` or `gather` that fails partway prints the messages of the folders that it had finished, and one that's killed prints nothing. A `retag` may leave a message with both its added tags and its removed ones. A second run finishes that if it still chooses the message, which `--without` an added tag would prevent.
- If a folder is renamed or replaced during a command, the command either finishes in the folder that it opened, or fails. A delivery finishes there, with a note if need be.
- A command on a mailbox starts its work once a search for folders finds the same ones as before, and no directory was made meanwhile. It fails if any directory that it searches is renamed during that search. A directory that lacks cur/, new/ or tmp/ isn't an error, since a tool may still be making it.

### Owners
- A folder's owner is the owner of its top directory, and a message that another user delivers gets that directory's group too. `init` refuses another user's folder even if nothing is missing from it.
- Folders aren't shared between users. `list`, `legend` and `find` do work on one that's read-only or someone else's, but there they may miss a message that's being renamed.
