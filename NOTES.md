# Notes

## Rules that must always hold
1. A message never gains or loses a tag because a letter was reassigned, even for a moment, or after a crash.
2. When two tools add different tags to one message, it ends up with both.
3. A letter gets a new meaning only when no message or pending move carries the old one.
4. A message that changes folders keeps exactly its tags.
5. I never run out of tags, and when letters run out, it's the rarest tag that gives one up.
6. Mail keeps arriving, whatever the tool is doing.
7. No message is ever lost or altered, and a change that was reported as done survives a power cut.
8. A rename that changes only a message's fields or flags never changes its tags, whatever a command is doing then.
9. Files that share an id never keep another message from getting a tag, and neither is overwritten.
10. A message that I could read before a command, I can read after it.
11. `find`, `retag` and `gather` never miss a message, or meet it twice, because it's being moved within the mailbox, even to a new folder.
12. Choosing and changing are one step. If two tools run `retag Mail --tag todo --remove todo` at once, just one of them prints each message.
13. However `retag` is interrupted, no message has lost a `--remove` tag without having every `--add` tag. So running a rename again finishes it.
14. No mix of commands deadlocks, even on mailboxes inside each other.
15. `retag` and `gather` make every refusal before any change, in any folder.
16. No command ever meets a new message without all of the tags that it was delivered with, unless I've since removed them.
17. Delivering with tags never changes another message's tags.
18. `--without` never chooses a message that has an unexplained letter.
19. No command renames or moves a directory.
20. Arriving mail never keeps a command waiting for more than a few seconds.

## Other rules
- Tags are changed, and messages moved, only by `mailtag`. A plain `mv` carries letters to a legend where they mean something else, and a program that only reads letters doesn't see a tag in the side file or in a note.
- The legend is `dovecot-keywords`, and Dovecot doesn't serve the folders. It wouldn't take our lock, or expect letters to be reused.
- A tag is any text that isn't empty and has no control character below the space. Case matters.
- A side file that was written with fields in its ids keeps all of its tags. Entries that now have one id are joined, and the folder's next change saves them that way.
- A new tag gets a letter: a blank one, or else an unused one, or else the rarest tag's. Ties go to the earliest letter. Of several new tags in one `move`, `gather`, `retag` or `deliver`, the commonest go first, and once one of those is the rarest, the rest go to the side file.
- An evicted tag gets a letter again when it's added while one is unused, or when `tidy` finds it commoner than a tag that has one.
- A letter that's on a message but not in the legend is never given out, and that message can't be moved until the legend explains it.
- A delivery's letters may come late. One with tags reads all of its input, and then waits up to a second for any command that's waiting, and a second for the lock. It gives the lock up if a command is waiting by then. If it can't give letters, for that or any other reason, it leaves a note, and still succeeds with no warning. A sweeper that reads the files itself has to read the notes too.
- The next change to a folder first gives letters to the tags in its notes, as if one move had brought those messages.
- A damaged legend, side file or note, or a new/ or cur/ that's a mail folder itself, stops every command in that folder but `init` and `deliver`, and every command on a mailbox that has the folder. The inner folder still works when it's named by itself, so that its mail can be moved out.
- Commands other than `deliver` wait for a lock as long as it takes, and `list`, `legend` and `find` wait behind a change that's already waiting. So don't run `mailtag` on a folder while you hold its lock yourself.
- A command that names a missing message changes nothing, and nor does a move that's refused. But `add`, `remove` and `move` first finish any rename that a kill or a power cut left half done. A command that's interrupted may have dealt with only some of its messages.
- A path that's given to `add`, `remove`, `move` or `list` has to be directly in the new/ or cur/ of one of their folders, or be a symbolic link to such a file with the same id, or lead nowhere. So a draft, a hard link elsewhere and a message of a folder inside theirs are refused, as is a path that can't be looked up. `find`, `retag` and `gather` take any path for its id.
- Moving a message that's only in the target succeeds, so that a move can be repeated. A different message with the same id there is refused.
- A copy on another disk keeps the original's time and mode, and its owner can always read it.
- A power cut during a move, or any interruption of one between disks, can leave a message in both folders, with its tags in each. Repeating the move removes the source's copy, and the other keeps the tags and flags of both. So one that was taken off just one copy comes back.
- When a move finds the message in the target, or a reader flags it while it's being copied, it ends up with the flags of both names. But it's trash (T) only if both were. It keeps the fields that it has in the target.
- A message moves from new/ to cur/ when it gets a letter, unless it's a symbolic link whose target doesn't start with `/` or `../`, which would lead elsewhere from there. Files in one folder that share an id count as one message. A reader that changes flags by a link and an unlink, in place of a rename, can leave such a pair. Identical files become one when a change gives them the same name.
- When a change within a folder would give two different files one name, the one that's being renamed gets an extra field, as in `ID,1:2,S`. That's the lowest number that's free, or just a comma if the name has no room for one. Both keep their contents, flags and id. A symbolic link, or a file that can't be read, counts as different.
- A message gets an extra field in the same way if a directory has the name that it needs, even in the target of a move.
- A `move` or `gather` that would take two different files with one id is refused before it changes anything. So is one whose target has any file with that id that differs. Give one another id, or delete it, to go on.
- No symbolic link leads to another message's file. Tagging or moving that message would break the link.
- A file's name has to hold its letters, so a change fails if it would make one longer than the disk allows, usually 255 bytes. That's a failure of the disk, even in `retag`, which may have changed earlier folders by then.
- A folder's owner is the owner of its top directory. A message that another user delivers gets that directory's group too. Its tags get letters as usual, and any legend, side file or note that's written for them is the owner's. `init` refuses another user's folder even if nothing is missing from it.
- Folders aren't shared between users. `list`, `legend` and `find` do work on one that's read-only or someone else's, but there they may miss a message that's being renamed.
- Every command but `init` and `deliver` needs inotify, and fails if the user has run out of watches.
- If a folder is renamed or replaced during a command, the command either finishes in the folder that it opened, or fails. A delivery finishes there, with a note if need be.
- A message counts as stored once it would survive a power cut. So if the disk fails the sync just after it has appeared, `deliver` exits with 1 and leaves it there. A second copy is better than a lost one.
- A killed delivery leaves its draft in tmp/, as is usual in a Maildir. Any note stays until the first change after that draft is deleted. One that fails or is killed while it gives letters may have evicted a tag, and left its own in the legend, unused.
- A directory that lacks cur, new or tmp isn't a folder of a mailbox, and isn't an error, since a tool may still be making it. A command on a mailbox starts its work once a look for folders finds the same ones as before, and no directory was made meanwhile. It fails if any directory that it searches is renamed during that look.
- A message that `gather` joins with a copy in TO counts as moved, and is printed once. That copy needn't have been chosen. Copies in other folders that weren't chosen stay where they are.
- A `retag` or `gather` that fails partway prints the messages of the folders that it had finished. One that's killed prints nothing.
- An interrupted `retag` may leave a message with its added tags, and still with its removed ones. A second run finishes it if it still chooses the message, which `--without` an added tag would prevent.
- A control character in a folder's name or a path is printed as `?`, as it is in an id.
