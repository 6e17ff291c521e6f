# Notes

## Open questions
- **Should a move take both of two different files that share an id?** It takes one and refuses the other, even if their names differ only in their fields. Since they count as one message, we could move both.
- **Does any symbolic link lead to another message's file?** We assume not. Tagging or moving that message renames its file, as a reader's flag does, and the link then leads nowhere. Rule 10 can't cover that, since such a link could be in any folder.

## Rules that must always hold
1. A message never gains or loses a tag because a letter was reassigned, even for a moment, or after a crash.
2. When two tools add different tags to one message, it ends up with both.
3. A letter gets a new meaning only when no message or pending move carries the old one.
4. A message that changes folders keeps exactly its tags.
5. I never run out of tags, and when letters run out, it's the rarest tag that gives one up.
6. Mail keeps arriving, whatever the tool is doing.
7. No message is ever lost or altered, and a change that was reported as done survives a power cut.
8. A rename that changes only a message's fields or flags never changes its tags, whatever a command is doing then.
9. Files that share an id never keep another message from getting a tag, and neither is overwritten.
10. A message that I could read before a command, I can read after it.

## Other rules
- Tags are changed, and messages moved, only by `mailtag`. A plain `mv` carries letters to a legend where they mean something else, and a program that only reads letters doesn't see a tag in the side file.
- The legend is `dovecot-keywords`, and Dovecot doesn't serve the folders. It wouldn't take our lock, or expect letters to be reused.
- A tag is any text that isn't empty and has no control character below the space. Case matters.
- A side file that was written with fields in its ids keeps all of its tags. Entries that now have one id are joined, and the folder's next change saves them that way.
- A new tag gets a letter: a blank one, or else an unused one, or else the rarest tag's. Ties go to the earliest letter. Of several new tags in one move, the commonest go first, and once one of those is the rarest, the rest go to the side file.
- An evicted tag gets a letter again when it's added while one is unused, or when `tidy` finds it commoner than a tag that has one.
- A letter that's on a message but not in the legend is never given out, and that message can't be moved until the legend explains it.
- A damaged legend or side file stops every command in that folder but `init` and `deliver`.
- Commands wait for a lock as long as it takes, and `list` and `legend` wait behind a change that's already waiting. So don't run `mailtag` on a folder while you hold its lock yourself.
- A command that names a missing message changes nothing, and nor does a move that names a symbolic link. But even those first finish any rename that a kill or a power cut left half done. A command that's interrupted may have dealt with only some of its messages.
- Moving a message that's only in the target succeeds, so that a move can be repeated. A different message with the same id there is refused.
- A copy on another disk keeps the original's time and mode, and its owner can always read it.
- A power cut during a move, or any interruption of one between disks, can leave a message in both folders, with its tags in each. Repeating the move removes the source's copy, and the other keeps the tags and flags of both. So one that was taken off just one copy comes back.
- When a move finds the message in the target, or a reader flags it while it's being copied, it ends up with the flags of both names. But it's trash (T) only if both were. It keeps the fields that it has in the target.
- A message moves from new/ to cur/ when it gets a letter, unless it's a symbolic link whose target doesn't start with `/` or `../`, which would lead elsewhere from there. Files in one folder that share an id count as one message. A reader that changes flags by a link and an unlink, in place of a rename, can leave such a pair. Identical files become one when a change gives them the same name.
- When a change within a folder would give two different files one name, the one that's being renamed gets an extra field, as in `ID,1:2,S`. That's the lowest number that's free, or just a comma if the name has no room for one. Both keep their contents, flags and id. A symbolic link, or a file that can't be read, counts as different.
- A move of two different files that share an id takes one and refuses the other. Give one another id, or delete it, to go on.
- A file's name has to hold its letters, so a change fails if it would make one longer than the disk allows, usually 255 bytes.
- A folder's owner is the owner of its top directory. A message that another user delivers gets that directory's group too. `init` refuses another user's folder even if nothing is missing from it.
- Folders aren't shared between users. `list` and `legend` do work on one that's read-only or someone else's, but there they may miss a message that's being renamed.
- Every command but `init` and `deliver` needs inotify, and fails if the user has run out of watches.
- A killed delivery leaves its draft in tmp/, as is usual in a Maildir.
