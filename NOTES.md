# Notes

## Open questions
- **Do her other tools go through this one?** SPEC.md doesn't say. Any program may deliver mail, delete it, or rename it to change flags such as "seen", with no lock. But tags have to be changed, and messages moved between folders, by `mailtag`. A plain `mv` carries letters to a legend where they mean something else, and a program that only reads letters doesn't see a tag in the side file.
- **Which legend?** SPEC.md names no format, so folders are Maildirs, and the legend is `dovecot-keywords`, which existing mail is likeliest to have. Dovecot itself doesn't take our lock or expect letters to be reused, so it mustn't serve the same folders.
- **Does a brand-new tag count as "the rarest"?** We say no: it gets a letter, and the rarest tag that had one goes to the side file.

## Rules that must always hold
1. A message never gains or loses a tag because a letter was reassigned, even for a moment, or after a crash.
2. When two tools add different tags to one message, it ends up with both.
3. A letter gets a new meaning only when no message or pending move carries the old one.
4. A message that changes folders keeps exactly its tags.
5. I never run out of tags, and when letters run out, it's the rarest tag that gives one up.
6. Mail keeps arriving, whatever the tool is doing.
7. No message is ever lost or altered, and a change that was reported as done survives a power cut.
