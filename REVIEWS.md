# Reviews

## 2027-01-09, at f5a35ef

Read all of the code, and ran the built program on ext4 and tmpfs. I tried:
- 6,500 random steps against a plain model, with 34 tags, notes, nested folders, a second disk and a syncer's renames. Some of the deliveries, and over 1,000 other commands, were killed, or given a disk error, at a system call.
- Odd tags and folder names, folders reached through links and `..`, folders inside each other, damaged and missing files, and root's delivery to another user's folder.
- Deliveries that were empty, 300 MB, slow, interrupted, piped from `find`, or made while the lock was held or inotify failed.
- 5,000 folders, 200,000 notes, and up to 20 deliveries at once in a folder of 100,000 messages.

Apart from what follows, no tag or message was lost or changed. I didn't try a real power cut, or run as anyone but root.

### Bugs, worst first

**1. A directory in new/ or cur/ is taken for a message, so a folder that's there gets moved or broken up.**

    mailtag init Mail
    mailtag init Mail/new                            # she calls a folder "new"
    echo hi | mailtag deliver Mail/new --tag lead
    mailtag list Mail/new                            # ID  lead
    mailtag retag Mail --without done --add todo
    mailtag list Mail/new

Right: the last `list` still shows the message with `lead`, or else the second `init` is refused. SPEC.md has one message per *file*, README.md says that a folder's cur, new and tmp aren't searched, and rule 10 keeps every readable message readable.

Seen: `retag` exits with 0, and prints four "messages": `cur`, `new`, `tmp` and `dovecot-keywords`. The last `list` fails, as Mail/new "isn't a mail folder". Her message is now in `Mail/cur/cur:2,a/`, where no command shows it, and its legend is `Mail/cur/dovecot-keywords:2,a`.

Any directory does it. With a folder M/A/cur/Old whose mail is all tagged `keep`:
- `find M --without keep --paths` hands `M/A/cur/Old` to a sweeper.
- `gather M M/B --without keep` carries it off, with that mail, and exits with 0.
- `move M/B OTHER_DISK a Old z` then moves `a`, fails with "it's a folder", and leaves `z`.

**2. While tagged mail pours in, other commands can wait for minutes.** Make a folder of 100,000 messages. Have 20 processes each run `deliver F --tag lead --quiet` in a loop, as a mail server does with a backlog. Meanwhile, run `add F y m1` and `list F m1` again and again.

Right: a few seconds each. Either takes about 0.2 s alone, and no delivery that was ahead of it waits more than 2 s. NOTES.md lets a command wait as long as it takes, but here it's passed by deliveries that started long after it.

Seen, on 4 cores: in 7 minutes, the slowest `add`s took 145, 51 and 50 s, and the slowest `list`s 123, 83 and 35 s. With 10 processes the worst were 81 and 88 s, and with 4, under 6 s. With untagged deliveries at the same rate, 20 a second, none took over 0.4 s.

**3. A `--quiet` delivery can succeed and still print.** It takes a machine that's in trouble.

    (ulimit -n 14; echo hi | mailtag deliver In --tag lead --quiet; echo $?)

Right: no output. The ticket says that her mail server takes any output for an error, and NOTES.md that a delivery that can't give letters, for any reason, "succeeds with no warning".

Seen: the message is stored and the exit code is 0, but standard error has "The system's limit on open files has been reached…". Limits of 13 and 16 do the same. So does a disk error just after the draft is saved (`strace -f -o /dev/null -e inject=fsync:error=EIO:when=2`), with "A file failed to close as it was dropped…".

### For the owner to decide
Each of these follows from a rule in README.md or NOTES.md, but could hurt. I saw each one.
- **Should a letter that the legend doesn't explain stop `find`?** Deliver with `--tag keep`, and delete dovecot-keywords. `find F --without keep --paths` then lists the message, with exit code 0 and no warning, so a sweeper would delete it. A legend that's cut short isn't seen as damaged either: cut to `0 call`, it turns `call back` into `call`, and hides the later tags.
- **Should different files that share an id share their tags?** If `m,U=1:2,S` and `m,U=2:2,S` differ, `add F spam F/cur/m,U=1:2,S` tags both, and `find F --tag spam --paths` hands both to a sweeper.
- **Should tagging break a link to a message?** If Saved/cur/m:2,S is a symbolic link to In/cur/m:2,S, `retag Mail m --add x` exits with 0 and leaves the link dangling. NOTES.md assumes that there are no such links, but nothing checks.
- **Are DEL and U+0080 to U+009F control characters?** The ticket refuses a tag that has "a control character". NOTES.md narrows that to those below the space, so `--tag $'\x7f'` and `--tag $'\u0085'` are stored, and printed raw.
- **Should a mailbox's size be bounded by `ulimit -n`?** At the usual 1,024, `find` fails with "too many files are open" on more than about 1,010 folders. With a higher limit, 5,000 work.
