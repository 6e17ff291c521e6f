# Reviews

## 2027-01-09, at f5a35ef

Read all of the code, and ran the built program on ext4 and tmpfs. I tried:
- 6,500 random steps against a plain model, with 34 tags, notes, nested folders, a second disk and a syncer's renames. Some of the deliveries, and over 1,000 other commands, were killed, or given a disk error, at a system call.
- Odd tags and folder names, folders reached through links and `..`, folders inside each other, damaged and missing files, and root's delivery to another user's folder.
- Deliveries that were empty, 300 MB, slow, interrupted, piped from `find`, or made while the lock was held or inotify failed.
- 5,000 folders, 200,000 notes, and up to 20 deliveries at once in a folder of 100,000 messages.

Apart from what follows, no tag or message was lost or changed. I didn't try a real power cut, or run as anyone but root.

### Bugs, worst first

**1. A directory in new/ or cur/ is taken for a message, so a folder that's there gets moved or broken up.**

    mailtag init Mail
    mailtag init Mail/new                            # she calls a folder "new"
    echo hi | mailtag deliver Mail/new --tag lead
    mailtag list Mail/new                            # ID  lead
    mailtag retag Mail --without done --add todo
    mailtag list Mail/new

Right: the last `list` still shows the message with `lead`, or else the second `init` is refused. SPEC.md has one message per *file*, README.md says that a folder's cur, new and tmp aren't searched, and rule 10 keeps every readable message readable.

Seen: `retag` exits with 0, and prints four "messages": `cur`, `new`, `tmp` and `dovecot-keywords`. The last `list` fails, as Mail/new "isn't a mail folder". Her message is now in `Mail/cur/cur:2,a/`, where no command shows it, and its legend is `Mail/cur/dovecot-keywords:2,a`.

Any directory does it. With a folder M/A/cur/Old whose mail is all tagged `keep`:
- `find M --without keep --paths` hands `M/A/cur/Old` to a sweeper.
- `gather M M/B --without keep` carries it off, with that mail, and exits with 0.
- `move M/B OTHER_DISK a Old z` then moves `a`, fails with "it's a folder", and leaves `z`.

**2. While tagged mail pours in, other commands can wait for minutes.** Make a folder of 100,000 messages. Have 20 processes each run `deliver F --tag lead --quiet` in a loop, as a mail server does with a backlog. Meanwhile, run `add F y m1` and `list F m1` again and again.

Right: a few seconds each. Either takes about 0.2 s alone, and no delivery that was ahead of it waits more than 2 s. NOTES.md lets a command wait as long as it takes, but here it's passed by deliveries that started long after it.

Seen, on 4 cores: in 7 minutes, the slowest `add`s took 145, 51 and 50 s, and the slowest `list`s 123, 83 and 35 s. With 10 processes the worst were 81 and 88 s, and with 4, under 6 s. With untagged deliveries at the same rate, 20 a second, none took over 0.4 s.

**3. A `--quiet` delivery can succeed and still print.** It takes a machine that's in trouble.

    (ulimit -n 14; echo hi | mailtag deliver In --tag lead --quiet; echo $?)

Right: no output. The ticket says that her mail server takes any output for an error, and NOTES.md that a delivery that can't give letters, for any reason, "succeeds with no warning".

Seen: the message is stored and the exit code is 0, but standard error has "The system's limit on open files has been reached…". Limits of 13 and 16 do the same. So does a disk error just after the draft is saved (`strace -f -o /dev/null -e inject=fsync:error=EIO:when=2`), with "A file failed to close as it was dropped…".

### For the owner to decide
Each of these follows from a rule in README.md or NOTES.md, but could hurt. I saw each one.
- **Should a letter that the legend doesn't explain stop `find`?** Deliver with `--tag keep`, and delete dovecot-keywords. `find F --without keep --paths` then lists the message, with exit code 0 and no warning, so a sweeper would delete it. A legend that's cut short isn't seen as damaged either: cut to `0 call`, it turns `call back` into `call`, and hides the later tags.
- **Should different files that share an id share their tags?** If `m,U=1:2,S` and `m,U=2:2,S` differ, `add F spam F/cur/m,U=1:2,S` tags both, and `find F --tag spam --paths` hands both to a sweeper.
- **Should tagging break a link to a message?** If Saved/cur/m:2,S is a symbolic link to In/cur/m:2,S, `retag Mail m --add x` exits with 0 and leaves the link dangling. NOTES.md assumes that there are no such links, but nothing checks.
- **Are DEL and U+0080 to U+009F control characters?** The ticket refuses a tag that has "a control character". NOTES.md narrows that to those below the space, so `--tag $'\x7f'` and `--tag $'\u0085'` are stored, and printed raw.
- **Should a mailbox's size be bounded by `ulimit -n`?** At the usual 1,024, `find` fails with "too many files are open" on more than about 1,010 folders. With a higher limit, 5,000 work.

## 2027-01-09, a second review, at 320c46c

The code hasn't changed, so the bugs and questions above still stand. I looked where that review didn't:
- Folders that are renamed, replaced or deleted during a command.
- Deliveries under limits on memory and file size, with signals and a 70 s stall of the disk, and with input that's closed, non-blocking, partly read, or a connection that's reset.
- Every character and stray byte that a tag may have, in the legend, the side file and a note. Every byte that an id or a folder's name may have. Tags that look like options.
- A reader and a syncer making 3 million renames among 60,000 messages, during `add`, `tidy`, `deliver`, `retag`, `gather` and `find`. Every tag stayed right.
- Retagging a million messages beside a reader (18 to 38 s), and moving 20,000 to another disk (6 s).
- Read-only folders and legends, and an unreadable directory, as root without its capabilities.

No message was lost. I didn't try a real power cut, a real mail server or another user either.

### Bugs, worst first

**1. If a folder is renamed, `find`, `retag` and `gather` can skip all of its mail, and exit with 0.** Here strace only holds the command still for a second, so that the rename comes at the right moment.

    for f in A B; do mailtag init Mail/$f; echo $f | mailtag deliver Mail/$f --tag lead; done
    strace -f -o /dev/null -e inject=getdents64:delay_enter=1s:when=11 \
      mailtag retag Mail --tag lead --remove lead --add prospect &
    sleep 0.5; mv Mail/A Mail/C; wait $!; echo $?
    mailtag list Mail/C

Right: both messages are retagged, or else the command fails, as it does when the rename comes a little later. The message was in the mailbox throughout, and rule 11 says that none is missed because it's being moved within it. `mailtag` can't rename a folder, so she or her reader has to, and the legend goes with it.

Seen: `retag` prints only B's message, and exits with 0 and no warning. C's message still has `lead`. `find Mail` and `gather Mail Mail/B --tag lead` leave it out likewise. Without strace, on 300 folders with one rename at a random moment in each run, 12 of 300 `find`s and 2 of 40 `retag`s silently missed that folder.

**2. Under a memory limit, tagged mail stops arriving once the folder is large.** Mail servers often run their filters under such a limit. Give F 300,000 messages, with names like `cur/1700000000.M123456P12345.host7:2,S`.

    (ulimit -v 262144                                             # 256 MB
     echo hi | mailtag deliver F --quiet; echo $?                 # 0
     echo hi | mailtag deliver F --tag lead --quiet; echo $?)     # 102

Right: the message arrives, with its tag. Rule 6 says that mail keeps arriving, and NOTES.md that if a delivery "can't give letters, for any reason, it leaves a note, and still succeeds". It does just that, under the same limit, if someone holds the folder's lock.

Seen: "stopped: Memory" and exit code 102. The message isn't delivered, and its draft stays in tmp/. Trying again does the same. At 128 MB, 100,000 messages are enough, and at 64 MB, 50,000.

**3. A tagged delivery can hang, holding the lock, if its folder is replaced.** That might be at the turn of a year. The moment is brief, so strace widens it here too.

    mailtag init In
    echo hi | strace -f -o /dev/null -e inject=inotify_add_watch:delay_exit=1s:when=3 \
      mailtag deliver In --tag x &
    sleep 0.5; mv In Old; mailtag init In
    mailtag list Old

Right: the message arrives in one of the two folders, or the delivery fails, within seconds. Nothing else is running, and README.md says that a delivery waits two seconds at most for other tools.

Seen: after two minutes, when I ended them, the message was still a draft in Old/tmp, and `list Old` was still waiting for the lock. Without strace, I made In a symbolic link, and switched it to another folder once during each delivery. Of 2,644 deliveries, 10 hung until I killed them after 5 s, and the rest succeeded.

### For the owner to decide
Each of these follows from a rule in README.md or NOTES.md, but could hurt. I saw each one.
- **Should a folder that has lost its empty tmp/ be skipped in silence?** Some backups and cleaners drop empty directories. After `rmdir Mail/A/tmp`, `retag Mail --tag lead --remove lead --add prospect` exits with 0 and leaves out all of A's mail, though A has a legend and messages.
- **Should a backup's suffix count as letters?** If a means `spam`, then after `cp F/cur/m:2,S F/cur/m:2,S.bak`, `find F --tag spam --paths` hands both files to a sweeper. A later `add F keep m` writes the a into the original's name, so it stays spam when the backup is deleted.
- **Should a `retag` that fails print what it had changed in its last folder?** With `todo` on three messages and a disk error at the third rename, `retag Q --tag todo --remove todo` prints nothing, and a second run prints only the third. A tool that takes its work from that output never hears of the other two.
