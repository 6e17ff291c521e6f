#!/bin/sh
# Tries each command of the built program, $PROGRAM, on a real disk.
set -e

mailtag() { "$PROGRAM" "$@"; }

same() {
  [ "$1" = "$2" ] || { printf 'expected: %s\nbut got:  %s\n' "$2" "$1"; exit 1; }
}

mailtag init Inbox
id=$(echo 'Subject: quote' | mailtag deliver Inbox)
same "$(cat "Inbox/new/$id")" 'Subject: quote'
same "$(stat -c %a Inbox "Inbox/new/$id" | xargs)" '700 600'

tab=$(printf '\t')
mailtag init Won
mailtag add Inbox urgent "$id"
mailtag add Inbox 'call back' "Inbox/cur/$id:2,a"
same "$(ls Inbox/cur)" "$id:2,ab"
same "$(stat -c %a Inbox/dovecot-keywords)" 600
mailtag remove Inbox urgent "$id"
mailtag move Inbox Won "$id"
same "$(ls Won/cur)" "$id:2,a"
same "$(mailtag list Won --tag 'call back')" "$id${tab}call back"
mailtag tidy Inbox
same "$(mailtag legend Inbox)" ''

# A message is delivered with its tags, even while another tool has the lock.
mailtag init Leads
same "$(echo quote | mailtag deliver Leads --tag lead --tag 'call back' --quiet 2>&1)" ''
same "$(cat Leads/cur/*:2,ab)" quote
id=$(echo late | flock Leads timeout 20 "$PROGRAM" deliver Leads --tag urgent)
same "$(mailtag list Leads --tag urgent)" "$id${tab}urgent"
mailtag tidy Leads
same "$(cat "Leads/cur/$id:2,c")" late
same "$(ls Leads | xargs)" 'cur dovecot-keywords mailtag-side.json new tmp'

# A message that's stored is delivered, even if neither its id nor a warning can be printed.
mailtag init Mute
mailtag deliver Mute < /dev/null > /dev/full 2> err
mailtag deliver Mute --tag lead < /dev/null > /dev/full 2>&1
mailtag deliver Mute < /dev/null >&- 2>&-
mkfifo unread
exec 3<> unread 4> unread 3<&-  # This leaves a pipe that has no reader.
mailtag deliver Mute < /dev/null >&4 2>&4
exec 4>&-
same "$(mailtag list Mute | wc -l)" 4

# A name needn't be UTF-8, and a folder may be reached through a link.
odd=$(printf 'caf\351')
: > "Inbox/new/$odd"
ln -s Inbox Link
mailtag add Link été "$odd"
same "$(mailtag list Inbox)" "$odd${tab}été"
if mailtag move Inbox Link "$odd" 2> err; then exit 1; fi
same "$(cat err)" 'mailtag: a move needs two different folders'

# Such a name can have a tag in the side file too, which is as private as the mail.
mailtag init Full
: > "Full/new/$odd"
for number in $(seq 27); do mailtag add Full "tag$number" "$odd"; done
same "$(mailtag list Full --tag tag1 --tag tag27 | cut -f 1)" "$odd"
same "$(mailtag legend Full | tail -n 1)" "-${tab}1${tab}tag1"
same "$(stat -c %a Full/mailtag-side.json)" 600

# In a mailbox, names that aren't UTF-8 are printed as they are, and sorted by their bytes.
for folder in Box "Box/$odd" Box/caf가 Box/.To; do mailtag init "$folder"; done
touch "Box/$odd/new/$odd" "Box/$odd/new/caf가" Box/caf가/new/one
same "$(mailtag find Box/ --paths | xargs)" "Box/$odd/new/$odd Box/$odd/new/caf가 Box/caf가/new/one"
same "$(mailtag retag "Box/$odd" "$odd" --add go)" "Box/$odd${tab}$odd${tab}go"

# `list` sorts them as text, which puts these two the other way around.
same "$(mailtag list "Box/$odd" | cut -f 1 | xargs)" "caf가 $odd"

# The target may be spelled in any way.
ln -s .To Box/Near
ln -s "$PWD/Box/.To" Box/Far
for to in Box/Near Box/Far Box/../Box/.To "$PWD/Box/.To/"; do
  same "$(mailtag gather Box "$to" --tag go)" "Box/.To${tab}$odd${tab}go"
  mailtag move Box/.To Box "$odd"
done

# A message that's a symbolic link can be tagged, and still be read, but it can't be moved.
mailtag init Links
echo precious | tee store > Links/new/.beside
ln -s ../../store Links/new/far
ln -s .beside Links/new/near
mailtag add Links urgent far near
if mailtag move Links Won far 2> err; then exit 1; fi
same "$(cat err)" "mailtag: \"far\" is a symbolic link, so it can't be moved"
same "$(cat Links/cur/far:2,a Links/new/near:2,a | xargs)" 'precious precious'

# A path has to lead to a message of the command's own folder.
same "$(mailtag list Links Links/cur/far:2,a Won/new/near | cut -f 1 | xargs)" 'far near'
: > Won/new/near
if mailtag remove Links urgent Won/new/near 2> err; then exit 1; fi
same "$(cat err)" 'mailtag: "Won/new/near" isn'"'"'t a message of Links'

# Root can deliver to another user's folder, and list it, but can't change it otherwise.
mailtag init Hers
if [ "$(id -u)" = 0 ] && chown -R 1001:1002 Hers; then
  id=$(echo hello | mailtag deliver Hers)
  same "$(stat -c '%u %g %a' "Hers/new/$id")" '1001 1002 600'
  if mailtag add Hers urgent "$id" 2> err; then exit 1; fi
  same "$(cat err)" 'mailtag: "Hers" belongs to another user'
  same "$(mailtag list Hers)" "$id"

  # The legend, the side file and any note that it writes are hers too.
  id=$(mailtag deliver Hers $(seq -f '--tag t%02g' 27) < /dev/null)
  late=$(flock Hers "$PROGRAM" deliver Hers --tag late < /dev/null)
  same "$(ls Hers/cur)" "$id:2,abcdefghijklmnopqrstuvwxyz"
  for file in dovecot-keywords mailtag-side.json "mailtag-note-$late.json" "new/$late"; do
    same "$(stat -c '%u %g %a' "Hers/$file")" '1001 1002 600'
  done
fi

# A move to another disk keeps the contents, the mode and the time.
if far=$(mktemp -d -p /dev/shm); then
  trap 'rm -rf "$far"' EXIT
  head -c 30000000 /dev/urandom > large
  id=$(mailtag deliver Inbox < large)
  touch -d @1000000000 "Inbox/new/$id"
  mailtag add Inbox contract "$id"
  mailtag init "$far"
  mailtag move Inbox "$far" "$id"
  cmp large "$far/cur/$id:2,a"
  same "$(stat -c '%a %Y' "$far/cur/$id:2,a")" '600 1000000000'
  same "$(mailtag list "$far")" "$id${tab}contract"
  same "$(mailtag list Inbox)" "$odd${tab}été"
fi
