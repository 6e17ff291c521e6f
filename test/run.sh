#!/bin/sh
# Tries each command of the built program, $PROGRAM, on a real disk.
set -e

mailtag() { "$PROGRAM" "$@"; }

same() {
  [ "$1" = "$2" ] || { printf 'expected: %s\nbut got:  %s\n' "$2" "$1"; exit 1; }
}

mailtag init Inbox
id=$(echo 'Subject: quote' | mailtag deliver Inbox)
same "$(cat "Inbox/new/$id")" 'Subject: quote'
same "$(stat -c %a Inbox "Inbox/new/$id" | xargs)" '700 600'
