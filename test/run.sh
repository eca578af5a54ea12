#!/bin/sh
# Runs the built program, $PROGRAM, on a small real tree with awkward things in it.
set -eu

expect_text() {
  grep -qF -- "$1" out || { echo "expected '$1', but got:"; cat out; exit 1; }
}

mkdir -p site/a/b "site/$(printf 'line\nbreak')" "site/$(printf 'not\377utf8')"
mkfifo site/pipe
ln -s .. site/a/loop
ln -s nowhere site/dangling

"$PROGRAM" site > out
expect_text 'Surveyed 5 folders'

limit=$(sort -n /proc/sys/fs/inotify/max_user_watches /proc/sys/user/max_inotify_watches | head -n 1)
tr -d , < out | grep -q "^Watches: 5 of $limit " || { echo "expected a limit of $limit"; cat out; exit 1; }
