#!/bin/sh
# Runs the built program, $PROGRAM, on a small real tree with awkward things in it.
set -eu

expect_text() {
  grep -qF -- "$1" out || { echo "expected '$1', but got:"; cat out; exit 1; }
}

mkdir -p site/a/b "site/$(printf 'line\nbreak')" "site/$(printf 'not\377utf8')"
mkfifo site/pipe
ln -s .. site/a/loop
ln -s nowhere site/dangling

"$PROGRAM" site > out
expect_text 'Surveyed 5 folders'

limit=$(sort -n /proc/sys/fs/inotify/max_user_watches /proc/sys/user/max_inotify_watches | head -n 1)
tr -d , < out | grep -q "^Watches: 5 of $limit " || { echo "expected a limit of $limit"; cat out; exit 1; }

# A rule can name any folder by its printed path, and a link is no folder.
printf '%s\n' 'watch line\x0abreak' 'background not\xffutf8' 'watch a/loop' > rules
status=0
"$PROGRAM" site --rules rules > out 2>&1 || status=$?
[ "$status" = 1 ] || { echo "expected exit code 1, but got $status"; cat out; exit 1; }
expect_text 'watch       line\x0abreak'
expect_text 'background  not\xffutf8'
expect_text 'line 3 of the --rules file has no effect'
