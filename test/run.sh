#!/bin/sh
# Runs the built program, $PROGRAM, on real files in an empty folder.
set -eu

# Runs the program, saves what it prints in the files out and err, and checks its exit code.
expect_exit() {
  expected=$1
  shift
  code=0
  "$PROGRAM" "$@" > out 2> err || code=$?
  [ "$code" = "$expected" ] || { echo "$*: expected exit $expected, got $code: $(cat err)"; exit 1; }
}

mkdir etc
printf 'port = 80\nworkers = 2\n' > v1
printf '# ours\nport = 81\nworkers = 2\n' > etc/app.conf

expect_exit 0 init etc/app.conf v1
expect_exit 0 defaults etc/app.conf
cmp v1 out
[ "$(stat -c %a etc/.app.conf.upconf)" = 700 ]
