#!/bin/sh
# Kills a real upgrade, and a real undo, at each system call that changes the disk. Then it edits the
# file as an editor would, and checks that the next upgrade comes out the same.
set -eu

if ! strace -o /dev/null true 2> /dev/null; then
  echo "strace can't run here" > "$SKIP_FILE"
  exit 0
fi

printf 'port = 80\nworkers = 2\ndebug = no\n' > v1
printf 'port = 80\nworkers = 4\ndebug = no\ncache = 1\n' > v2
printf 'port = 80\nworkers = 8\ndebug = no\ncache = 2\n' > v3
printf 'port = 82\nworkers = 8\ncache = 2\n' > expected

# The arguments are the command to kill.
kill_at_each_call() {
  left_at_v1=0
  left_at_v2=0

  for call in fsync '/^rename' renameat2 unlinkat; do
    count=1
    while :; do
      rm -rf etc
      mkdir etc
      printf 'port = 81\nworkers = 2\n' > etc/app
      "$PROGRAM" init etc/app v1
      if [ "$1" = undo ]; then "$PROGRAM" upgrade etc/app v2 > /dev/null; fi
      code=0
      strace -f -o /dev/null -e "inject=$call:signal=KILL:when=$count" \
        "$PROGRAM" "$@" > /dev/null 2>&1 || code=$?
      if [ "$code" = 0 ]; then break; fi
      [ "$code" = 137 ] || { echo "$1 $call $count: exit $code"; exit 1; }

      if grep -q cache etc/app; then
        defaults=v2 left_at_v2=$((left_at_v2 + 1))
      else
        defaults=v1 left_at_v1=$((left_at_v1 + 1))
      fi

      sed -i s/81/82/ etc/app
      "$PROGRAM" defaults etc/app | cmp - "$defaults"
      "$PROGRAM" upgrade etc/app v3 > /dev/null
      cmp expected etc/app
      count=$((count + 1))
    done
  done

  [ "$left_at_v1" -gt 0 ]
  [ "$left_at_v2" -gt 0 ]
}

kill_at_each_call upgrade etc/app v2
kill_at_each_call undo etc/app
