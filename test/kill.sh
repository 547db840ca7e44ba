#!/bin/sh
# Kills a real upgrade at each system call that changes the disk. Then it edits the file as an
# editor would, and checks that the next upgrade comes out the same.
set -eu

if ! strace -o /dev/null true 2> /dev/null; then
  echo "strace can't run here" > "$SKIP_FILE"
  exit 0
fi

printf 'port = 80\nworkers = 2\ndebug = no\n' > v1
printf 'port = 80\nworkers = 4\ndebug = no\ncache = 1\n' > v2
printf 'port = 80\nworkers = 8\ndebug = no\ncache = 2\n' > v3
printf 'port = 82\nworkers = 8\ncache = 2\n' > expected
killed_before=0
killed_after=0

for call in fsync '/^rename' renameat2 unlinkat; do
  count=1
  while :; do
    rm -rf etc
    mkdir etc
    printf 'port = 81\nworkers = 2\n' > etc/app
    "$PROGRAM" init etc/app v1
    code=0
    strace -f -o /dev/null -e "inject=$call:signal=KILL:when=$count" \
      "$PROGRAM" upgrade etc/app v2 > /dev/null 2>&1 || code=$?
    if [ "$code" = 0 ]; then break; fi
    [ "$code" = 137 ] || { echo "$call $count: exit $code"; exit 1; }

    if grep -q cache etc/app; then
      defaults=v2 killed_after=$((killed_after + 1))
    else
      defaults=v1 killed_before=$((killed_before + 1))
    fi

    sed -i s/81/82/ etc/app
    "$PROGRAM" defaults etc/app | cmp - "$defaults"
    "$PROGRAM" upgrade etc/app v3 > /dev/null
    cmp expected etc/app
    count=$((count + 1))
  done
done

[ "$killed_before" -gt 0 ]
[ "$killed_after" -gt 0 ]
