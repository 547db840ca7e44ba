#!/bin/sh
# Kills a real upgrade just before its draft would go live, and then tampers with the draft. The
# file was never touched, so the next run has to finish the upgrade.
set -eu

if ! strace -o /dev/null true 2> /dev/null; then
  echo "strace can't run here" > "$SKIP_FILE"
  exit 0
fi

printf 'port = 80\nworkers = 2\n' > v1
printf 'port = 80\nworkers = 4\n' > v2
draft=etc/.app.upconf-draft

# The arguments tell strace where to kill it.
crash() {
  rm -rf etc
  mkdir etc
  printf 'port = 81\nworkers = 2\n' > etc/app
  "$PROGRAM" init etc/app v1
  code=0
  strace -f -o /dev/null "$@" "$PROGRAM" upgrade etc/app v2 > /dev/null 2>&1 || code=$?
  [ "$code" = 137 ] || { echo "expected a kill, got exit $code"; exit 1; }
  grep -q 'workers = 4' "$draft"
}

finish() {
  "$PROGRAM" upgrade etc/app v2 > /dev/null
  printf 'port = 81\nworkers = 4\n' | cmp - etc/app
}

crash -e inject=renameat2:signal=KILL:when=1
echo '# looks fine' >> "$draft"
finish

# This disk can't swap, so the record is saved twice, and the third rename is the draft's.
crash -e inject=renameat2:error=EINVAL -e inject=renameat:signal=KILL:when=3
rm "$draft"
finish
