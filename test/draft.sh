#!/bin/sh
# Kills a real upgrade just before its draft would go live, and then tampers with the draft. The
# file was never touched, so the next run has to finish the upgrade.
set -eu

if ! strace -o /dev/null true 2> /dev/null; then
  echo "strace can't run here" > "$SKIP_FILE"
  exit 0
fi

printf 'port = 80\nworkers = 2\n' > v1
printf 'port = 80\nworkers = 4\n' > v2
printf 'port = 81\nworkers = 2\n' > mine
printf 'port = 81\nworkers = 4\n' > merged
draft=etc/.app.upconf-draft

# Kills the upgrade of `mine` from v1 to v2, which gives `merged`. The arguments tell strace where.
crash() {
  rm -rf etc
  mkdir etc
  cp mine etc/app
  "$PROGRAM" init etc/app v1
  code=0
  strace -f -o /dev/null "$@" "$PROGRAM" upgrade etc/app v2 > /dev/null 2>&1 || code=$?
  [ "$code" = 137 ] || { echo "expected a kill, got exit $code"; exit 1; }
  cmp merged "$draft"
}

finish() {
  "$PROGRAM" upgrade etc/app v2 > /dev/null
  cmp merged etc/app
}

crash -e inject=renameat2:signal=KILL:when=1
echo '# looks fine' >> "$draft"
finish

# This disk can't swap, so the record is saved twice, and the third rename is the draft's.
crash -e inject=renameat2:error=EINVAL -e inject=renameat:signal=KILL:when=3
rm "$draft"
finish

# With the draft gone and the file edited, a value that the killed upgrade would have written too is
# still mine.
printf 'a = 1\nb = 1\n' | tee v1 > mine
printf 'a = 2\nb = 2\n' | tee v2 > merged
printf 'a = 3\nb = 2\n' > v3
crash -e inject=renameat2:signal=KILL:when=1
rm "$draft"
sed -i 's/a = 1/a = 2/' etc/app
code=0
"$PROGRAM" upgrade etc/app v3 > out 2> err || code=$?
[ "$code $(cat out)" = '1 conflict in a' ] || { echo "exit $code: $(cat out)"; exit 1; }
printf 'a = 2\nb = 1\n' | cmp - etc/app
