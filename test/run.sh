#!/bin/sh
# Runs the built program, $PROGRAM, on real files in an empty folder.
set -eu

# Runs the program, saves what it prints in the files out and err, and checks its exit code.
expect_exit() {
  expected=$1
  shift
  code=0
  "$PROGRAM" "$@" > out 2> err || code=$?
  [ "$code" = "$expected" ] || { echo "$*: expected exit $expected, got $code: $(cat err)"; exit 1; }
}

mkdir etc
printf 'port = 80\nworkers = 2\n' > v1
printf '# ours\nport = 81\nworkers = 2\n' > etc/app.conf

expect_exit 0 init etc/app.conf v1
expect_exit 0 defaults etc/app.conf
cmp v1 out
[ "$(stat -c %a etc/.app.conf.upconf)" = 700 ]

printf 'port = 80\nworkers = 4\n' > v2
printf 'port = 80\nworkers = 8\n' > v3

# A program that has the file open for writing holds the upgrade back.
cp etc/app.conf before
exec 3>> etc/app.conf
expect_exit 2 upgrade etc/app.conf v2
exec 3>&-
cmp before etc/app.conf
[ ! -e etc/.app.conf.upconf-draft ]

# The file keeps its mode, its owner and a link to it, and nothing is left lying around.
chmod 640 etc/app.conf
if [ "$(id -u)" = 0 ]; then chown 1234:2345 etc/app.conf; fi
permissions=$(stat -c '%a %u %g' etc/app.conf)
ln -s etc/app.conf link
expect_exit 0 upgrade link v2
printf '# ours\nport = 81\nworkers = 4\n' | cmp - etc/app.conf
[ -L link ]
[ "$(stat -c '%a %u %g' etc/app.conf)" = "$permissions" ]
[ "$(LC_ALL=C ls -A etc | tr '\n' ' ')" = '.app.conf.upconf app.conf ' ]

# So does an undo, even if the mode has changed since.
chmod 600 etc/app.conf
permissions=$(stat -c '%a %u %g' etc/app.conf)
expect_exit 0 undo link
echo undone | cmp - out
cmp before etc/app.conf
[ -L link ]
[ "$(stat -c '%a %u %g' etc/app.conf)" = "$permissions" ]
[ "$(LC_ALL=C ls -A etc | tr '\n' ' ')" = '.app.conf.upconf app.conf ' ]
expect_exit 2 undo etc/app.conf
grep -q 'nothing to undo' err
expect_exit 0 upgrade link v2

# A comment needn't be UTF-8, and the defaults can come from a pipe.
printf '# caf\351\n' >> etc/app.conf
cat v3 | expect_exit 0 upgrade "$PWD/etc/app.conf" /dev/stdin
printf '# ours\nport = 81\nworkers = 8\n# caf\351\n' | cmp - etc/app.conf

# A preview prints the file's own bytes, and one that can't be printed is trouble.
expect_exit 0 upgrade etc/app.conf v3 --preview
cmp out etc/app.conf
code=0
"$PROGRAM" upgrade etc/app.conf v2 --refresh --preview > /dev/full 2> err || code=$?
[ "$code" = 2 ] || { echo "lost preview: expected exit 2, got $code"; exit 1; }
cmp out etc/app.conf

# A pipe whose writer failed is refused.
cp etc/app.conf before
false | expect_exit 2 upgrade etc/app.conf /dev/stdin
grep -q empty err
cmp before etc/app.conf

# A report that can't be printed is trouble like any other, and the upgrade stands.
code=0
"$PROGRAM" upgrade etc/app.conf v2 > /dev/full 2> err || code=$?
[ "$code" = 2 ] || { echo "lost output: expected exit 2, got $code"; exit 1; }
grep -q 'workers = 4' etc/app.conf

# The same goes for an undo.
code=0
"$PROGRAM" undo etc/app.conf > /dev/full 2> err || code=$?
[ "$code" = 2 ] || { echo "lost undone: expected exit 2, got $code"; exit 1; }
cmp before etc/app.conf
expect_exit 0 upgrade etc/app.conf v2

# A search and replace over the folder is noticed, and starting over keeps the edit.
LC_ALL=C sed -i 's/workers = 4/workers = 5/' etc/app.conf etc/.app.conf.upconf/*
cp etc/app.conf before
expect_exit 2 upgrade etc/app.conf v2
grep -q 'record is damaged; to start over, remove etc/.app.conf.upconf,' err
rm -r etc/.app.conf.upconf
expect_exit 0 init etc/app.conf v2
expect_exit 0 upgrade etc/app.conf v2
cmp before etc/app.conf

# A pipe is no settings file.
mkfifo pipe
expect_exit 2 init pipe v1

# A stranger's state folder is refused. Only root can set that up.
if [ "$(id -u)" = 0 ]; then
  chown 4321 etc/.app.conf.upconf
  expect_exit 2 upgrade etc/app.conf v2
  grep -q 'belongs to another user' err
fi
