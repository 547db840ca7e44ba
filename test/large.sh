#!/bin/sh
# Upgrades a file of 100,000 settings, with a rename and a conflict for many of them, and undoes it.
set -eu

# Prints a file in which each setting has a comment, and every tenth has a value of its own.
settings() {
  awk -v section="$1" -v usual="$2" -v tenth="$3" 'BEGIN {
    for (i = 0; i < 100000; i++) {
      if (i % 100 == 0) print "[" section int(i / 100) "]"
      print "# about " i
      print "key" i " = " (i % 10 == 0 ? tenth : usual)
    }
  }'
}

settings old 1 1 > v1
settings new 2 2 > v2
settings old 1 3 > app
awk 'BEGIN {
  for (i = 0; i < 100000; i++) print "[old" int(i / 100) "] key" i " -> [new" int(i / 100) "] key" i
}' > renames

"$PROGRAM" init app v1
code=0
"$PROGRAM" upgrade app v2 --renames renames > out 2> err || code=$?
[ "$code" = 1 ]
[ "$(grep -c '^conflict in' out)" = 10000 ]
settings old 1 3 | cmp - app

sed -i 's/^?/keep/' .app.upconf/conflicts
settings new 2 3 > expected
"$PROGRAM" upgrade app v2 --renames renames --refresh --preview > out
cmp out expected
"$PROGRAM" upgrade app v2 --renames renames --preview > preview
"$PROGRAM" upgrade app v2 --renames renames > out
cmp preview app
grep -v -e '^\[old' -e '^$' app | cmp - expected
"$PROGRAM" defaults app | cmp - v2

"$PROGRAM" undo app > out
settings old 1 3 | cmp - app
"$PROGRAM" defaults app | cmp - v1

# In this refresh, each of 100,000 extras goes below the one before it.
settings old 1 3 | grep -v '^\[' > extras
echo 'last = 1' > v1
printf '# new\nlast = 2\n' > v2
cat extras v1 > chain
"$PROGRAM" init chain v1
"$PROGRAM" upgrade chain v2 --refresh > out
cat extras v2 | cmp - chain
