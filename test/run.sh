#!/bin/sh
# Tries the built program, $PROGRAM, on a real disk. It runs in an empty folder.
set -eu

"$PROGRAM" init
"$PROGRAM" set base "drill rod, 3 m" 120 --kg 21.5

# The longest name that's allowed has to fit in a file's name.
longest=$(printf '%0250d' 0)
"$PROGRAM" branch "$longest"
"$PROGRAM" set "$longest" "drill rod, 3 m" 100
"$PROGRAM" show "$longest" > out
grep -q '^total weight  *2150.000$' out

# A report that can't be written doesn't undo the adoption, and the exit code says which it was.
code=0
"$PROGRAM" adopt "$longest" > /dev/full 2> err || code=$?
[ "$code" = 4 ]
grep -q 'the command was done, but its output was lost' err
"$PROGRAM" show base | cmp - out

# Nor does a reader pretend that it printed.
code=0
"$PROGRAM" show base > /dev/full 2> err || code=$?
[ "$code" = 4 ]

# The same goes for a report that's cut short, as by `| head`. This one is more than a pipe holds.
{ echo item,quantity,unit_kg; seq -f 'part %.0f,1,1' 20000; } | "$PROGRAM" load "$longest" -
{ "$PROGRAM" adopt "$longest" || echo $? > code; } | head -n 1 > out
[ "$(cat code)" = 4 ]
"$PROGRAM" show base | grep -c '^part ' | grep -qx 20000
