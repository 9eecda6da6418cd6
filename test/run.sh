#!/bin/sh
# Runs the built program, $PROGRAM, on the example campaign. It starts in an empty folder.
set -eu
cp -R "$(dirname "$0")/../example/." .

"$PROGRAM" init
"$PROGRAM" plan > out
grep -qF 'would send hello.txt to ann@example.org' out
"$PROGRAM" run > out
grep -qF 'Used today: 2 of 2.' out
[ "$(ls mail/sent | wc -l)" = 2 ]
