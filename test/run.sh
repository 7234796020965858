#!/bin/sh
# Tries the built program, $PROGRAM, in an empty folder.
set -eu

echo '{"cells": []}' > empty.ipynb
"$PROGRAM" empty.ipynb > out
printf '{\n "cells": []\n}\n' | diff - out

code=0
"$PROGRAM" empty.ipynb > /dev/full 2> err || code=$?
test "$code" = 3
grep -q 'the output is incomplete' err

# A notebook isn't overwritten through a link, by its own edition or by another notebook's.
# Takes the exit code and the message to expect, and then the command that makes the link.
survives() {
  expected=$1 message=$2
  shift 2
  rm -rf editions
  mkdir -p editions/learner editions/source
  cp empty.ipynb editions/source/given.ipynb
  (cd editions && "$@")

  code=0
  "$PROGRAM" empty.ipynb editions/source/given.ipynb --out editions 2> err || code=$?
  cmp empty.ipynb editions/source/given.ipynb
  test "$code" = "$expected"
  grep -q "$message" err
}

survives 2 'would overwrite' ln -s source instructor
for name in empty.ipynb given.ipynb; do
  survives 2 'would overwrite' ln source/given.ipynb "learner/$name"
  survives 3 'access is denied' ln -s ../source/given.ipynb "learner/$name"
done
