#!/bin/sh
# Tries the built program, $PROGRAM, in an empty folder.
set -eu

echo '{"cells": []}' > empty.ipynb
"$PROGRAM" empty.ipynb > out
printf '{\n "cells": []\n}\n' | diff - out

code=0
"$PROGRAM" empty.ipynb > /dev/full 2> err || code=$?
test "$code" = 3
grep -q 'the output is incomplete' err
