#!/bin/sh
# Checks the built program's help, and its exit code for bad input.
set -eu

"$PROGRAM" --help | grep -q usage

code=0
"$PROGRAM" missing 2> err || code=$?
test "$code" = 2
grep -q 'audit.json: no such file or folder' err
