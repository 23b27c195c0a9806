#!/bin/sh
# Checks that output to a full disk is reported, with exit code 3.
set -e

code=0
"$PROGRAM" meteors:100 > /dev/full 2> err || code=$?
test "$code" = 3
grep -q 'output was lost' err
