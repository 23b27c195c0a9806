#!/bin/sh
# Checks that the built program explains itself.
set -e

"$PROGRAM" --help | grep -q usage
"$PROGRAM" --help | grep -q -e '--ignore-still .*stands still'
