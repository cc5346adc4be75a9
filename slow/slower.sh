#!/bin/sh
# Runs test/crowd.py with the program slowed several times over, by valgrind. It needs PROGRAM, a
# free PORT and an empty database in DATABASE_URL, and takes a few minutes.
set -e
exec "$(dirname "$0")/../test/crowd.py" valgrind --quiet --tool=none --vex-iropt-level=0
