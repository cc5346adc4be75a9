#!/bin/sh
# Runs test/largest.py with 100 lines on every proxy, and with all 5,000 brokers voting. It needs
# PROGRAM, a free PORT and an empty database in DATABASE_URL, and takes a few minutes.
set -e
exec "$(dirname "$0")/../test/largest.py" 100
