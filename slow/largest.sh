#!/bin/sh
# Runs the largest group that the quotas allow. It needs PROGRAM, PORT and an empty DATABASE_URL.
set -e
FULL=500 exec python3 "$(dirname "$0")/../test/large.py"
