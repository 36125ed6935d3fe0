#!/bin/sh
# Reports a year of the largest group. It needs PROGRAM, PORT and an empty DATABASE_URL.
set -e
LARGEST=1 exec python3 "$(dirname "$0")/../test/year.py"
