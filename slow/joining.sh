#!/bin/sh
# Times reports after eight companies join 90. It needs PROGRAM, PORT and an empty DATABASE_URL.
set -e
SIZE=90 exec python3 "$(dirname "$0")/../test/joining.py"
