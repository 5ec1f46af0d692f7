#!/bin/sh
# Rechecks $PROGRAM's reports with 1,024-bit words too, which takes about a minute and a half.
set -e
"$(dirname "$0")/../test/reports.py" i1024
