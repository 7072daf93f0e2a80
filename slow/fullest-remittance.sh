#!/bin/sh
# Runs test/largest-remittance.py with all 500 of its cases full, which takes about five minutes.
# stet only gives a database to the scripts in test/, so this puts a changed copy there for a while.
set -e
cd "$(dirname "$0")/.."
copy=test/fullest-remittance.py
trap 'rm -f $copy' EXIT
trap 'exit 1' INT TERM
sed 's/^FULL = .*/FULL = CASES/' test/largest-remittance.py > $copy
chmod +x $copy
stet test --scripts --only fullest-remittance -v
