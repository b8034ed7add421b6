#!/bin/sh
# Runs the built demo at the size that SPEC.md speaks of, and then from the smallest pool it allows.
# The demo exits with 1 if a message is garbled or anything leaks.
set -e

mkdir -p tmp
stet build demo/main.stet -o tmp/demo-under-test

tmp/demo-under-test > tmp/demo-report.txt
grep -E '^messages delivered +3,000,000$' tmp/demo-report.txt
grep -E '^messages garbled +0$' tmp/demo-report.txt

# These are the counts of the demo's first, untuned version.
grep -E '^frames sent +24,058,147$' tmp/demo-report.txt
grep -E '^frames that failed their CRC +526,786$' tmp/demo-report.txt
grep -E '^bytes written to the pool +632,262,018$' tmp/demo-report.txt
grep -E '^most blocks in use +3,255$' tmp/demo-report.txt

tmp/demo-under-test --blocks 32 --loss 30 --messages 100000 > tmp/demo-report.txt
grep -E '^messages delivered +100,000$' tmp/demo-report.txt
grep -E '^frames dropped for lack of room +[1-9]' tmp/demo-report.txt
