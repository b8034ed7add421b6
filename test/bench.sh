#!/bin/sh
# Runs the built benchmark at its full size. It exits with 1 if a message is garbled or anything
# leaks. The counts are those of the package's first, untuned version.
set -e

mkdir -p tmp
stet build bench/main.stet -o tmp/bench-under-test

tmp/bench-under-test > tmp/bench-report.txt
grep -F 'delivered: 20000000, garbled: 0, sendings: 43849855, views_sent: 169785920,' tmp/bench-report.txt
grep -F 'bytes_sent: 6758788091, bytes_written: 5512271013, leaked: 0' tmp/bench-report.txt
