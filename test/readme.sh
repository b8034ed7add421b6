#!/bin/sh
# Runs each program in README.md, and compares what it prints with the text that follows it.
set -e

mkdir -p tmp/readme

# Prints the README's nth fenced block of a language.
block() {
  awk -v fence="\`\`\`$1" -v n="$2" '
    /^```/ { inside = ($0 == fence && ++seen == n); next }
    inside' README.md
}

count=$(grep -c '^```stet$' README.md)
for n in $(seq "$count"); do
  block stet "$n" | sed 's|^import mesh/radiobuf|import ../../radiobuf|' > tmp/readme/main.stet
  stet build tmp/readme/main.stet --dev -o tmp/readme/main
  tmp/readme/main > tmp/readme/printed.txt
  block text "$n" | diff - tmp/readme/printed.txt
done
