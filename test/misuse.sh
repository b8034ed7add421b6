#!/bin/sh
# Shows that a program that mishandles a message doesn't build, and for the right reason.
set -e

mkdir -p tmp/misuse

# Builds a program that creates a message and then runs the given lines.
build() {
  {
    echo 'import ../../radiobuf { Pool }'
    echo 'fn main() {'
    echo '  var pool = Pool.new(8, 4, 4)'
    echo '  var message = pool.create("over")'
    printf '  %s\n' "$@"
    echo '}'
  } > tmp/misuse/main.stet
  stet build tmp/misuse/main.stet --dev -o tmp/misuse/main > tmp/misuse/log 2>&1
}

refused() {
  code=$1
  shift
  if build "$@" || ! grep -q "error: $code" tmp/misuse/log; then
    echo "expected $code for: $*"
    cat tmp/misuse/log
    exit 1
  fi
}

build 'pool.drop_front(edit message, 1)' 'pool.release(message)'
refused not-finished 'pool.drop_front(edit message, 1)'
refused not-finished 'pool.prepend(edit message, "header")' 'pool.release(message)'
refused use-after-move 'pool.release(message)' 'pool.release(message)'
refused use-after-move 'pool.release(message)' '_ = pool.to_list(message)'
