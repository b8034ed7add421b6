#!/bin/sh
# Shows that a program that mishandles a message or a pool doesn't build, and for the right reason.
set -e

mkdir -p tmp/misuse

# Builds a program that creates a message and then runs the given lines.
build() {
  {
    echo 'import ../../radiobuf { Pool }'
    echo 'fn main() {'
    echo '  var pool = Pool.new(8, 4, 4)'
    echo '  var message = pool.create("over")'
    printf '  %s\n' "$@"
    echo '}'
  } > tmp/misuse/main.stet
  stet build tmp/misuse/main.stet --dev -o tmp/misuse/main > tmp/misuse/log 2>&1
}

refused() {
  code=$1
  shift
  if build "$@" || ! grep -q "error: $code" tmp/misuse/log; then
    echo "expected $code for: $*"
    cat tmp/misuse/log
    exit 1
  fi
}

build 'pool.drop_front(edit message, 1)' 'pool.release(message)'
refused not-finished 'pool.drop_front(edit message, 1)'
refused not-finished 'pool.prepend(edit message, "header")' 'pool.release(message)'
refused use-after-move 'pool.release(message)' 'pool.release(message)'
refused use-after-move 'pool.release(message)' '_ = pool.to_list(message)'
refused use-after-move 'pool.join(edit message, message)' 'pool.release(message)'
refused not-finished 'message = pool.empty()' 'pool.release(message)'
refused unmet-trait 'twin = copy message' 'pool.release(twin)' 'pool.release(message)'

# A wiped message is gone, just as a released one is.
build 'pool.wipe(message)'
refused use-after-move 'pool.wipe(message)' '_ = pool.to_list(message)'
refused use-after-move 'pool.wipe(message)' 'pool.release(message)'
refused use-after-move 'pool.wipe(message)' 'pool.wipe(message)'

# A copy of a pool would have its id, and so would accept its messages.
refused unmet-trait 'var twin = copy pool' 'twin.release(message)'

# Only the pool may say which links and bytes a message has.
refused private-field 'message.size = 9' 'pool.release(message)'
refused private-field 'message.link_count = 0' 'pool.release(message)'
for field in pool_id head tail; do
  refused private-field 'other = pool.empty()' "message.$field = other.$field" \
    'pool.release(other)' 'pool.release(message)'
done

# A view can't be read once its block may have been reused.
build 'views = pool.views(message)' 'Console.print("{views.count()}")' 'pool.release(message)'
refused borrow-conflict \
  'views = pool.views(message)' 'pool.release(message)' 'Console.print("{views.count()}")'

# An edit's code may keep a copy of a slice, but not the slice, and can't reach past it.
edit() { echo "pool.edit_bytes(edit message, 1, 2, (edit slice) => $1) catch _ {}"; }
build 'var kept = List<u8>()' "$(edit 'kept.extend(slice)')" 'pool.release(message)' \
  'Console.print("{kept.size}")'
refused borrow-escapes 'var kept: [u8] = ""' "$(edit 'kept = slice')" 'pool.release(message)' \
  'Console.print("{kept.size}")'
refused immutable "$(edit 'slice = "longer"')" 'pool.release(message)'
refused unknown-member "$(edit 'slice.push(0)')" 'pool.release(message)'
refused edit-overlap "$(edit 'slice.fill(u8(pool.free_links()))')" 'pool.release(message)'
