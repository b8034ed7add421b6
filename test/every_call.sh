#!/bin/sh
# proved.stet's Caller stands for any program only if it can make every call that changes a pool or
# a message, or makes one. This fails for a public function that it has no method for.
set -e

readers='block_size free_blocks free_links bytes_written blocks_wiped owns headroom tailroom views peek copy_to to_list'

mkdir -p tmp
stet doc radiobuf.stet --quiet > tmp/interface.txt
calls=$(sed -nE 's/^(pub|export) fn ([A-Za-z]+\.)?([a-z0-9_]+).*/\3/p' tmp/interface.txt)
test -n "$calls"

for call in $calls; do
  case " $readers " in *" $call "*) continue ;; esac
  if ! grep -q "^pub fn Caller\.$call[(<]" proved.stet; then
    echo "$call needs a method in proved.stet, or a place in this script's readers if it only reads"
    exit 1
  fi
done
