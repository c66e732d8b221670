#!/bin/sh
# An engine can be copied, but a reader mustn't be, since a read through the copy wouldn't be
# recorded, and the query would keep a stale answer.
set -e
mkdir -p tmp

check_read_through() {
  cat > tmp/misuse.stet <<END
import ../incremental { Reader }

pub fn evaluate(edit reader: Reader<Int, Int, Int>, key: Int) -> Int {
  $1
  other.input(key) else 0
}
END
  stet check tmp/misuse.stet
}

check_read_through "edit other = reader"
if check_read_through "var other = copy reader"; then
  echo "a reader could be copied"
  exit 1
fi
