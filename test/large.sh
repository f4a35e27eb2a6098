#!/bin/sh
# Runs the built program on a chain of 20,000 types, each of which has a breaking change.
set -eu

library() {
  mkdir "$1"
  awk -v star="$2" 'BEGIN {
    print "package large\ntype Sealed interface{ seal() }\ntype T20000 int"
    for (i = 0; i < 20000; i++) {
      printf "type T%d struct{ Next *T%d }\n", i, i + 1
      printf "func (T%d) seal() {}\nfunc (%sT%d) M() {}\n", i, star, i
    }
  }' > "$1/large.go"
}

library old ''
library new '*'
status=0
"$PROGRAM" old new > report || status=$?
test $status = 1
test "$(head -n 1 report)" = 'Breaking changes (20000)'
test "$(grep -c 'now needs a pointer receiver' report)" = 20000
