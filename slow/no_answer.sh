#!/bin/sh
# Runs the built program on code that Go's type checker never finishes, which takes a minute each.
# Run it in an empty folder, with the program's path in PROGRAM.
set -eu

mkdir old new
echo 'package lib' > old/a.go

# Reads the new version's code.
expect_undecided() {
  { echo 'package lib'; cat; } > new/a.go
  status=0
  timeout 80 "$PROGRAM" old new > report || status=$?
  test $status = 3
  grep -q '^  the new version for linux/amd64: ' report
}

awk 'BEGIN {
  print "type I0 interface{ M() }"
  for (n = 1; n <= 29; n++) {
    printf "type A%d interface{ I%d }\ntype B%d interface{ I%d }\n", n, n - 1, n, n - 1
    printf "type I%d interface{ A%d; B%d }\n", n, n, n
  }
}' | expect_undecided
grep -q "didn't finish within a minute" report

echo 'type T[P any] struct{ *T[T[P]] }; var _ = T[int]{}.x' | expect_undecided
