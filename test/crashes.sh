#!/bin/sh
# Asks for a verdict on code that makes Go's type checker panic, or overflow its stack. Go can't
# recover from an overflow, so that ends its whole process.
set -eu

mkdir old new
echo 'package lib' > old/a.go
for code in 'type T[P any] [len(T[P]{})]int' \
  'type (I interface{ []interface{ I } }; J interface{ []interface{ J } }; K interface{ I; J })'; do
  echo "package lib; $code" > new/a.go
  status=0
  "$PROGRAM" old new > report 2> errors || status=$?
  test $status = 3 || { echo "$code: $status, not 3"; exit 1; }
  grep -q '^  the new version for linux/amd64: ' report
done
