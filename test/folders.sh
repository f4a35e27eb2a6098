#!/bin/sh
# Runs the built program on real folders, to see that it keeps to them and changes nothing.
set -eu

status_of() {
  status=0
  "$PROGRAM" "$@" > report 2> errors || status=$?
  echo $status
}

mkdir -p old new outside/src/dep
echo 'package dep; type T int' > outside/src/dep/dep.go
echo 'package lib; import "dep"; var V dep.T' | tee old/a.go > new/a.go
listing() { ls -lR --full-time old new outside; }
before=$(listing)

# An import is found in a folder that's supplied, and not by Go's own settings.
test "$(status_of old new --imports outside/src)" = 0
test "$(GOPATH=$PWD/outside GOROOT=$PWD/outside GO111MODULE=off status_of old new)" = 3
grep -q 'could not import dep' report
test "$(listing)" = "$before"

# A report that can't be written isn't an all-clear.
status=0
"$PROGRAM" old new --imports outside/src > /dev/full 2> errors || status=$?
test $status = 2
grep -q 'the report was lost' errors

# A link doesn't make another folder one of those that were supplied.
mkdir old/vendor new/vendor
ln -s ../../outside/src/dep old/vendor/dep
ln -s ../../outside/src/dep new/vendor/dep
test "$(status_of old new)" = 2
test ! -s report

rm -r old/vendor new/vendor
echo 'package lib' | tee old/a.go > new/a.go
echo 'package lib; var Secret int' > outside/b.go
ln -s ../outside/b.go new/b.go
test "$(status_of old new)" = 2
test ! -s report

# Nor does --skip, though it names one.
mkdir new/outside
echo 'package outside' > new/outside/a.go
test "$(status_of old new --skip outside)" = 2
grep -q 'new/b.go.*denied' errors

# A linked folder isn't part of the library.
rm new/b.go
ln -s ../outside/src/dep old/linked
test "$(status_of old new)" = 0

# So it's an error to import one, wherever it leads.
echo 'module x.io/lib' | tee old/go.mod > new/go.mod
echo 'package lib; import _ "x.io/lib/linked"' > new/b.go
for place in outside ../outside/src/dep; do
  ln -sfn $place new/linked
  test "$(status_of old new)" = 3
  grep -q 'x.io/lib/linked (the library has no such package)' report
done
