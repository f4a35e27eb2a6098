#!/bin/sh
# For each target that Go builds for, makes releases that only matter there.
set -eu

# Each file is given as a name and its code. sed's script turns the old version into the new.
expect_status() {
  wanted=$1 script=$2
  shift 2
  rm -rf old new
  mkdir -p old/vendor/dep new/vendor/dep
  while [ $# -gt 0 ]; do
    echo "package lib; $2" | tee "old/$1" | sed "$script" > "new/$1"
    shift 2
  done

  status=0
  "$PROGRAM" old new > report || status=$?
  test $status = "$wanted" || { echo "$port, $script: $status, not $wanted"; exit 1; }
}

for port in $(go tool dist list | tr / _); do
  expect_status 0 's/first/second/' "a_$port.go" 'func F(first int) {}'
  expect_status 1 's/M()/M(); N()/' a.go 'type i interface{ M() }' "a_$port.go" 'type I = i'
  expect_status 3 's/func f/func g/' a.go 'func f() {}' "a_$port.go" 'var _ = f'
  expect_status 1 's/(T)/(*T)/' a.go 'import dep "dep"; var V dep.T' \
    vendor/dep/a.go 'type T int' "vendor/dep/a_$port.go" 'func (T) M()'
done
