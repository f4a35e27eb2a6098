#!/bin/sh
# Leaves out a function's body in many settings, and asks for an all-clear just when go build agrees.
set -eu
module=x.io/lib folder=sub target=linux/amd64

# Takes the code for a.go, and then the name and the text of each other file.
expect_same() {
  description="$module $folder $target: $*"
  rm -rf lib
  mkdir -p "lib/$folder"
  printf 'module %s\ngo 1.24\n' $module > lib/go.mod
  printf 'package lib\n%b\n' "$1" > "lib/$folder/a.go"
  shift
  while [ $# -gt 0 ]; do
    printf '%b\n' "$2" > "lib/$folder/$1"
    shift 2
  done

  wanted=0
  (cd lib && GOOS=${target%/*} GOARCH=${target#*/} go build "./$folder" 2> ../errors) || wanted=3
  status=0
  "$PROGRAM" lib lib --target $target > report || status=$?
  test $status = $wanted || { printf '%s: %s, not %s\n' "$description" $status $wanted; exit 1; }
}

for code in 'func A()' 'func a()' 'func _()' 'func init()' 'func A[P any]()' \
  'type T int; func (T) M()' 'type T int; func (T) _()' 'type T int; func (T) init()' \
  'type T[P any] int; func (T[P]) M()'; do
  expect_same "$code"
  expect_same "$code" a.s ''
done

for name in a_amd64.s a_arm64.s a_test.s _a.s ../a.s a.S a.h a.c a.syso a_windows.syso; do
  expect_same 'func A()' $name ''
done
expect_same 'func A()' a.s '//go:build linux\n'
expect_same 'func A()' a.s '//go:build extra\n'

unsafe='import _ "unsafe"\n'
for comment in '//go:linkname A x.B' '//go:linkname A' '\t//go:linkname A' '// go:linkname A' \
  '//go:linkname B x.A' '//go:linkname A x.B c' '/*\n//go:linkname A\n*/'; do
  expect_same "$unsafe$comment\nfunc A()\nfunc B() {}"
done
expect_same '//go:linkname A x.B\nfunc A()'
expect_same 'func A()' b.go "package lib\n$unsafe//go:linkname A x.B"
expect_same "$unsafe//go:linkname A x.B\nfunc A()\ntype T int\nfunc (T) A()"

for target in wasip1/wasm linux/amd64; do
  expect_same '//go:wasmimport m f\nfunc A()'
  expect_same '//go:wasmimport m f\n\n// A is imported.\nfunc A()'
  expect_same '//go:wasmimport m f\nfunc A()\nfunc B()'
done

# The runtime supplies bodies to a few packages of the standard library, and to no namesake.
module=time folder=.
expect_same 'func A()'
