#!/bin/sh
# Has the go command say which files make up a library, and asks that just those are judged.
set -eu

# Each file declares one name, which the new version lacks.
count=0
declare_in() {
  count=$((count + 1))
  mkdir -p "old/$1"
  printf '%s\n\npackage lib\nvar V%d int\n' "$2" $count > "old/$1/f$count.go"
}

expect_same_files() {
  (cd old && GOOS=${1%/*} GOARCH=${1#*/} go list -mod=mod -f \
    '{{range .GoFiles}}{{$.ImportPath}}/{{.}} {{end}}' ./...) | tr ' ' '\n' | grep /f | sort > wanted
  "$PROGRAM" old new --target "$1" | grep 'it was removed' | cut -d: -f1 | tr -d ' ' | sort > found
  test -s wanted
  diff wanted found
}

names='a vendor vendors testdata _a .a'
for outer in . $names; do
  for inner in . $names; do declare_in "$outer/$inner" ''; done
done

echo 'module old' > old/go.mod
cp -R old new
find new -name '*.go' | while read -r file; do echo 'package lib' > "$file"; done

expect_same_files linux/amd64
