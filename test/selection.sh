#!/bin/sh
# Has the go command say which files make up a library, and asks that just those are judged.
set -eu

# Each file declares one name, which the new version lacks.
count=0
declare_in() {
  count=$((count + 1))
  mkdir -p "old/$1"
  printf '%s\n\npackage %s\nvar V%d int\n' "$2" "${3:-lib}" $count > "old/$1/f$count.go"
}

expect_same_files() {
  (cd old && GOOS=${1%/*} GOARCH=${1#*/} go list -mod=mod -f \
    '{{range .GoFiles}}{{$.ImportPath}}/{{.}} {{end}}' ./...) | tr ' ' '\n' | grep /f | sort > wanted
  "$PROGRAM" old new --target "$1" | grep 'it was removed' | cut -d: -f1 | tr -d ' ' | sort > found
  test -s wanted
  diff wanted found
}

names='a vendor vendors testdata _a .a'
for outer in . $names; do
  for inner in . $names; do declare_in "$outer/$inner" ''; done
done

# A package's name may matter too, whether it's alone in its folder or not.
for name in documentation documentations doc ignore; do declare_in "named/$name" '' $name; done
declare_in . '' documentation
declare_in . '//go:build arm' documentation

# There's a target for each architecture, and a file for each tag that Go sets for one of them.
targets=$(go tool dist list | grep -E '^(linux|js)/')
for target in $targets; do
  GOOS=${target%/*} GOARCH=${target#*/} go list -f '{{join context.ToolTags "\n"}}' unsafe
done | sort -u > tags
while read -r tag; do declare_in . "//go:build $tag"; done < tags

echo 'module old' > old/go.mod
cp -R old new
find new -name '*.go' | while read -r file; do sed /^var/d "old/${file#new/}" > "$file"; done

for target in $targets; do expect_same_files "$target"; done
