#!/bin/sh
# Has each package import each other one, and asks for an all-clear just when the go command agrees.
set -eu
std=$(go env GOROOT)/src
folders='a ab a/b internal internal/x a/internal a/internal/x a/internal/x/internal/y a/internals'

mkdir -p old/command
echo 'module x.io/lib' > old/go.mod
echo 'package main; func main() {}' > old/command/a.go
paths='x.io/lib/command internal/goarch unicode/utf8'
for folder in $folders; do
  mkdir -p "old/$folder"
  echo 'package lib' > "old/$folder/a.go"
  paths="$paths x.io/lib/$folder"
done
cp -R old new

for folder in $folders; do
  for path in $paths; do
    echo "package lib; import _ \"$path\"" > "new/$folder/b.go"
    wanted=0
    (cd new && go build "./$folder" 2> ../errors) || wanted=3
    status=0
    "$PROGRAM" old new --imports "$std" --target linux/amd64 > report || status=$?
    test $status = $wanted || { echo "$folder imports $path: $status, not $wanted"; exit 1; }
  done
  rm "new/$folder/b.go"
done

# With no go.mod, a library's import paths look like Go's own. It may import just what it could as a
# module, which is its own internal packages and none of Go's.
for folder in . log log/more; do
  for path in internal/goarch log/internal unicode/utf8 OWN/internal/x OWN/log/internal/x; do
    rm -rf module bare
    for own in "$folder" internal/x log/internal/x; do
      mkdir -p "module/$own" "bare/$own"
      echo 'package lib' | tee "module/$own/a.go" > "bare/$own/a.go"
    done
    echo 'module OWN' > module/go.mod
    echo "package lib; import _ \"$path\"" > "module/$folder/b.go"
    echo "package lib; import _ \"${path#OWN/}\"" > "bare/$folder/b.go"

    wanted=0
    (cd module && go build "./$folder" 2> ../errors) || wanted=3
    status=0
    "$PROGRAM" bare bare --imports "$std" --target linux/amd64 > report || status=$?
    test $status = $wanted || { echo "bare $folder imports $path: $status, not $wanted"; exit 1; }
  done
done
