#!/bin/sh
# Has each package import each other one, and asks for an all-clear just when the go command agrees.
set -eu
std=$(go env GOROOT)/src
folders='a ab a/b internal internal/x a/internal a/internal/x a/internal/x/internal/y a/internals'

mkdir -p old/command
echo 'module x.io/lib' > old/go.mod
echo 'package main; func main() {}' > old/command/a.go
paths='x.io/lib/command internal/goarch unicode/utf8'
for folder in $folders; do
  mkdir -p "old/$folder"
  echo 'package lib' > "old/$folder/a.go"
  paths="$paths x.io/lib/$folder"
done
cp -R old new

for folder in $folders; do
  for path in $paths; do
    echo "package lib; import _ \"$path\"" > "new/$folder/b.go"
    wanted=0
    (cd new && go build "./$folder" 2> ../errors) || wanted=3
    status=0
    "$PROGRAM" old new --imports "$std" --target linux/amd64 > report || status=$?
    test $status = $wanted || { echo "$folder imports $path: $status, not $wanted"; exit 1; }
  done
  rm "new/$folder/b.go"
done
