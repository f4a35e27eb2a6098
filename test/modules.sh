#!/bin/sh
# Runs the built program on a module cache that's made from the modules which Go's own tools use, to
# see that it reads only what's imported, keeps to the cache and changes nothing.
set -eu
std=$(go env GOROOT)/src

status_of() {
  status=0
  "$PROGRAM" "$@" --modules cache --imports "$std" > report 2> errors || status=$?
  echo $status
}

x=cache/golang.org/x
mkdir -p old new outside $x
for version in v0.1.0 v0.2.0; do cp -R "$std/cmd/vendor/golang.org/x/mod" $x/mod@$version; done
chmod -R u+w cache
echo 'package outside' > outside/a.go

require() {
  printf 'module x.io/lib\ngo 1.24\nrequire x.io/unused %s\nrequire %s %s\n' "$3" "$2" "$3" > "$1/go.mod"
}

require old golang.org/x/mod v0.1.0
require new golang.org/x/mod v0.2.0
echo 'package lib; import "golang.org/x/mod/modfile"; var V modfile.Require' | tee old/a.go > new/a.go

# Reading any of these would end the run with 2.
mkdir cache/x.io
for link in cache/go.mod cache/x.io/unused@v0.1.0 $x/mod@v0.3.0 $x/mod@v0.2.0/go.mod \
  $x/mod@v0.2.0/zip/link.go; do
  ln -s "$PWD/outside" $link
done

test "$(status_of old new)" = 0
test "$(sed -n 2,3p report)" = 'Requires golang.org/x/mod v0.2.0 (was v0.1.0)
Judged for linux/amd64'

# The library only reaches this type through another of the module's packages.
changed=$x/mod@v0.2.0/module/module.go
sed 's/^func (m Version) String/func (m *Version) String/' $x/mod@v0.1.0/module/module.go > $changed
line=$(grep -n '^func (m \*Version) String' $changed | cut -d: -f1)
listing() { ls -lR --full-time old new cache outside; }
before=$(listing)
test "$(status_of old new --target linux/amd64)" = 1
test "$(head -n 2 report)" = "Breaking changes (1)
  $changed:$line:19: module.Version.String: the method now needs a pointer receiver"
test "$(listing)" = "$before"

# Neither a link nor a requirement can lead out of the cache.
require new golang.org/x/mod v0.3.0
test "$(status_of old new)" = 2
test ! -s report

mkdir outside@v0.1.0
cp outside/a.go outside@v0.1.0
require new ../outside v0.1.0
test "$(status_of old new)" = 2
grep -q 'new/go.mod:4:' errors
