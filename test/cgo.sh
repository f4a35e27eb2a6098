#!/bin/sh
# Judges a library's cgo build on each system, with the packages of Go's own that use C as imports.
set -eu
std=$(go env GOROOT)/src

mkdir old new
cat > old/hook.go <<'END'
//go:build cgo

package lib

import ("net"; "os/user"; "plugin"; "runtime/cgo")

type Hook interface{ base }

func Open(net.Dialer, user.User, plugin.Plugin, cgo.Handle) {}
END
cp old/hook.go new
echo 'package lib; type base interface{ A() }' > old/a.go
echo 'package lib; type base interface{ A(); B() }' > new/a.go

# The first run chooses its own targets.
systems=$(go tool dist list | sort -u -t / -k 1,1 | sed 's/.*/--target &,cgo/')
for targets in '' "$systems"; do
  status=0
  "$PROGRAM" old new --imports "$std" $targets > report || status=$?
  test $status = 1
  test "$(grep '^[A-Z].* ([0-9]*)$' report)" = 'Breaking changes (1)' || { cat report; exit 1; }
done
