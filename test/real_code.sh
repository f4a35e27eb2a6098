#!/bin/sh
# Runs the built program on a library that's made from packages of Go's own, with the standard
# library supplied for its imports.
set -eu
std=$(go env GOROOT)/src

for package in bufio container/list go/ast go/types log/slog net/url slices text/template; do
  mkdir -p "old/$package"
  cp "$std/$package"/*.go "old/$package"
done
chmod -R u+w old

# Under any other name, it couldn't import the standard library's internal packages.
printf 'module std\n' > old/go.mod

cp -R old new
"$PROGRAM" old new --imports "$std" > report
grep -q '^ALL CLEAR' report

# Moving code to another file raises nothing.
mv new/bufio/scan.go new/bufio/moved.go
"$PROGRAM" old new --imports "$std" > report
grep -q "^Nothing that's exported has changed" report

# Without the standard library, there's no all-clear.
status=0
"$PROGRAM" old new > report || status=$?
test $status = 3
grep -q 'could not import io .*--imports' report

# One change is found among them all, at a line that really has it.
sed 's/^func (l \*List) Len() int/func (l *List) Len(...bool) int/' old/container/list/list.go \
  > new/container/list/list.go
line=$(grep -n '^func (l \*List) Len' new/container/list/list.go | cut -d: -f1)
status=0
"$PROGRAM" old new --imports "$std" > report || status=$?
test $status = 1
test "$(head -n 2 report)" = "Breaking changes (1)
  new/container/list/list.go:$line:16: list.List.Len: it gained a variadic parameter"

# That change can be skipped. Of these two in go/ast, so can the one that go/types doesn't expose.
"$PROGRAM" old new --imports "$std" --skip container --target linux/amd64 > report
sed 's/^func (id \*Ident) IsExported() bool/func (id *Ident) IsExported(...int) bool/
  s/^func NewIdent(name string)/func NewIdent(name string, _ ...int)/' old/go/ast/ast.go \
  > new/go/ast/ast.go
status=0
"$PROGRAM" old new --imports "$std" --skip container --skip go/ast --target linux/amd64 > report ||
  status=$?
test $status = 1
test "$(head -n 1 report)" = 'Breaking changes (1)'
grep -q 'ast.Ident.IsExported: it gained a variadic parameter' report

# These have functions whose bodies are in assembly, or are supplied by the runtime or the compiler.
mkdir runtime_parts
for package in bytes math os sync syscall time unsafe; do cp -R "$std/$package" runtime_parts; done
chmod -R u+w runtime_parts
cp old/go.mod runtime_parts
"$PROGRAM" runtime_parts runtime_parts --imports "$std" --target linux/amd64 > report
