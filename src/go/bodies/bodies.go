// Package bodies applies the compiler's rule that a function needs a body, which go/types only
// applies to init and to generic functions.
package bodies

import (
	"go/ast"
	"go/token"
	"slices"
	"sort"
	"strconv"
	"strings"
)

// A Package has the files that one target builds.
type Package struct {
	Files       []*ast.File
	ImportPath  string
	IsStandard  bool
	HasAssembly bool
	IsForWasm   bool
}

// Missing returns the name of each function that needs a body and has none, except for those that
// go/types reports.
func Missing(pkg Package) (names []*ast.Ident) {
	isAllGo, linked := !pkg.hasBodiesElsewhere(), linkedNames(pkg.Files)
	for _, file := range pkg.Files {
		previous := file.Name.End()
		for _, declaration := range file.Decls {
			if f, isFunction := declaration.(*ast.FuncDecl); isFunction && f.Body == nil {
				name := f.Name.Name
				needsBody := isAllGo && name != "_" || name == "init"
				isReported := f.Recv == nil && (name == "init" || f.Type.TypeParams != nil)
				isExternal := f.Recv == nil && linked[name] || pkg.IsForWasm && hasWasmImport(file, previous, f.Pos())
				if needsBody && !isReported && !isExternal {
					names = append(names, f.Name)
				}
			}
			previous = declaration.End()
		}
	}
	return names
}

// The go command never compiles unsafe, and lets the runtime give bodies to the rest of these.
var standardWithoutBodies = []string{
	"bytes", "internal/poll", "net", "os", "runtime/metrics", "runtime/pprof", "runtime/trace",
	"sync", "syscall", "time", "unsafe",
}

func (pkg Package) hasBodiesElsewhere() bool {
	return pkg.HasAssembly ||
		slices.ContainsFunc(pkg.Files, func(file *ast.File) bool { return imports(file, "C") }) ||
		pkg.IsStandard && slices.Contains(standardWithoutBodies, pkg.ImportPath)
}

func imports(file *ast.File, importPath string) bool {
	return slices.ContainsFunc(file.Imports, func(spec *ast.ImportSpec) bool {
		written, _ := strconv.Unquote(spec.Path.Value)
		return written == importPath
	})
}

// A //go:linkname may be anywhere in the package, so long as its file imports unsafe.
func linkedNames(files []*ast.File) map[string]bool {
	names := map[string]bool{}
	for _, file := range files {
		for _, arguments := range directives(file.Comments, "linkname") {
			if imports(file, "unsafe") && (len(arguments) == 1 || len(arguments) == 2) {
				names[arguments[0]] = true
			}
		}
	}
	return names
}

func hasWasmImport(file *ast.File, from, to token.Pos) bool {
	firstAfter := func(pos token.Pos) int {
		return sort.Search(len(file.Comments), func(i int) bool { return file.Comments[i].Pos() >= pos })
	}
	found := directives(file.Comments[firstAfter(from):firstAfter(to)], "wasmimport")
	return slices.ContainsFunc(found, func(arguments []string) bool { return len(arguments) == 2 })
}

// directives returns the arguments of each //go:name among the comments.
func directives(groups []*ast.CommentGroup, name string) (found [][]string) {
	for _, group := range groups {
		for _, comment := range group.List {
			if arguments, isDirective := strings.CutPrefix(comment.Text, "//go:"+name+" "); isDirective {
				found = append(found, strings.Fields(arguments))
			}
		}
	}
	return found
}
