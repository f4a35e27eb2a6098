package blame

import (
	"go/ast"
	"go/token"
	"go/types"
	"strings"
)

// A problem is one of go/types' errors, with what its wording tells us.
type problem struct {
	pos  token.Pos
	kind kind
	name string // what's undefined, such as x or pkg.X, if the message says
}

type kind int

const (
	other kind = iota
	failedImport
	undefined
)

// classify is the only function that reads an error's text. go/types doesn't export its codes.
func classify(err types.Error) problem {
	found := problem{pos: err.Pos}
	switch {
	case strings.HasPrefix(err.Msg, "could not import "):
		found.kind = failedImport
	case strings.HasPrefix(err.Msg, "undefined"):
		found.kind = undefined
		for _, start := range []string{"undefined: ", "undefined array length "} {
			if rest, isNamed := strings.CutPrefix(err.Msg, start); isNamed {
				found.name, _, _ = strings.Cut(rest, " ")
			}
		}
	}
	return found
}

// sites has the places where an error would come straight from something that we can't read.
type sites struct {
	imports    map[token.Pos]bool // the path of an import that's lacking
	qualifiers map[token.Pos]bool // the x of x.Y, which could be such an import's name
	names      map[token.Pos]bool // a name that a dot import or a C file could have declared
}

func (s sites) explain(p problem) bool {
	return s.imports[p.pos] || s.qualifiers[p.pos] && p.name != "" || s.names[p.pos] && p.kind == undefined
}

// findSites takes any qualifier for an unnamed import's, since a package needn't be called what its
// path ends with. Each of cgoNames counts with or without a package before it.
func findSites(files []*ast.File, isLacking func(*ast.ImportSpec) bool, cgoNames []string) sites {
	found := sites{map[token.Pos]bool{}, map[token.Pos]bool{}, map[token.Pos]bool{}}
	isFromC := map[string]bool{}
	for _, name := range cgoNames {
		isFromC[name] = true
	}
	for _, file := range files {
		lacksUnnamed, lacksDot := false, false
		for _, spec := range file.Imports {
			if isLacking(spec) {
				found.imports[spec.Path.Pos()] = true
				lacksUnnamed = lacksUnnamed || spec.Name == nil
				lacksDot = lacksDot || isDot(spec)
			}
		}
		if !lacksUnnamed && !lacksDot && len(cgoNames) == 0 {
			continue
		}
		for node := range ast.Preorder(file) {
			switch node := node.(type) {
			case *ast.SelectorExpr:
				if qualifier, isName := node.X.(*ast.Ident); isName && lacksUnnamed {
					found.qualifiers[qualifier.Pos()] = true
				}
			case *ast.Ident:
				if lacksDot && node.IsExported() || isFromC[node.Name] {
					found.names[node.Pos()] = true
				}
			}
		}
	}
	return found
}
