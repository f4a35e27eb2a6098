package blame

import (
	"go/ast"
	"go/token"
)

// leadingTo returns the declarations that mention one of the names, or another such declaration. A
// gap can cause almost any error in those, as when a struct lacks the methods that it would embed.
// It can make an import look unused too.
func leadingTo(files []*ast.File, names []string) (found []ast.Decl) {
	users := map[string][]ast.Decl{}
	for _, file := range files {
		for _, declaration := range file.Decls {
			if group, isGroup := declaration.(*ast.GenDecl); isGroup && group.Tok == token.IMPORT && len(names) > 0 {
				found = append(found, declaration)
			}
			for _, name := range namesIn(declaration) {
				users[name] = append(users[name], declaration)
			}
		}
	}
	isFound := map[ast.Decl]bool{}
	for i := 0; i < len(names); i++ {
		for _, declaration := range users[names[i]] {
			if !isFound[declaration] {
				isFound[declaration] = true
				found = append(found, declaration)
				names = append(names, declaredNames(declaration)...)
			}
		}
		delete(users, names[i])
	}
	return found
}

func namesIn(root ast.Node) (names []string) {
	for node := range ast.Preorder(root) {
		if name, isName := node.(*ast.Ident); isName && name.Name != "_" {
			names = append(names, name.Name)
		}
	}
	return names
}

// A method counts as a part of its receiver's type.
func declaredNames(declaration ast.Decl) (names []string) {
	switch declaration := declaration.(type) {
	case *ast.FuncDecl:
		if declaration.Recv.NumFields() > 0 {
			return namesIn(declaration.Recv.List[0].Type)
		}
		return namesIn(declaration.Name)
	case *ast.GenDecl:
		for _, spec := range declaration.Specs {
			switch spec := spec.(type) {
			case *ast.TypeSpec:
				names = append(names, spec.Name.Name)
			case *ast.ValueSpec:
				for _, name := range spec.Names {
					names = append(names, name.Name)
				}
			}
		}
	}
	return names
}
