// The Go side of golang.stet. stet adds its types and a main function to this package.
package main

import (
	"context"
	"errors"
	"go/ast"
	"go/build/constraint"
	"go/constant"
	"go/parser"
	"go/scanner"
	"go/token"
	"go/types"
	"strconv"
	"strings"

	"willbreak/src/go/blame"
	"willbreak/src/go/bodies"
	"willbreak/src/go/buildtags"
)

// ReadHeader takes a broken file for one that's built, so that Describe reports what's wrong.
func ReadHeader(file File, target Target) Header {
	isBuilt, err := matches(file, target)
	tree, syntaxErr := parser.ParseFile(token.NewFileSet(), file.Path, file.Source, parser.ImportsOnly)
	if err == nil && syntaxErr == nil && tree.Name.Name == "documentation" {
		return Header{IsDocumentation: true}
	}
	header := Header{IsBuilt: isBuilt || err != nil}
	for _, spec := range tree.Imports {
		if importPath, err := strconv.Unquote(spec.Path.Value); err == nil {
			header.Imports = append(header.Imports, strings.ToValidUTF8(importPath, "?"))
		}
	}
	return header
}

func matches(file File, target Target) (bool, error) {
	return buildtags.Matches(file.Path, file.Source, buildtags.Target(target))
}

func ReadConstraint(file File) []Clause {
	return appendClauses(nil, buildtags.Constraint(file.Source), true)
}

// appendClauses ends the list with a clause which says that expr has the wanted value.
func appendClauses(clauses []Clause, expr constraint.Expr, wanted bool) []Clause {
	join := func(x, y constraint.Expr, needsBoth bool) []Clause {
		clauses = appendClauses(clauses, x, wanted)
		left := len(clauses) - 1
		clauses = appendClauses(clauses, y, wanted)
		if needsBoth {
			return append(clauses, ClauseBoth{Left: left, Right: len(clauses) - 1})
		}
		return append(clauses, ClauseEither{Left: left, Right: len(clauses) - 1})
	}
	switch expr := expr.(type) {
	case *constraint.TagExpr:
		return append(clauses, ClauseTag{Name: expr.Tag, IsSet: wanted})
	case *constraint.NotExpr:
		return appendClauses(clauses, expr.X, !wanted)
	case *constraint.AndExpr:
		return join(expr.X, expr.Y, wanted)
	case *constraint.OrExpr:
		return join(expr.X, expr.Y, !wanted)
	}
	return clauses
}

// Describe type-checks the library's own packages. An import can only resolve to one of packages.
// go/types can't be interrupted, so a call that's been given up on runs until the program ends.
func Describe(_ context.Context, packages []SourcePackage, architecture string) (_ Api, err error) {
	defer func() {
		if recover() != nil {
			err = errors.New("the type checker panicked")
		}
	}()
	c := checker{
		isWasm:  architecture == "wasm",
		files:   token.NewFileSet(),
		sizes:   types.SizesFor("gc", architecture),
		sources: map[string]SourcePackage{},
		results: map[string]checked{},
		seen:    map[types.Object]bool{},
		api:     Api{Packages: map[string]Package{}, Declarations: map[Name]Declaration{}},
	}
	for _, source := range packages {
		c.sources[source.ImportPath] = source
	}
	for _, source := range packages {
		if !source.IsOwn {
			continue
		}
		pkg, err := c.load(source)
		if err != nil {
			continue // Its syntax errors have been recorded.
		}
		for _, name := range pkg.Scope().Names() {
			if token.IsExported(name) {
				c.mention(pkg.Scope().Lookup(name))
			}
		}
	}
	// Describing one declaration may mention more.
	for i := 0; i < len(c.mentioned); i++ {
		declaration := c.declaration(c.mentioned[i])
		c.api.Declarations[declaration.Name] = declaration
	}
	return c.api, nil
}

type checker struct {
	isWasm    bool
	files     *token.FileSet
	sizes     types.Sizes
	sources   map[string]SourcePackage // by import path
	results   map[string]checked       // by id
	seen      map[types.Object]bool
	mentioned []types.Object
	api       Api

	// The declaration that's being described, how many types deep that has gone, and how many parts
	// the outermost of those has had so far.
	current types.Object
	depth   int
	parts   int
	excess  string // the limit that it has passed, if any
}

// checked is the result of loading a package. It has either pkg or err.
type checked struct {
	pkg       *types.Package
	err       error
	diagnosis blame.Diagnosis
}

var healths = map[blame.Health]Health{
	blame.Sound:        HealthSound,
	blame.LacksImport:  HealthLacksImport,
	blame.Failing:      HealthFailing,
	blame.LacksOwnName: HealthLacksOwnName,
}

// importer is the only one that go/types has. It resolves the imports of one package.
type importer struct {
	checker *checker
	from    SourcePackage
}

func (i importer) Import(importPath string) (*types.Package, error) {
	if importPath == "unsafe" {
		return types.Unsafe, nil
	}
	if importPath == "C" {
		return nil, errors.New("code that uses cgo can't be checked")
	}
	source := i.find(importPath)
	if source.Supply == SupplyGone {
		return nil, errors.New("the library has no such package")
	}
	if source.Supply != SupplySupplied {
		return nil, errors.New("it isn't in the supplied folders; add one with --imports")
	}
	if i.from.IsOwn && !mayImport(i.from, source) {
		return nil, errors.New("it's internal to another folder")
	}
	pkg, err := i.checker.load(source)
	if err == nil && pkg.Name() == "main" {
		return nil, errors.New("it's a command")
	}
	return pkg, err
}

func (i importer) find(importPath string) SourcePackage {
	if vendored, isVendored := i.checker.sources["vendor/"+importPath]; isVendored && i.from.IsStandard {
		return vendored
	}
	return i.checker.sources[importPath]
}

// outcome says what has become of an import so far.
func (i importer) outcome(importPath string) blame.Import {
	source, lack := i.find(importPath), blame.NoLack
	if source.Supply == SupplyModuleMissing {
		lack = blame.ModuleMissing
	} else if source.Supply == SupplyUnsupplied || importPath == "C" {
		lack = blame.Unsupplied
	}
	result := i.checker.results[source.ID]
	return blame.Import{Lack: lack, CgoNames: source.CgoNames, Types: result.pkg, Diagnosis: result.diagnosis}
}

// mayImport applies the go command's rule for internal packages, which go/types doesn't know.
func mayImport(from, imported SourcePackage) bool {
	at := strings.LastIndex("/"+imported.ImportPath+"/", "/internal/")
	switch {
	case at < 0:
		return true
	case from.ModulePath == "" && !imported.IsOwn:
		return false // With no go.mod, a likeness between their paths means nothing.
	case at == 0:
		return imported.IsOwn || from.ModulePath == "std"
	}
	return strings.HasPrefix(from.ImportPath+"/", imported.ImportPath[:at])
}

func (c *checker) load(source SourcePackage) (*types.Package, error) {
	id := source.ID
	if _, isStarted := c.results[id]; !isStarted {
		c.results[id] = checked{err: errors.New("import cycle")}
		c.results[id] = c.check(source)
	}
	return c.results[id].pkg, c.results[id].err
}

func (c *checker) check(source SourcePackage) checked {
	described := Package{ImportPath: source.ImportPath, IsOwn: source.IsOwn, IsExempt: source.IsExempt}
	files, isParsed := c.parse(source)
	if !isParsed {
		described.Health = HealthFailing
		c.api.Packages[source.ID] = described
		return checked{err: errors.New("it couldn't be parsed"), diagnosis: blame.Diagnosis{Health: blame.Failing}}
	}

	blamed := blame.New(files, source.CgoNames, source.IsOwn, importer{c, source}.outcome)
	pkg, typeErrors := c.typeCheck(source, files, blamed)
	lacksBodies := source.IsOwn && c.reportMissingBodies(source, files)
	diagnosis := blamed.Diagnose(typeErrors, lacksBodies)

	described.Name = files[0].Name.Name
	described.Clause = c.position(files[0].Name.Pos())
	described.Health = healths[diagnosis.Health]
	c.api.Packages[source.ID] = described
	return checked{pkg: pkg, diagnosis: diagnosis}
}

// typeCheck reports the errors that aren't excused, and returns them all.
func (c *checker) typeCheck(source SourcePackage, files []*ast.File, blamed blame.Package) (*types.Package, []types.Error) {
	var typeErrors []types.Error
	config := types.Config{
		Importer:         importer{c, source},
		Sizes:            c.sizes,
		IgnoreFuncBodies: !source.IsOwn,
		Error: func(err error) {
			typeError := err.(types.Error)
			typeErrors = append(typeErrors, typeError)
			if !blamed.IsExcused(typeError) {
				c.report(c.position(typeError.Pos), typeError.Msg)
			}
		},
	}
	if source.GoVersion != "" {
		config.GoVersion = "go" + source.GoVersion
	}
	// config.Error has been given every error, and what did check is still worth describing.
	pkg, _ := config.Check(source.ID, c.files, files, nil)
	pkg.MarkComplete()
	return pkg, typeErrors
}

func (c *checker) reportMissingBodies(source SourcePackage, files []*ast.File) (foundAny bool) {
	missing := bodies.Missing(bodies.Package{
		Files:       files,
		ImportPath:  source.ImportPath,
		IsStandard:  source.ModulePath == "std",
		HasAssembly: len(source.Assembly) > 0,
		IsForWasm:   c.isWasm,
	})
	for _, name := range missing {
		c.report(c.position(name.Pos()), "missing function body")
	}
	return len(missing) > 0
}

// parse gives up on a package if a file is broken or names another package, since declarations
// would be missing, and would look as if they had been removed.
func (c *checker) parse(source SourcePackage) (files []*ast.File, isParsed bool) {
	for _, file := range source.Files {
		start := c.files.Base()
		tree, err := parser.ParseFile(c.files, file.Path, file.Source, parser.SkipObjectResolution|parser.ParseComments)
		_, constraintErr := matches(file, Target{System: "linux", Architecture: "amd64"})
		switch {
		case err != nil:
			first := err.(scanner.ErrorList)[0]
			c.report(c.position(token.Pos(start+first.Pos.Offset)), first.Msg)
		case constraintErr != nil:
			c.report(c.position(token.Pos(start)), constraintErr.Error())
		case len(files) > 0 && tree.Name.Name != files[0].Name.Name:
			c.report(c.position(tree.Name.Pos()),
				"package "+tree.Name.Name+" is in the same folder as package "+files[0].Name.Name)
		default:
			files = append(files, tree)
		}
	}
	return files, len(files) == len(source.Files)
}

func (c *checker) report(position *Position, message string) {
	c.api.Errors = append(c.api.Errors, CheckError{position, strings.ToValidUTF8(message, "?")})
}

// position ignores //line comments, which would point away from the file that was supplied.
func (c *checker) position(pos token.Pos) *Position {
	if !pos.IsValid() {
		return nil
	}
	at := c.files.PositionFor(pos, false)
	return &Position{File: at.Filename, Line: at.Line, Column: at.Column}
}

// mention returns a declaration's name, and sees that the declaration gets described.
func (c *checker) mention(object types.Object) Name {
	if !c.seen[object] {
		c.seen[object] = true
		c.mentioned = append(c.mentioned, object)
	}
	return qualifiedName(object)
}

func qualifiedName(object types.Object) Name {
	if object.Pkg() == nil {
		return Name{Text: object.Name()}
	}
	return Name{Package: object.Pkg().Path(), Text: object.Name()}
}

func memberName(object types.Object) Name {
	if object.Exported() {
		return Name{Text: object.Name()}
	}
	return qualifiedName(object)
}

func (c *checker) declaration(object types.Object) Declaration {
	c.current = object
	parameters := typeParameters(object)
	var meaning Meaning
	switch object := object.(type) {
	case *types.Const:
		meaning = MeaningConstant{Type: c.typeOf(object.Type()), Value: valueOf(object.Val())}
	case *types.Var:
		meaning = MeaningVariable{c.typeOf(object.Type())}
	case *types.Func:
		meaning = MeaningFunction{c.signature(object.Signature())}
	case *types.TypeName:
		meaning = c.typeDeclaration(object)
	}
	return Declaration{
		Name:       qualifiedName(object),
		IsExported: object.Exported(),
		Position:   c.position(object.Pos()),
		TypeParameters: collect(parameters.Len(), func(i int) DeclaredParameter {
			parameter := parameters.At(i)
			return DeclaredParameter{parameter.Obj().Name(), c.typeOf(parameter.Constraint())}
		}),
		Meaning: meaning,
	}
}

func typeParameters(object types.Object) *types.TypeParamList {
	_, isVariable := object.(*types.Var)
	_, isConstant := object.(*types.Const)
	generic, canBeGeneric := object.Type().(interface{ TypeParams() *types.TypeParamList })
	if isVariable || isConstant || !canBeGeneric {
		return nil
	}
	return generic.TypeParams()
}

func (c *checker) typeDeclaration(object *types.TypeName) Meaning {
	switch t := object.Type().(type) {
	case *types.Alias:
		return MeaningAlias{c.typeOf(t.Rhs())}
	case *types.Named:
		methods := collect(t.NumMethods(), func(i int) Method { return c.method(t.Method(i)) })
		return MeaningDefined{Underlying: c.typeOf(t.Underlying()), Methods: methods}
	case *types.Basic: // byte, rune, or a declaration that's in error
		return MeaningAlias{c.typeOf(types.Typ[t.Kind()])}
	}
	return MeaningAlias{c.typeOf(object.Type())}
}

func (c *checker) method(method *types.Func) Method {
	hasPointerReceiver := false
	if receiver := method.Signature().Recv(); receiver != nil {
		_, hasPointerReceiver = types.Unalias(receiver.Type()).(*types.Pointer)
	}
	return Method{
		Name:               memberName(method),
		Signature:          c.signature(method.Signature()),
		HasPointerReceiver: hasPointerReceiver,
		Position:           c.position(method.Pos()),
	}
}

func (c *checker) signature(s *types.Signature) Signature {
	typesOf := func(tuple *types.Tuple) []Type {
		return collect(tuple.Len(), func(i int) Type { return c.valueTypeOf(tuple.At(i).Type()) })
	}
	return Signature{typesOf(s.Params()), typesOf(s.Results()), s.Variadic()}
}

var directions = map[types.ChanDir]Direction{
	types.SendRecv: DirectionBoth,
	types.SendOnly: DirectionSend,
	types.RecvOnly: DirectionReceive,
}

// Stet refuses a result that's nested much deeper than this makes it.
const maxDepth = 50

// A type can double in size with each line of source, and has to be compared part by part.
const maxParts = 100_000

func (c *checker) typeOf(t types.Type) Type {
	if c.depth == 0 {
		c.parts, c.excess = 0, ""
	}
	c.parts++
	if c.depth == maxDepth {
		c.excess = "nested too deeply"
	} else if c.parts > maxParts {
		c.excess = "too large"
	}
	if c.excess != "" {
		return TypeInvalid{}
	}

	c.depth++
	described := c.shapeOf(t)
	c.depth--
	if c.depth == 0 && c.excess != "" {
		c.report(c.position(c.current.Pos()), "its type is "+c.excess+" to describe")
		return TypeInvalid{}
	}
	return described
}

// Go reports an error if a value's type is a constraint. An unnamed one could lead back to itself.
func (c *checker) valueTypeOf(t types.Type) Type {
	if unnamed, isInterface := types.Unalias(t).(*types.Interface); isInterface && !unnamed.IsMethodSet() {
		return TypeInvalid{}
	}
	return c.typeOf(t)
}

func (c *checker) shapeOf(t types.Type) Type {
	switch t := t.(type) {
	case *types.Basic:
		return c.basic(t)
	case *types.Alias:
		c.shapeOf(types.Unalias(t)) // What it stands for counts towards the limits.
		return c.instance(t.Origin().Obj(), t.TypeArgs())
	case *types.Named:
		return c.instance(t.Origin().Obj(), t.TypeArgs())
	case *types.TypeParam:
		if t.Index() >= typeParameters(c.current).Len() { // as when a receiver lists too many
			return TypeInvalid{}
		}
		return TypeParameter{t.Index()}
	case *types.Pointer:
		return TypePointer{c.valueTypeOf(t.Elem())}
	case *types.Slice:
		return TypeSlice{c.valueTypeOf(t.Elem())}
	case *types.Array:
		if t.Len() < 0 {
			return TypeInvalid{}
		}
		return TypeArray{Length: int(t.Len()), Item: c.valueTypeOf(t.Elem())}
	case *types.Map:
		return TypeMap{Key: c.valueTypeOf(t.Key()), Value: c.valueTypeOf(t.Elem())}
	case *types.Chan:
		return TypeChannel{Direction: directions[t.Dir()], Item: c.valueTypeOf(t.Elem())}
	case *types.Signature:
		return TypeFunction{c.signature(t)}
	case *types.Struct:
		return TypeStruct{collect(t.NumFields(), func(i int) Field { return c.field(t, i) })}
	case *types.Interface:
		return TypeInterface{Interface{
			Methods:      collect(t.NumExplicitMethods(), func(i int) Method { return c.method(t.ExplicitMethod(i)) }),
			Embedded:     collect(t.NumEmbeddeds(), func(i int) Type { return c.typeOf(t.EmbeddedType(i)) }),
			IsComparable: t == types.Universe.Lookup("comparable").Type().Underlying(),
		}}
	case *types.Union:
		return TypeUnion{collect(t.Len(), func(i int) Term {
			return Term{HasTilde: t.Term(i).Tilde(), Type: c.typeOf(t.Term(i).Type())}
		})}
	}
	return TypeInvalid{}
}

func (c *checker) basic(t *types.Basic) Type {
	switch {
	case t.Kind() == types.Invalid:
		return TypeInvalid{}
	case t.Kind() == types.UnsafePointer:
		return TypeBasic{"unsafe.Pointer"}
	case t.Name() == "byte" || t.Name() == "rune":
		return c.instance(types.Universe.Lookup(t.Name()), nil)
	}
	return TypeBasic{t.Name()}
}

func (c *checker) instance(object types.Object, arguments *types.TypeList) Type {
	if arguments.Len() != typeParameters(object).Len() {
		return TypeInvalid{}
	}
	return TypeNamed{Instance{
		Name:      c.mention(object),
		Arguments: collect(arguments.Len(), func(i int) Type { return c.valueTypeOf(arguments.At(i)) }),
	}}
}

func (c *checker) field(s *types.Struct, i int) Field {
	field, tag := s.Field(i), s.Tag(i)
	if tag != "" {
		tag = strconv.Quote(tag)
	}
	return Field{memberName(field), c.valueTypeOf(field.Type()), field.Embedded(), tag, c.position(field.Pos())}
}

func valueOf(value constant.Value) *Value {
	if value.Kind() == constant.Unknown {
		return nil
	}
	return &Value{Exact: expression(value), Short: value.String()}
}

// expression writes a value in Go, and in only one way, so 1, 1.0 and 1+0i are all "1".
func expression(value constant.Value) string {
	switch value.Kind() {
	case constant.Float:
		return strings.Replace(value.ExactString(), "/", ".0/", 1)
	case constant.Complex:
		re, im := constant.Real(value), constant.Imag(value)
		if constant.Sign(im) == 0 {
			return expression(re)
		}
		return "complex(" + expression(re) + ", " + expression(im) + ")"
	}
	return value.ExactString()
}

func collect[T any](count int, item func(int) T) []T {
	items := make([]T, count)
	for i := range items {
		items[i] = item(i)
	}
	return items
}
