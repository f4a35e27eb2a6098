// The Go side of golang.stet. stet adds its types and a main function to this package.
//
// Only this file sees those types, so it has what needs them: the port's functions, then a checker
// that loads packages, and then a describer of their declarations. The rest is in go/.
package main

import (
	"context"
	"errors"
	"go/ast"
	"go/build/constraint"
	"go/constant"
	"go/parser"
	"go/scanner"
	"go/token"
	"go/types"
	"strconv"
	"strings"

	"willbreak/src/go/blame"
	"willbreak/src/go/bodies"
	"willbreak/src/go/buildtags"
)

// ReadHeader takes a broken file for one that's built, so that Describe reports what's wrong.
func ReadHeader(file File, target Target) Header {
	isBuilt, err := matches(file, target)
	tree, syntaxErr := parser.ParseFile(token.NewFileSet(), file.Path, file.Source, parser.ImportsOnly)
	if err == nil && syntaxErr == nil && tree.Name.Name == "documentation" {
		return Header{IsDocumentation: true}
	}
	header := Header{IsBuilt: isBuilt || err != nil}
	for _, spec := range tree.Imports {
		if importPath, err := strconv.Unquote(spec.Path.Value); err == nil {
			header.Imports = append(header.Imports, strings.ToValidUTF8(importPath, "?"))
		}
	}
	return header
}

func matches(file File, target Target) (bool, error) {
	return buildtags.Matches(file.Path, file.Source, buildtags.Target(target))
}

func ReadConstraint(file File) []Clause {
	return appendClauses(nil, buildtags.Constraint(file.Source), true)
}

// appendClauses ends the list with a clause which says that expr has the wanted value.
func appendClauses(clauses []Clause, expr constraint.Expr, wanted bool) []Clause {
	join := func(x, y constraint.Expr, needsBoth bool) []Clause {
		clauses = appendClauses(clauses, x, wanted)
		left := len(clauses) - 1
		clauses = appendClauses(clauses, y, wanted)
		if needsBoth {
			return append(clauses, ClauseBoth{Left: left, Right: len(clauses) - 1})
		}
		return append(clauses, ClauseEither{Left: left, Right: len(clauses) - 1})
	}
	switch expr := expr.(type) {
	case *constraint.TagExpr:
		return append(clauses, ClauseTag{Name: expr.Tag, IsSet: wanted})
	case *constraint.NotExpr:
		return appendClauses(clauses, expr.X, !wanted)
	case *constraint.AndExpr:
		return join(expr.X, expr.Y, wanted)
	case *constraint.OrExpr:
		return join(expr.X, expr.Y, !wanted)
	}
	return clauses
}

// Describe type-checks the library's own packages. An import can only resolve to one of packages.
// go/types can't be interrupted, so a call that's been given up on runs until the program ends.
func Describe(_ context.Context, packages []SourcePackage, architecture string) (_ Api, err error) {
	defer func() {
		if recover() != nil {
			err = errors.New("the type checker panicked")
		}
	}()
	c := checker{
		isWasm:   architecture == "wasm",
		files:    token.NewFileSet(),
		sizes:    types.SizesFor("gc", architecture),
		sources:  map[string]SourcePackage{},
		results:  map[string]checked{},
		packages: map[string]Package{},
	}
	d := describer{checker: &c, seen: map[types.Object]bool{}}
	declarations := d.declarations(c.loadOwn(packages))
	return Api{Packages: c.packages, Declarations: declarations, Errors: c.errors}, nil
}

// A checker parses and type-checks packages, and keeps what's wrong with them.
type checker struct {
	isWasm   bool
	files    *token.FileSet
	sizes    types.Sizes
	sources  map[string]SourcePackage // by import path
	results  map[string]checked       // by id
	packages map[string]Package       // by id
	errors   []CheckError
}

// checked is the result of loading a package. It has either pkg or err.
type checked struct {
	pkg       *types.Package
	err       error
	diagnosis blame.Diagnosis
}

var healths = map[blame.Health]Health{
	blame.Sound:        HealthSound,
	blame.LacksImport:  HealthLacksImport,
	blame.Failing:      HealthFailing,
	blame.LacksOwnName: HealthLacksOwnName,
}

// importer is the only one that go/types has. It resolves the imports of one package.
type importer struct {
	checker *checker
	from    SourcePackage
}

func (i importer) Import(importPath string) (*types.Package, error) {
	if importPath == "unsafe" {
		return types.Unsafe, nil
	}
	if importPath == "C" {
		return nil, errors.New("code that uses cgo can't be checked")
	}
	source := i.find(importPath)
	if source.Supply == SupplyGone {
		return nil, errors.New("the library has no such package")
	}
	if source.Supply != SupplySupplied {
		return nil, errors.New("it isn't in the supplied folders; add one with --imports")
	}
	if i.from.IsOwn && !mayImport(i.from, source) {
		return nil, errors.New("it's internal to another folder")
	}
	pkg, err := i.checker.load(source)
	if err == nil && pkg.Name() == "main" {
		return nil, errors.New("it's a command")
	}
	return pkg, err
}

func (i importer) find(importPath string) SourcePackage {
	if vendored, isVendored := i.checker.sources["vendor/"+importPath]; isVendored && i.from.IsStandard {
		return vendored
	}
	return i.checker.sources[importPath]
}

// outcome says what has become of an import so far.
func (i importer) outcome(importPath string) blame.Import {
	source, lack := i.find(importPath), blame.NoLack
	if source.Supply == SupplyModuleMissing {
		lack = blame.ModuleMissing
	} else if source.Supply == SupplyUnsupplied || importPath == "C" {
		lack = blame.Unsupplied
	}
	result := i.checker.results[source.ID]
	return blame.Import{Lack: lack, CgoNames: source.CgoNames, Types: result.pkg, Diagnosis: result.diagnosis}
}

// mayImport applies the go command's rule for internal packages, which go/types doesn't know.
func mayImport(from, imported SourcePackage) bool {
	at := strings.LastIndex("/"+imported.ImportPath+"/", "/internal/")
	switch {
	case at < 0:
		return true
	case from.ModulePath == "" && !imported.IsOwn:
		return false // With no go.mod, a likeness between their paths means nothing.
	case at == 0:
		return imported.IsOwn || from.ModulePath == "std"
	}
	return strings.HasPrefix(from.ImportPath+"/", imported.ImportPath[:at])
}

// loadOwn returns the library's own packages, but for those whose syntax errors have been recorded.
func (c *checker) loadOwn(sources []SourcePackage) (own []*types.Package) {
	for _, source := range sources {
		c.sources[source.ImportPath] = source
	}
	for _, source := range sources {
		if !source.IsOwn {
			continue
		}
		if pkg, err := c.load(source); err == nil {
			own = append(own, pkg)
		}
	}
	return own
}

func (c *checker) load(source SourcePackage) (*types.Package, error) {
	id := source.ID
	if _, isStarted := c.results[id]; !isStarted {
		c.results[id] = checked{err: errors.New("import cycle")}
		c.results[id] = c.check(source)
	}
	return c.results[id].pkg, c.results[id].err
}

func (c *checker) check(source SourcePackage) checked {
	described := Package{ImportPath: source.ImportPath, IsOwn: source.IsOwn, IsExempt: source.IsExempt}
	files, isParsed := c.parse(source)
	if !isParsed {
		described.Health = HealthFailing
		c.packages[source.ID] = described
		return checked{err: errors.New("it couldn't be parsed"), diagnosis: blame.Diagnosis{Health: blame.Failing}}
	}

	blamed := blame.New(files, source.CgoNames, source.IsOwn, importer{c, source}.outcome)
	pkg, typeErrors := c.typeCheck(source, files, blamed)
	lacksBodies := source.IsOwn && c.reportMissingBodies(source, files)
	diagnosis := blamed.Diagnose(typeErrors, lacksBodies)

	described.Name = files[0].Name.Name
	described.Clause = c.position(files[0].Name.Pos())
	described.Health = healths[diagnosis.Health]
	c.packages[source.ID] = described
	return checked{pkg: pkg, diagnosis: diagnosis}
}

// typeCheck reports the errors that aren't excused, and returns them all.
func (c *checker) typeCheck(source SourcePackage, files []*ast.File, blamed blame.Package) (*types.Package, []types.Error) {
	var typeErrors []types.Error
	config := types.Config{
		Importer:         importer{c, source},
		Sizes:            c.sizes,
		IgnoreFuncBodies: !source.IsOwn,
		Error: func(err error) {
			typeError := err.(types.Error)
			typeErrors = append(typeErrors, typeError)
			if !blamed.IsExcused(typeError) {
				c.report(c.position(typeError.Pos), typeError.Msg)
			}
		},
	}
	if source.GoVersion != "" {
		config.GoVersion = "go" + source.GoVersion
	}
	// config.Error has been given every error, and what did check is still worth describing.
	pkg, _ := config.Check(source.ID, c.files, files, nil)
	pkg.MarkComplete()
	return pkg, typeErrors
}

func (c *checker) reportMissingBodies(source SourcePackage, files []*ast.File) (foundAny bool) {
	missing := bodies.Missing(bodies.Package{
		Files:       files,
		ImportPath:  source.ImportPath,
		IsStandard:  source.ModulePath == "std",
		HasAssembly: len(source.Assembly) > 0,
		IsForWasm:   c.isWasm,
	})
	for _, name := range missing {
		c.report(c.position(name.Pos()), "missing function body")
	}
	return len(missing) > 0
}

// parse gives up on a package if a file is broken or names another package, since declarations
// would be missing, and would look as if they had been removed.
func (c *checker) parse(source SourcePackage) (files []*ast.File, isParsed bool) {
	for _, file := range source.Files {
		start := c.files.Base()
		tree, err := parser.ParseFile(c.files, file.Path, file.Source, parser.SkipObjectResolution|parser.ParseComments)
		_, constraintErr := matches(file, Target{System: "linux", Architecture: "amd64"})
		switch {
		case err != nil:
			first := err.(scanner.ErrorList)[0]
			c.report(c.position(token.Pos(start+first.Pos.Offset)), first.Msg)
		case constraintErr != nil:
			c.report(c.position(token.Pos(start)), constraintErr.Error())
		case len(files) > 0 && tree.Name.Name != files[0].Name.Name:
			c.report(c.position(tree.Name.Pos()),
				"package "+tree.Name.Name+" is in the same folder as package "+files[0].Name.Name)
		default:
			files = append(files, tree)
		}
	}
	return files, len(files) == len(source.Files)
}

func (c *checker) report(position *Position, message string) {
	c.errors = append(c.errors, CheckError{position, strings.ToValidUTF8(message, "?")})
}

// position ignores //line comments, which would point away from the file that was supplied.
func (c *checker) position(pos token.Pos) *Position {
	if !pos.IsValid() {
		return nil
	}
	at := c.files.PositionFor(pos, false)
	return &Position{File: at.Filename, Line: at.Line, Column: at.Column}
}

// A describer turns go/types' declarations into an Api's.
type describer struct {
	checker   *checker
	seen      map[types.Object]bool
	mentioned []types.Object

	// The declaration that's being described, how many types deep that has gone, and how many parts
	// the outermost of those has had so far.
	current types.Object
	depth   int
	parts   int
	excess  string // the limit that it has passed, if any
}

// declarations describes what the packages export, and each type that those mention.
func (d *describer) declarations(packages []*types.Package) map[Name]Declaration {
	for _, pkg := range packages {
		for _, name := range pkg.Scope().Names() {
			if token.IsExported(name) {
				d.mention(pkg.Scope().Lookup(name))
			}
		}
	}
	// Describing one declaration may mention more.
	described := map[Name]Declaration{}
	for i := 0; i < len(d.mentioned); i++ {
		declaration := d.declaration(d.mentioned[i])
		described[declaration.Name] = declaration
	}
	return described
}

// mention returns a declaration's name, and sees that the declaration gets described.
func (d *describer) mention(object types.Object) Name {
	if !d.seen[object] {
		d.seen[object] = true
		d.mentioned = append(d.mentioned, object)
	}
	return qualifiedName(object)
}

func qualifiedName(object types.Object) Name {
	if object.Pkg() == nil {
		return Name{Text: object.Name()}
	}
	return Name{Package: object.Pkg().Path(), Text: object.Name()}
}

func memberName(object types.Object) Name {
	if object.Exported() {
		return Name{Text: object.Name()}
	}
	return qualifiedName(object)
}

func (d *describer) declaration(object types.Object) Declaration {
	d.current = object
	parameters := typeParameters(object)
	var meaning Meaning
	switch object := object.(type) {
	case *types.Const:
		meaning = MeaningConstant{Type: d.typeOf(object.Type()), Value: valueOf(object.Val())}
	case *types.Var:
		meaning = MeaningVariable{d.typeOf(object.Type())}
	case *types.Func:
		meaning = MeaningFunction{d.signature(object.Signature())}
	case *types.TypeName:
		meaning = d.typeDeclaration(object)
	}
	return Declaration{
		Name:       qualifiedName(object),
		IsExported: object.Exported(),
		Position:   d.checker.position(object.Pos()),
		TypeParameters: collect(parameters.Len(), func(i int) DeclaredParameter {
			parameter := parameters.At(i)
			return DeclaredParameter{parameter.Obj().Name(), d.typeOf(parameter.Constraint())}
		}),
		Meaning: meaning,
	}
}

func typeParameters(object types.Object) *types.TypeParamList {
	_, isVariable := object.(*types.Var)
	_, isConstant := object.(*types.Const)
	generic, canBeGeneric := object.Type().(interface{ TypeParams() *types.TypeParamList })
	if isVariable || isConstant || !canBeGeneric {
		return nil
	}
	return generic.TypeParams()
}

func (d *describer) typeDeclaration(object *types.TypeName) Meaning {
	switch t := object.Type().(type) {
	case *types.Alias:
		return MeaningAlias{d.typeOf(t.Rhs())}
	case *types.Named:
		methods := collect(t.NumMethods(), func(i int) Method { return d.method(t.Method(i)) })
		return MeaningDefined{Underlying: d.typeOf(t.Underlying()), Methods: methods}
	case *types.Basic: // byte, rune, or a declaration that's in error
		return MeaningAlias{d.typeOf(types.Typ[t.Kind()])}
	}
	return MeaningAlias{d.typeOf(object.Type())}
}

func (d *describer) method(method *types.Func) Method {
	hasPointerReceiver := false
	if receiver := method.Signature().Recv(); receiver != nil {
		_, hasPointerReceiver = types.Unalias(receiver.Type()).(*types.Pointer)
	}
	return Method{
		Name:               memberName(method),
		Signature:          d.signature(method.Signature()),
		HasPointerReceiver: hasPointerReceiver,
		Position:           d.checker.position(method.Pos()),
	}
}

func (d *describer) signature(s *types.Signature) Signature {
	typesOf := func(tuple *types.Tuple) []Type {
		return collect(tuple.Len(), func(i int) Type { return d.valueTypeOf(tuple.At(i).Type()) })
	}
	return Signature{typesOf(s.Params()), typesOf(s.Results()), s.Variadic()}
}

var directions = map[types.ChanDir]Direction{
	types.SendRecv: DirectionBoth,
	types.SendOnly: DirectionSend,
	types.RecvOnly: DirectionReceive,
}

// Stet refuses a result that's nested much deeper than this makes it.
const maxDepth = 50

// A type can double in size with each line of source, and has to be compared part by part.
const maxParts = 100_000

func (d *describer) typeOf(t types.Type) Type {
	if d.depth == 0 {
		d.parts, d.excess = 0, ""
	}
	d.parts++
	if d.depth == maxDepth {
		d.excess = "nested too deeply"
	} else if d.parts > maxParts {
		d.excess = "too large"
	}
	if d.excess != "" {
		return TypeInvalid{}
	}

	d.depth++
	described := d.shapeOf(t)
	d.depth--
	if d.depth == 0 && d.excess != "" {
		d.checker.report(d.checker.position(d.current.Pos()), "its type is "+d.excess+" to describe")
		return TypeInvalid{}
	}
	return described
}

// Go reports an error if a value's type is a constraint. An unnamed one could lead back to itself.
func (d *describer) valueTypeOf(t types.Type) Type {
	if unnamed, isInterface := types.Unalias(t).(*types.Interface); isInterface && !unnamed.IsMethodSet() {
		return TypeInvalid{}
	}
	return d.typeOf(t)
}

func (d *describer) shapeOf(t types.Type) Type {
	switch t := t.(type) {
	case *types.Basic:
		return d.basic(t)
	case *types.Alias:
		d.shapeOf(types.Unalias(t)) // What it stands for counts towards the limits.
		return d.instance(t.Origin().Obj(), t.TypeArgs())
	case *types.Named:
		return d.instance(t.Origin().Obj(), t.TypeArgs())
	case *types.TypeParam:
		if t.Index() >= typeParameters(d.current).Len() { // as when a receiver lists too many
			return TypeInvalid{}
		}
		return TypeParameter{t.Index()}
	case *types.Pointer:
		return TypePointer{d.valueTypeOf(t.Elem())}
	case *types.Slice:
		return TypeSlice{d.valueTypeOf(t.Elem())}
	case *types.Array:
		if t.Len() < 0 {
			return TypeInvalid{}
		}
		return TypeArray{Length: int(t.Len()), Item: d.valueTypeOf(t.Elem())}
	case *types.Map:
		return TypeMap{Key: d.valueTypeOf(t.Key()), Value: d.valueTypeOf(t.Elem())}
	case *types.Chan:
		return TypeChannel{Direction: directions[t.Dir()], Item: d.valueTypeOf(t.Elem())}
	case *types.Signature:
		return TypeFunction{d.signature(t)}
	case *types.Struct:
		return TypeStruct{collect(t.NumFields(), func(i int) Field { return d.field(t, i) })}
	case *types.Interface:
		return TypeInterface{Interface{
			Methods:      collect(t.NumExplicitMethods(), func(i int) Method { return d.method(t.ExplicitMethod(i)) }),
			Embedded:     collect(t.NumEmbeddeds(), func(i int) Type { return d.typeOf(t.EmbeddedType(i)) }),
			IsComparable: t == types.Universe.Lookup("comparable").Type().Underlying(),
		}}
	case *types.Union:
		return TypeUnion{collect(t.Len(), func(i int) Term {
			return Term{HasTilde: t.Term(i).Tilde(), Type: d.typeOf(t.Term(i).Type())}
		})}
	}
	return TypeInvalid{}
}

func (d *describer) basic(t *types.Basic) Type {
	switch {
	case t.Kind() == types.Invalid:
		return TypeInvalid{}
	case t.Kind() == types.UnsafePointer:
		return TypeBasic{"unsafe.Pointer"}
	case t.Name() == "byte" || t.Name() == "rune":
		return d.instance(types.Universe.Lookup(t.Name()), nil)
	}
	return TypeBasic{t.Name()}
}

func (d *describer) instance(object types.Object, arguments *types.TypeList) Type {
	if arguments.Len() != typeParameters(object).Len() {
		return TypeInvalid{}
	}
	return TypeNamed{Instance{
		Name:      d.mention(object),
		Arguments: collect(arguments.Len(), func(i int) Type { return d.valueTypeOf(arguments.At(i)) }),
	}}
}

func (d *describer) field(s *types.Struct, i int) Field {
	field, tag := s.Field(i), s.Tag(i)
	if tag != "" {
		tag = strconv.Quote(tag)
	}
	return Field{memberName(field), d.valueTypeOf(field.Type()), field.Embedded(), tag, d.checker.position(field.Pos())}
}

func valueOf(value constant.Value) *Value {
	if value.Kind() == constant.Unknown {
		return nil
	}
	return &Value{Exact: expression(value), Short: value.String()}
}

// expression writes a value in Go, and in only one way, so 1, 1.0 and 1+0i are all "1".
func expression(value constant.Value) string {
	switch value.Kind() {
	case constant.Float:
		return strings.Replace(value.ExactString(), "/", ".0/", 1)
	case constant.Complex:
		re, im := constant.Real(value), constant.Imag(value)
		if constant.Sign(im) == 0 {
			return expression(re)
		}
		return "complex(" + expression(re) + ", " + expression(im) + ")"
	}
	return value.ExactString()
}

func collect[T any](count int, item func(int) T) []T {
	items := make([]T, count)
	for i := range items {
		items[i] = item(i)
	}
	return items
}
