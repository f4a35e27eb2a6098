// Package blame tells the type errors that the go command would report too from those that may only
// be due to a gap. A gap is code that we can't read: an import that wasn't supplied, or a C file.
package blame

import (
	"go/ast"
	"go/types"
	"path"
	"slices"
	"strconv"
	"strings"
)

// Health is as in api.stet. The greater is the worse.
type Health int

const (
	Sound Health = iota
	LacksImport
	Failing
	LacksOwnName
)

// A Diagnosis covers a package and all that it imports, directly or not.
type Diagnosis struct {
	Health  Health
	HasGaps bool
}

// Lack says why we can't read an import that the go command may well find.
type Lack int

const (
	NoLack Lack = iota
	Unsupplied
	ModuleMissing
)

// An Import is what's known so far of an imported package.
type Import struct {
	Lack      Lack
	CgoNames  []string       // what its C files would declare
	Types     *types.Package // nil unless it's been checked
	Diagnosis Diagnosis
}

// A Package is one whose errors are to be blamed.
type Package struct {
	files    []*ast.File
	cgoNames []string
	isOwn    bool
	find     func(importPath string) Import
	excused  sites
}

func New(files []*ast.File, cgoNames []string, isOwn bool, find func(importPath string) Import) Package {
	p := Package{files: files, cgoNames: cgoNames, isOwn: isOwn, find: find}
	isMissing := func(spec *ast.ImportSpec) bool { return p.imported(spec).Lack == ModuleMissing }
	p.excused = findSites(files, isMissing, cgoNames)
	return p
}

// IsExcused says that an error isn't to be reported. Either it comes from a missing module, which
// gets a finding of its own, or from our having left out the package's C files.
func (p Package) IsExcused(err types.Error) bool { return p.excused.explain(classify(err)) }

// Diagnose is for when the package has been checked, and so its imports have too.
func (p Package) Diagnose(errs []types.Error, lacksBodies bool) Diagnosis {
	diagnosis := Diagnosis{Health: p.worstOf(errs), HasGaps: len(p.cgoNames) > 0}
	for _, spec := range p.importSpecs() {
		imported := p.imported(spec)
		diagnosis.Health = max(diagnosis.Health, imported.Diagnosis.Health)
		diagnosis.HasGaps = diagnosis.HasGaps || imported.hasGaps()
	}
	if lacksBodies {
		diagnosis.Health = max(diagnosis.Health, Failing)
	}
	// Someone else's package may get other files on a target that builds the same of the library's.
	if !p.isOwn {
		diagnosis.Health = min(diagnosis.Health, Failing)
	}
	return diagnosis
}

func (p Package) worstOf(errs []types.Error) Health {
	if len(errs) == 0 {
		return Sound
	}
	problems := make([]problem, len(errs))
	for i, err := range errs {
		problems[i] = classify(err)
	}
	known, worst := p.evidenceFor(problems), Sound
	for _, each := range problems {
		worst = max(worst, known.blame(each))
	}
	return worst
}

// evidence has what it takes to blame each of one package's problems.
type evidence struct {
	excused      sites
	atGaps       sites      // where an import's gap would cause an error by itself
	nearGaps     []ast.Decl // the declarations that lead to a gap
	hasDotImport bool
}

// blame goes from the surest explanation to the loosest, since a problem may fit several.
func (e evidence) blame(p problem) Health {
	isAround := func(node ast.Decl) bool { return node.Pos() <= p.pos && p.pos < node.End() }
	switch {
	// A missing module is a gap too, but mustn't count against the package.
	case e.excused.explain(p):
		return Sound
	case e.atGaps.explain(p):
		return LacksImport
	// No gap could have declared this name, and with no dot import, nor could another target's
	// imports.
	case p.name != "" && !strings.Contains(p.name, ".") && !e.hasDotImport:
		return LacksOwnName
	// A gap can only cause these two kinds directly, so being near one is no excuse.
	case p.name != "" || p.kind == failedImport:
		return Failing
	case slices.ContainsFunc(e.nearGaps, isAround):
		return LacksImport
	}
	return Failing
}

func (p Package) evidenceFor(problems []problem) evidence {
	specs := p.importSpecs()
	gapNames := slices.Clone(p.cgoNames) // the names that stand for something with a gap
	var importedCgoNames []string
	for _, spec := range specs {
		imported := p.imported(spec)
		importedCgoNames = append(importedCgoNames, imported.CgoNames...)
		if imported.hasGaps() {
			gapNames = append(gapNames, importedNames(spec, imported.Types)...)
		}
	}

	isLacking := func(spec *ast.ImportSpec) bool { return p.imported(spec).Lack != NoLack }
	atGaps := findSites(p.files, isLacking, importedCgoNames)
	for _, each := range problems {
		if atGaps.explain(each) {
			gapNames = append(gapNames, each.name)
		}
	}
	return evidence{
		excused:      p.excused,
		atGaps:       atGaps,
		nearGaps:     leadingTo(p.files, gapNames),
		hasDotImport: slices.ContainsFunc(specs, isDot),
	}
}

func (i Import) hasGaps() bool { return i.Lack != NoLack || i.Diagnosis.HasGaps }

func (p Package) importSpecs() (specs []*ast.ImportSpec) {
	for _, file := range p.files {
		specs = append(specs, file.Imports...)
	}
	return specs
}

func (p Package) imported(spec *ast.ImportSpec) Import { return p.find(pathOf(spec)) }

func pathOf(spec *ast.ImportSpec) string {
	importPath, _ := strconv.Unquote(spec.Path.Value)
	return importPath
}

func isDot(spec *ast.ImportSpec) bool { return spec.Name != nil && spec.Name.Name == "." }

// importedNames returns what an import declares in its file. pkg is nil if it wasn't found.
func importedNames(spec *ast.ImportSpec, pkg *types.Package) []string {
	switch {
	case isDot(spec) && pkg != nil:
		return pkg.Scope().Names()
	case spec.Name != nil:
		return []string{spec.Name.Name}
	case pkg != nil:
		return []string{pkg.Name()}
	}
	return []string{path.Base(pathOf(spec))}
}
