// Package buildtags reads build constraints as the go command does.
package buildtags

import (
	"bytes"
	"go/build"
	"go/build/constraint"
	"go/scanner"
	"go/token"
	"io"
	"path"
	"slices"
	"strings"
)

type Target struct {
	System       string
	Architecture string
	Tags         []string
}

// Matches says whether a file's name and its constraint let it be built for a target.
func Matches(filePath string, source []byte, target Target) (bool, error) {
	settings := build.Context{
		GOOS:        target.System,
		GOARCH:      target.Architecture,
		Compiler:    "gc",
		BuildTags:   target.Tags,
		ToolTags:    toolTags(target.Architecture),
		ReleaseTags: build.Default.ReleaseTags,
		OpenFile: func(string) (io.ReadCloser, error) {
			return io.NopCloser(bytes.NewReader(source)), nil
		},
	}
	return settings.MatchFile("", path.Base(filePath))
}

// Constraint falls back on // +build lines if there's no //go:build line, as go/build does. It
// returns nil if there's neither.
func Constraint(source []byte) constraint.Expr {
	var comments scanner.Scanner
	comments.Init(token.NewFileSet().AddFile("", -1, len(source)), source, nil, scanner.ScanComments)
	var whole constraint.Expr
	for _, kind, text := comments.Scan(); kind == token.COMMENT; _, kind, text = comments.Scan() {
		line, err := constraint.Parse(text)
		switch {
		case err != nil: // It's some other comment.
		case constraint.IsGoBuild(text):
			return line
		case whole == nil:
			whole = line
		default:
			whole = &constraint.AndExpr{X: whole, Y: line}
		}
	}
	return whole
}

// The processor features that the go command assumes, unless GOAMD64 or the like says otherwise.
var featureTags = map[string][]string{
	"386":      {"386.sse2"},
	"amd64":    {"amd64.v1"},
	"arm":      {"arm.5", "arm.6", "arm.7"},
	"arm64":    {"arm64.v8.0"},
	"mips":     {"mips.hardfloat"},
	"mipsle":   {"mipsle.hardfloat"},
	"mips64":   {"mips64.hardfloat"},
	"mips64le": {"mips64le.hardfloat"},
	"ppc64":    {"ppc64.power8"},
	"ppc64le":  {"ppc64le.power8"},
	"riscv64":  {"riscv64.rva20u64"},
	"wasm":     {"wasm.satconv", "wasm.signext"},
}

// toolTags returns the tags that the go command sets. build.Default only has this machine's.
func toolTags(architecture string) []string {
	tags := slices.Clone(featureTags[architecture])
	for _, tag := range build.Default.ToolTags {
		if strings.HasPrefix(tag, "goexperiment.") && !strings.HasPrefix(tag, "goexperiment.regabi") {
			tags = append(tags, tag)
		}
	}
	if passesArgumentsInRegisters(architecture) {
		tags = append(tags, "goexperiment.regabiwrappers", "goexperiment.regabiargs")
	}
	return tags
}

func passesArgumentsInRegisters(architecture string) bool {
	switch architecture {
	case "amd64", "arm64", "loong64", "ppc64", "ppc64le", "riscv64":
		return true
	case "s390x":
		return slices.Contains(build.Default.ReleaseTags, "go1.26")
	}
	return false
}
