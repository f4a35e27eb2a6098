// Confirms Go's description against the source: that each position holds the declaration that Go
// says it does, and that Go has left out no exported declaration.
import unicode
import ./api { Api, Declaration, Meaning, Name, Position, Type }
import ./findings { Finding }
import ./golang { SourcePackage }
import ./lines { Lines, is_line_start }
import ./outline { Role, Site }
import ./version { parts }

type Sheet { package: Text, lines: Lines, sites: Map<Int, Site> }

type Confirmer {
  sheets: Map<Text, Sheet> = Map(),  // by path
  aliases: Set<Name> = Set(),
  findings: List<Finding> = [],
}
  claim every finding in @findings { finding.ruling is :undecided(_) }
  claim every method { @findings.size >= (old @findings).size }
  claim every method except [add_files] { identical(@sheets, old @sheets) }

// One of the files has `name` at this line and column.
spec fn is_spelled(packages: [SourcePackage], position: Position?, name: Str) -> Bool {
  at = position else return false
  any package in packages {
    any file in package.files { file.path == at.file and spells(file.source, at, name) }
  }
}

spec fn spells(source: [u8], at: Position, name: Str) -> Bool {
  at.column >= 1 and any offset in 0..=source.size {
    is_line_start(source, offset - (at.column - 1), at.line)
      and not source[offset - (at.column - 1)..offset].has('\n')
      and source[offset..].starts_with(name.bytes)
  }
}

// That goes for the declaration, and for each method that's declared on it.
spec fn is_located(packages: [SourcePackage], declaration: Declaration) -> Bool {
  is_spelled(packages, declaration.position, declaration.name.text)
    and if declaration.meaning is :defined(_, methods) {
      every method in methods { is_spelled(packages, method.position, method.name.text) }
    }
}

// What Go predeclares has no package, and no position.
pub spec fn are_located(packages: [SourcePackage], api: Api) -> Bool {
  every name, declaration in api.declarations {
    name.package.is_empty() or is_located(packages, declaration)
  }
}

spec fn Confirmer.holds(self, position: Position?, name: Str) -> Bool {
  at = position else return false
  @sheets.get(at.file) is some(sheet) and spells(sheet.lines.source, at, name)
}

spec fn Confirmer.holds_declaration(self, declaration: Declaration) -> Bool {
  @holds(declaration.position, declaration.name.text)
    and if declaration.meaning is :defined(_, methods) {
      every method in methods { @holds(method.position, method.name.text) }
    }
}

spec fn are_from(sheets: Map<Text, Sheet>, packages: [SourcePackage]) -> Bool {
  every path, sheet in sheets {
    any package in packages {
      any file in package.files { file.path == path and file.source == sheet.lines.source }
    }
  }
}

// Returns a finding for each thing that the source doesn't bear out.
pub fn confirm(api: Api, packages: [SourcePackage]) -> List<Finding> {
  claim every finding in result { finding.ruling is :undecided(_) }
  claim if result.is_empty() { are_located(packages, api) }

  var confirmer = Confirmer {}
  for source in packages {
    invariant are_from(confirmer.sheets, packages)

    if api.packages.get(source.id) is some(package) {
      confirmer.add_files(source)
      if package.clause is not none {
        confirmer.expect_role(
          Name { package: source.id, text: package.name },
          package.clause,
          :package,
        )
        if source.is_own { confirmer.expect_described(api, source) }
      }
    } else if source.is_own {
      confirmer.doubt(:not_described, source.import_path, none)
    }
  }

  for name, declaration in api.declarations {
    invariant if confirmer.findings.is_empty() {
      every key, done in api.declarations {
        _rest.has(key) or key.package.is_empty() or confirmer.holds_declaration(done)
      }
    }

    if not name.package.is_empty() { confirmer.confirm_declaration(declaration) }
  }

  take confirmer.findings
}

fn Confirmer.add_files(edit self, package: SourcePackage) {
  from package
  claim every path, sheet in @sheets {
    (old @sheets).get(path) is some(earlier) and earlier.lines.source == sheet.lines.source
      or any file in package.files { file.path == path and file.source == sheet.lines.source }
  }

  for file in package.files {
    sites = outline.sites(file.source)
    for _, site in sites {
      if site.role == :alias {
        _ = @aliases.add(Name { package: package.id, text: site.name })
      }
    }

    @sheets[file.path] = Sheet { package: package.id, lines: Lines(file.source), sites }
  }
}

fn Confirmer.expect_described(edit self, api: Api, package: SourcePackage) {
  for file in package.files {
    missing = @sheets[file.path].sites.values().filter(site => {
      is_exported_at_top_level(site)
        and not api.declarations.has(Name { package: package.id, text: site.name })
    })

    for site in missing {
      @doubt(:not_described, site.name, "It's declared in {file.path}.")
    }
  }
}

fn is_exported_at_top_level(site: Site) -> Bool {
  site.role is not (:package | :member | :method(_))
    and site.name.chars.first() is some(first)
    and unicode.is_upper(first)
}

fn Confirmer.confirm_declaration(edit self, declaration: Declaration) {
  claim if @findings.is_empty() { @holds_declaration(declaration) }

  @expect_role(declaration.name, declaration.position, role(declaration.meaning))
  for parameter in declaration.type_parameters { @confirm_members(parameter.constraint) }

  match declaration.meaning {
    :constant(type, _) | :variable(type) | :alias(type) => @confirm_members(type)
    :function(signature) => @confirm_members(:function(signature))
    :defined(underlying, methods) => {
      @confirm_members(underlying)
      for at, method in methods {
        invariant if @findings.is_empty() {
          @holds(declaration.position, declaration.name.text)
            and every done in methods[..at] { @holds(done.position, done.name.text) }
        }

        @expect_method(declaration.name, method.name.text, method.position)
        @confirm_members(:function(method.signature))
      }
    }
  }
}

table role(meaning: Meaning) -> Role {
  :constant(_, _) => :constant
  :variable(_)    => :variable
  :function(_)    => :function
  :alias(_)       => :alias
  :defined(_, _)  => :defined_type
}

// After `type A other.B`, A's members are B's, so a member may be in any package.
fn Confirmer.confirm_members(edit self, type: Type) {
  members: List<(Name, Position?)> = match type {
    :struct(fields) => fields.map(field => (field.name, field.position))
    :interface(interface) => interface.methods.map(method => (method.name, method.position))
    else => []
  }

  for (name, position) in members {
    is_predeclared = name.text == "Error" and position is none
    if not is_predeclared and @role_at(position, name.text, package: none) != :member {
      @refuse(name.text, position)
    }
  }

  for part in parts(type) { @confirm_members(part) }
}

fn Confirmer.expect_role(edit self, name: Name, position: Position?, expected: Role) {
  if @role_at(position, name.text, name.package) != expected { @refuse(name.text, position) }
}

// A receiver may be written as an alias of its type.
fn Confirmer.expect_method(edit self, owner: Name, name: Str, position: Position?) {
  is_confirmed = @role_at(position, name, owner.package) is some(:method(receiver))
    and (receiver == owner.text or @aliases.has(Name { package: owner.package, text: receiver }))

  if not is_confirmed { @refuse("{owner.text}.{name}", position) }
}

// Returns what `name` is declared as at a position, if it's declared there.
fn Confirmer.role_at(self, position: Position?, name: Str, package: Str?) -> Role? {
  claim if result is not none { @holds(position, name) }

  at = try position
  sheet = try @sheets.get(at.file)
  if package is some(id) and id != sheet.package { return none }

  site = try sheet.sites.get(try sheet.lines.find(at.line, at.column, name))
  if site.name == name { site.role } else { none }
}

fn Confirmer.refuse(edit self, subject: Str, position: Position?) {
  given: Text = if position is some(at) { "{at.file}:{at.line}:{at.column}" } else { "no position" }
  @doubt(:wrong_position, subject, "Go gave {given}.")
}

fn Confirmer.doubt(edit self, doubt: findings.Doubt, subject: Str, detail: Text?) {
  details: List<Text> = if detail is some(text) { [text] } else { [] }
  @findings.push(Finding { ruling: :undecided(doubt), subject, position: none, details })
}
