// Has Go describe a version, and turns a crash or a long wait into a failure.
import tasks
import ./api { Api }
import ./golang { Go, SourcePackage }

pub table Cause | text: Str {
  crashed       | "Go's type checker crashed"
  too_slow      | "Go's type checker didn't finish within a minute"
}

// `version` is what the report calls it, such as "the old version".
pub data NoAnswer { version: Text, cause: Cause }

pub fn describe(packages: [SourcePackage], architecture: Str, version: Str) -> Api {
  claim if succeeds {
    any Go.describe(source, _) returned answer { source == packages and answer == :ok(result) }
  }

  // The Go code catches its own panics, but a stack overflow ends its process.
  answer = tasks.isolated(() => Go.describe(packages, architecture)) catch tasks.StopReport(_) {
    fail NoAnswer { version, cause: :crashed }
  }

  match take answer {
    :ok(api) => api
    :timed_out | :canceled => fail NoAnswer { version, cause: :too_slow }
    :failed(_) | :malformed => fail NoAnswer { version, cause: :crashed }
  }
}
