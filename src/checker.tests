import ./fixtures { packages }

test "a panic in Go is a failure" {
  expect describe(packages("type T[P T[P]] = P"), "amd64", "it") fails NoAnswer {
    version: "it",
    cause: :crashed,
  }
}

test "so is an answer that doesn't come in time" {
  Go.describe.answer_next(:timed_out)
  expect describe(packages(""), "amd64", "it") fails NoAnswer { version: "it", cause: :too_slow }
}
