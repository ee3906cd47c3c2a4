// Gives each failure its exit code, its word and its detail.
import io
import ./arguments { UsageError }
import ./fields { Rejection }

// Exit codes 0 and 1 are for runs that gave their results.
pub data Failure { exit_code: u8, word: Text, detail: Text } where exit_code >= 2

pub fn usage_failure(error: UsageError, form: Str) -> Failure {
  Failure { exit_code: 2, word: "usage", detail: "{error.reason} ({form})" }
}

pub fn write_failure() -> Failure {
  Failure { exit_code: 5, word: "write", detail: "standard output" }
}

// Runs `read_file`, and puts the file's name in any failure.
pub fn naming_file<T>(name: Str, read_file: fn() -> T fails io.Error | Rejection) -> T {
  read_file() catch e {
    match e {
      io.Error(_) => fail Failure { exit_code: 3, word: "missing", detail: name }
      Rejection(rejection) => {
        detail = if rejection.line_number is some(number) { "{name}:{number}" } else { "{name}" }
        fail Failure { exit_code: 4, word: rejection.problem.name, detail }
      }
    }
  }
}
