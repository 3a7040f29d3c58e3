// Starts the built server with each of its settings wrong in turn. Opening the data creates its
// folder, so a start that leaves no folder didn't get as far as changing any data.
//
// This is a script because a scene has neither the runtime's settings nor a machine's addresses.
import exec
import io
import ./built_server { program, required_settings }

// Each has a setting, its value, the exit code, and what standard error has to say.
const mistakes: List<(Setting, Str, Int, Str)> = [
  ("ADMIN_TOKEN", "", 2, "ADMIN_TOKEN"),
  ("ADMIN_TOKEN", "short", 2, "ADMIN_TOKEN"),
  ("TIME_ZONE", "", 2, "TIME_ZONE"),
  ("TIME_ZONE", " ", 2, "TIME_ZONE"),
  ("TIME_ZONE", "America/Gotham", 2, "TIME_ZONE"),
  ("HOST", "not a host", 2, "HOST"),
  ("HOST", "office.example", 2, "can't listen"),
  ("HOST", "192.0.2.1", 1, "can't listen"),  // This address is reserved, so no machine has it.
  ("PORT", "http", 2, "PORT"),
  ("HOSTS", "not a host", 2, "HOSTS"),
  ("DATA_THERE", "1", 2, "DATA_THERE"),
  ("BACKUP_MAX_LAG", "soon", 2, "BACKUP_MAX_LAG"),
  ("STET_AUDIT", "some", 2, "STET_AUDIT"),
  ("STET_BEHIND_PROXY", "maybe", 2, "STET_BEHIND_PROXY"),
  ("STET_CORES", "many", 2, "STET_CORES"),
  ("STET_LINGER", "soon", 2, "STET_LINGER"),
  ("STET_MEMORY", "plenty", 2, "STET_MEMORY"),
]

fn start_with(name: Setting, value: Str) -> exec.RunResult {
  var env = required_settings()
  env.push(exec.Variable { name: "DATA", value: "records" })
  env.retain(variable => variable.name != name)
  env.push(exec.Variable { name, value })
  exec.run(program(), exec.Start { env, overrides: exec.any_environment() }, timeout: 30s)
}

fn main() -> u8 {
  var exit_code: u8 = 0
  for (name, value, code, message) in mistakes {
    ended = start_with(name, value)
    if ended.status != :exited(code) or not ended.error.contains(message) {
      Log.line("{name}={value} wasn't refused as expected: {ended.error.utf8_lossy()}")
      exit_code = 1
    }

    if io.exists("records") {
      Log.line("{name}={value} was refused after the data was opened")
      io.remove_tree("records")
      exit_code = 1
    }
  }

  exit_code
}
