// What the scenes share. A scene runs the real main on a simulated machine, and src/scenes has a
// file of them for each subject. To add one, pass its rules and files to `with_project`, and
// compare what `run_command` returns with `printed` or `failed`.
import server/scenarios { CommandResult }

// Runs a scene's commands beside policy/rules.txt and the other files. The project goes in app/,
// and stand-ins and notices in policy/. Add a file that isn't UTF-8 with `write_file`.
pub fn with_project(rules: Str, files: [(Str, Str)], scene: fn()) {
  var stored: List<(Str, [u8])> = [("policy/rules.txt", rules)]
  for (path, text) in files { stored.push((path, text.bytes)) }
  scenarios.run(main, autostart: false, files: stored, scene)
}

// Every file is ours and is wanted. Rules that come after these begin on line 4.
pub const all_ours = "owner us *\npermit us\nshare *"

// A small project with a file in each state. Rules that come after these begin on line 7.
pub const sample_rules = """
  owner us src
  owner client src/billing
  permit us
  term Acme
  public stdio.h
  share src/*.c
  """

pub const sample_files = [
  ("app/src/list.c", "#include <stdio.h>\n#include \"list.h\"\n"),
  ("app/src/list.h", "struct list;\n"),
  ("app/src/queue.c", "#include \"list.h\"\n#include \"billing/log.h\"\n"),
  ("app/src/retry.c", "#include \"retry.h\"\n"),
  ("app/src/retry.h", "#include \"billing/log.h\"\n#include \"../config.h\"\n"),
  ("app/src/login.c", "#include <sso.h>\n// Logs in to ACME.\n"),
  ("app/src/billing/log.h", "#include \"rates.h\"\n"),
  ("app/src/billing/rates.h", ""),
  ("app/config.h", ""),
]

pub fn printed(text: Str) -> CommandResult { CommandResult { stdout: "{text}\n" } }

pub fn failed(exit_code: u8, message: Str) -> CommandResult {
  CommandResult { exit_code, stderr: "shareable: {message}\n" }
}
