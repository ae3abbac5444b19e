// The rules file: errors, notes, and rules that have no effect.
import server/scenarios { CommandResult, read_file, run_command, write_file }
import ../main { failed, sample_files, sample_rules, with_project }

with scenarios

test "input that can't be read is an error" {
  with_project("{sample_rules}\nterm", sample_files, () => {
    expect run_command("status policy app") == failed(2, "rules.txt:7: expected term TERM...")
    expect run_command("status app app") == failed(2, "app/rules.txt: no such file or folder")
    write_file("policy/rules.txt", sample_rules)
    expect run_command("status policy x") == failed(2, "x: no such file or folder")
    expect run_command("status policy").exit_code == 2
  })
}

test "a note with no space after its # doesn't permit the owner that it names" {
  with_project("{sample_rules}\npermit us #not client", sample_files, () => {
    expect run_command("export policy app out") == failed(
      2,
      "rules.txt:7: put a space after the # of a comment, or put #not in double quotes",
    )
    expect read_file("out/src/billing/log.h") is none
  })
}

test "a note after // neither permits an owner nor gives one files" {
  rule = each("permit us // not client", "owner us src/*.c // not src/billing")
  with_project("{sample_rules}\n{rule}", sample_files, () => {
    for command in ["status policy app", "export policy app out"] {
      expect run_command(command)
        == failed(2, "rules.txt:7: begin a comment with # and a space, or put // in double quotes")
    }

    expect read_file("out/src/billing/log.h") is none
  })
}

test "a rule that has no effect is warned of" {
  with_project("{sample_rules}\nowner us src/secert", sample_files, () => {
    result = run_command("{each("status", "preview")} policy app")
    expect result.exit_code == 0
    expect result.stderr == "shareable: warning: rules.txt: line 7: src/secert matches no file\n"
  })
}

test "a slip in a private owner's rule stops a preview or an export" {
  (owners, slip) = each(
    ("owner us src\nowner client src/secert", "line 2: src/secert matches no file"),
    (
      "owner client src/secret\nowner us src",
      "line 1: src/secret is overridden by a later owner rule",
    ),
  )
  rules = "{owners}\npermit us\nterm Acme\nshare src\n"
  files = [("app/src/a.c", "int a;\n"), ("app/src/secret/k.c", "int k;\n")]
  warning = "shareable: warning: rules.txt: {slip}\n"
  error = "shareable: rules.txt: {slip}, so files of client could leave by mistake\n"
  with_project(rules, files, () => {
    for command in ["export policy app out", "preview policy app"] {
      expect run_command(command) == CommandResult { exit_code: 1, stderr: warning + error }
    }

    expect read_file("out/src/a.c") is none and read_file("out/src/secret/k.c") is none
    expect run_command("status policy app") == CommandResult {
      stdout: "ready  src/a.c\nready  src/secret/k.c\n2 of 2 wanted files can leave.\n",
      stderr: warning,
    }

    for command in ["blockers policy app", "why policy app src/a.c"] {
      result = run_command(command)
      expect result.exit_code == 0 and result.stdout != "" and result.stderr == warning
    }
  })
}

test "a permitted name that's in no owner rule stops a preview or an export" {
  slips = ["(not", "the", "yet)"].map(name => "{name} is permitted, but is in no owner rule")
  warnings = slips.map(slip => "shareable: warning: rules.txt: {slip}\n").join("")
  error = "shareable: rules.txt: {slips[0]}, so files could leave by mistake\n"
  with_project("{sample_rules}\npermit us (not the client yet)", sample_files, () => {
    for command in ["export policy app out", "preview policy app"] {
      expect run_command(command) == CommandResult { exit_code: 1, stderr: warnings + error }
    }

    expect read_file("out/src/billing/log.h") is none and read_file("out/src/list.c") is none
    for command in ["status policy app", "blockers policy app", "why policy app src/list.c"] {
      result = run_command(command)
      expect result.exit_code == 0 and result.stdout != "" and result.stderr == warnings
    }
  })
}
