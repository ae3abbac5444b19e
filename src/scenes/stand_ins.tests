// The `stand-in` rule.
import server/scenarios { run_command, write_file }
import ../main { failed, sample_files, sample_rules, with_project }

with scenarios

test "a stand-in is read from the policy's folder" {
  with_project("{sample_rules}\nstand-in src/billing/log.h log.h", sample_files, () => {
    expect run_command("status policy app") == failed(2, "policy/log.h: no such file or folder")
    write_file("policy/log.h", "// Replaces Acme's log.")
    expect run_command("blockers policy app").stdout
      .contains(`its stand-in log.h: "Acme" is on line 1`)
    write_file("policy/log.h", "")
    expect run_command("status policy app").stdout.contains("ready    src/queue.c\n")
  })
}

test "status says when it's a stand-in that's ready, and not the file itself" {
  with_project("{sample_rules}\nstand-in src/login.c login.c", sample_files, () => {
    write_file("policy/login.c", "")
    expect run_command("status policy app").stdout
      .contains("ready    src/login.c  replaced by login.c\n")
  })
}
