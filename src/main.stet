// The command line. The work is done by the other modules, and README.md describes it.
import cli
import file_trees
import io
import printf
import system
import ./disk
import ./encodings
import ./export { Export }
import ./parsing { BadRule }
import ./places
import ./reports
import ./saving
import ./survey { Survey }
import ./terms

// Every exported file goes through the one function that has to be given a cleared file.
claim never uses file_trees.TreeWriter.add_file except [saving.add_file]
claim never uses files except [files.read, file_trees.save_tree_with, saving.add_file]

// Copies the publishable part of a client project into a clean tree.
// POLICY is a folder that holds rules.txt, and PROJECT is the client's project.
data Options { command: Command }

type Command =
  | status(policy: cli.File, project: cli.File)  // mark each wanted file: ready, waiting or blocked
  | blockers(policy: cli.File, project: cli.File)  // rank what holds the wanted files back
  | why(policy: cli.File, project: cli.File, file: Text)  // trace one file's blockers, line by line
  | preview(policy: cli.File, project: cli.File)  // list what an export would hold
  | export(policy: cli.File, project: cli.File, out: cli.File)  // copy that to the new folder OUT

Options is cli.Cli { command as "COMMAND" }

table Problem | exit_code: u8 {
  refused     | 1
  bad_input   | 2
  lost_output | 3
}

data Failure { problem: Problem, message: Text }

fn run(command: Command) -> Text {
  // Only an export writes files. Each was read from the folders that the command names, and is
  // cleared by the rules just as they were parsed.
  claim before saving.add_file(_, rules, file) {
    command is :export(policy, project, _)
      and disk.was_read(file, policy.path(), project.path())
      and disk.was_parsed(rules)
  }

  match command {
    :status(policy, project) => reports.status(load(policy, project))
    :blockers(policy, project) => reports.ranking(load(policy, project))
    :why(policy, project, file) => explain(load(policy, project), file)
    :preview(policy, project) => {
      export = plan(load(policy, project))
      "{reports.listing(export)}Would export {reports.file_count(export)}.\n"
    }
    :export(policy, project, out) => {
      export = plan(load(policy, project))
      save(export, project, out)
      "{reports.listing(export)}Exported {reports.file_count(export)}.\n"
    }
  }
}

fn explain(survey: Survey, file: Str) -> Text {
  if places.follow("", file) is some(path) and survey.find_file(path) is some(at) {
    return reports.why(survey, at)
  }

  message =
    "{file} isn't a wanted file, or one that they include (give its path inside the project)"
  fail Failure { problem: :bad_input, message }
}

fn plan(take survey: Survey) -> Export {
  Export.of(survey) catch reason {
    fail Failure { problem: :refused, message: reports.refusal(reason) }
  }
}

fn save(export: Export, project: cli.File, out: cli.File) {
  // The folder's own name goes along when it's packed or uploaded.
  name = places.name_of(out.text().trim_end_chars("/"))
  if terms.find_in_path(name, export.survey.policy.terms).first() is some(sighting) {
    fail Failure {
      problem: :refused,
      message: "the name {name} holds the term \"{sighting.term}\"",
    }
  }

  if not encodings.is_utf8_path(name) {
    fail Failure { problem: :refused, message: "the name {name} isn't UTF-8" }
  }

  is_inside = io.is_within(out.path(), project.path()) catch e {
    fail Failure { problem: :lost_output, message: e.unquoted() }
  }

  if is_inside {
    fail Failure { problem: :refused, message: "{out.text()} is inside the project" }
  }

  saving.save(export, out.path()) catch e {
    if e.code == "exists" {
      fail Failure { problem: :refused, message: e.operator_message() }
    }

    fail Failure { problem: :lost_output, message: e.operator_message() }
  }
}

fn load(policy: cli.File, project: cli.File) -> Survey {
  survey = disk.read_survey(policy.path(), project.path()) catch e {
    message = match e {
      BadRule(rule) => "{disk.rules_name}:{rule.line}: {rule.message}"
      io.Error(error) => error.unquoted()
    }

    fail Failure { problem: :bad_input, message }
  }

  for warning in survey.warnings {
    io.print_error("shareable: warning: {disk.rules_name}: {printf.replace_control_chars(warning)}")
  }

  survey
}

fn print(report: Str) {
  io.with_stdout(add => add(report)) catch e {
    fail Failure { problem: :lost_output, message: "the report is incomplete: {e.text()}" }
  }
}

fn main() -> u8 {
  options = cli.read<Options>("shareable") catch e { return cli.report(e) }
  print(run(options.command)) catch failure {
    message = system.unquoted_line(failure.message)
    return io.report(failure.problem.exit_code, "shareable: {message}")
  }

  0
}
