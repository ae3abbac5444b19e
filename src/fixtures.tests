// Builds a survey of a project that's held in memory.
import ./items { Contents }
import ./policy
import ./survey { Survey }

// `files` has the stand-ins too, under policy/.
pub fn survey_of(rules: Str, files: [(Str, Str)]) -> Survey {
  texts = Map.of(files, ((path, text)) => (Text(path), Text(text)))
  project = Set.of(texts.keys().filter(path => not path.starts_with("policy/")))
  Survey.of(policy.parse(rules), project, Set(), origin => {
    path = match origin {
      :project(file) => copy file
      :stand_in(file) => "policy/{file}"
    }

    Contents { bytes: copy (try texts.get(path)).bytes }
  })
}
