// Builds a survey of a project that's held in memory.
import ./items { Contents }
import ./policy
import ./survey { Survey }

pub fn survey_of(rules: Str, files: [(Str, Str)]) -> Survey {
  texts = Map.of(files, ((path, text)) => (Text(path), Text(text)))
  Survey.of(policy.parse(rules), Set.of(texts.keys()), path => {
    Contents { bytes: copy (try texts.get(path)).bytes }
  })
}
