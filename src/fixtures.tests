// Builds a survey of a project that's held in memory, and models what rewording does to a text.
import ./items { Contents }
import ./policy
import ./survey { Survey }

// `files` has the stand-ins too, under policy/.
pub fn survey_of(rules: Str, files: [(Str, Str)]) -> Survey {
  texts = Map.of(files, ((path, text)) => (Text(path), Text(text)))
  project = Set.of(texts.keys().filter(path => not path.starts_with("policy/")))
  Survey.of(policy.parse(rules), project, Set(), origin => {
    path = match origin {
      :project(file) => copy file
      :stand_in(file) => "policy/{file}"
    }

    Contents { bytes: copy (try texts.get(path)).bytes }
  })
}

// `rules` has the NEW for each OLD.
pub fn slowly_reworded(rules: Map<Text, Text>, text: Str) -> Text {
  for size in reverse 1..=text.size {
    if text.bytes[..size].utf8() is some(start) and rules.get(start) is some(to) {
      return to + slowly_reworded(rules, text[size..])
    }
  }

  first = text.char_list().first() else return ""
  "{first}{slowly_reworded(rules, text[first.utf8_size()..])}"
}

pub fn reword_lines(rules: Map<Text, Text>) -> Text {
  rules.map((from, to) => "reword \"{from}\" \"{to}\"\n").join("")
}
