// Builds policies and surveys in memory, and models what rewording does to a text.
import ./items { Contents }
import ./parsing
import ./policy { Policy }
import ./survey { Survey }

// Each file in this policy's folder holds its own name.
pub fn policy_of(rules: Str) -> Policy { parsing.parse(rules, file => copy file.bytes) }

// `files` has the stand-ins and notices too, under policy/.
pub fn survey_of(rules: Str, files: [(Str, Str)]) -> Survey {
  texts = Map.of(files, ((path, text)) => (Text(path), Text(text)))
  project = Set.of(texts.keys().filter(path => not path.starts_with("policy/")))
  parsed = parsing.parse(rules, file => copy (try texts.get("policy/{file}")).bytes)
  Survey.of(parsed, project, Set(), origin => {
    path = match origin {
      :project(file) => copy file
      :stand_in(file) => "policy/{file}"
    }

    Contents { bytes: copy (try texts.get(path)).bytes }
  })
}

// `rules` has the NEW for each OLD.
pub fn slowly_reworded(rules: Map<Text, Text>, text: Str) -> Text {
  longest_first = rules.keys().sorted_by(from => -from.size)
  var output = "", rest = text
  while rest.bytes.decode_char(0) is some((char, size)) {
    if longest_first.first_where(from => rest.starts_with(from)) is some(from) {
      output.add(rules[from])
      rest = rest[from.size..]
    } else {
      output.push_char(char)
      rest = rest[size..]
    }
  }

  output
}

pub fn reword_lines(rules: Map<Text, Text>) -> Text {
  rules.map((from, to) => "reword \"{from}\" \"{to}\"\n").join("")
}
