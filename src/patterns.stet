// The patterns in a rules file, which are written as in .gitignore.
import glob
import ./places

pub type Pattern { pub readonly text: Text, pub readonly line: Int, glob: glob.GitPattern }

// A pattern with no slash, or only a last one, matches at any depth.
pub fn Pattern.of(text: Str, line: Int) -> Pattern? {
  source = if text.strip_prefix("./") is some(rest) { "/{rest}" } else { copy text }
  Pattern { text, line, glob: try glob.GitPattern.parse(source) }
}

// This kind always starts at the top, so that `string.h` doesn't match `client/string.h`.
pub fn Pattern.from_top(text: Str, line: Int) -> Pattern? {
  if text.starts_with("!") { return none }
  Pattern { text, line, glob: try glob.GitPattern.parse("/{text}") }
}

pub fn Pattern.matches(self, path: Str) -> Bool { @glob.matches(path, is_folder: false) }

// Returns true if it matches the file, or a folder that the file is in.
pub fn Pattern.covers(self, path: Str) -> Bool {
  if @matches(path) { return true }

  var folder = places.folder_of(path)
  while folder != "" {
    if @glob.matches(folder, is_folder: true) { return true }
    folder = places.folder_of(folder)
  }

  false
}

test "a pattern covers the files that .gitignore would" {
  for text in ["src", "src/", "/src/net", "./src", "src/*", "src/**/*.c", "net", "*.c", "**"] {
    expect (try Pattern.of(text, 1)).covers("src/net/tcp.c")
  }

  for text in ["sr", "/net", "src/*.c", "tcp.c/", "./tcp.c", "SRC"] {
    expect not (try Pattern.of(text, 1)).covers("src/net/tcp.c")
  }
}
