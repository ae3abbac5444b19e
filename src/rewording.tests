import ./parsing

fn rewordings_of(pairs: [Str]) -> Rewordings {
  parsing.parse(pairs.map(pair => "reword {pair}").join("\n"), _ => none).rewordings
}

test "the first match wins, then the longest, and what's put in stays" {
  rules = rewordings_of(["ab 1", "abc 2", "bcd 3", "x y", "y x", `é ""`])
  for (text, expected) in [
    ("ab abc abcd bcd", "1 2 2d 3"),
    ("aabbab", "a1b1"),
    ("xyyx", "yxxy"),
    ("aéb", "ab"),
    ("AB Abc è", "AB Abc è"),
    ("", ""),
  ] {
    expect rules.apply(text) == expected.bytes
  }
}

test "each name in a path is reworded by itself, unless it would stop being one name" {
  rules = rewordings_of([`acme ""`, "old new", "deep a/b", "a/b c"])
  for (path, expected) in [
    ("old/acme_old.h", "new/_new.h"),
    ("acme/acme./.acme./acme...", "acme/acme./.acme./..."),
    ("old_deep/old", "old_deep/new"),
    ("a/b", "a/b"),
    ("", ""),
  ] {
    expect rules.apply_to_path(path) == expected
  }
}

test "a name that isn't UTF-8 is reworded as it's stored" {
  rules = rewordings_of([`acme ""`])
  expect rules.apply_to_path(system.decode_file_name(concat([[0xc3], "acme", [0xa9]]))) == "é"
  expect rules.apply_to_path(system.decode_file_name(concat(["acme", [0xe9]])))
    == system.decode_file_name([0xe9])
}
