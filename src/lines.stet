// Works out which lines of a file the rewording changed.
import ./source { line_ends }

// A line's number in the original, and what it reads in the export.
pub data Line { number: Int, text: Text }

// `draft` is the original with only the rewording done, and `exported` has the new names too. No
// rule or name holds a CR or an LF, so all three have as many parts between those.
pub fn changed(original: [u8], draft: [u8], exported: [u8]) -> List<Line> {
  draft_parts = draft.split_in(line_ends)
  exported_parts = exported.split_in(line_ends)
  var found = List<Line>(), number = 1, start = 0
  for at, part in original.split_in(line_ends) {
    if draft_parts[at] != part {
      found.push(Line { number, text: exported_parts[at].utf8_lossy() })
    }

    end = start + part.size
    if original.slice(end, end + 2) != "\r\n".bytes { number += 1 }
    start = end + 1
  }

  found
}

test "lines are counted with any ending" {
  ending = each("\n", "\r\n", "\r")
  original = ["a", "", "b", "c", "d"].join(ending)
  draft = ["A", "", "b", "c", ""].join(ending)
  expect changed(original, draft, draft.replace("A", "x").replace("c", "y"))
    == [Line { number: 1, text: "x" }, Line { number: 5, text: "" }]
}
