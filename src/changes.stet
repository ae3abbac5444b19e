// Works out which lines of a file the rewording changed.
import ./lines { line_ends }

// A line's number in the original, and what it reads in the export.
pub data Line { number: Int, text: Text }

// A line between a lone CR and an LF is lost if it's reworded to nothing, since those then make one
// line ending. For each such line, `lost_before` has the export's number for the next one.
pub data Changes { lines: List<Line> = [], lost_before: List<Int> = [] }

// `draft` is the original with only the rewording done, and `exported` has the new names too. No
// rule or name holds a CR or an LF, so all three have as many parts between those.
pub fn Changes.of(original: [u8], draft: [u8], exported: [u8]) -> Changes {
  draft_parts = draft.split_in(line_ends)
  exported_parts = exported.split_in(line_ends)
  var changes = Changes {}, number = 1, start = 0
  for at, part in original.split_in(line_ends) {
    end = start + part.size
    if draft_parts[at] != part {
      changes.lines.push(Line { number, text: exported_parts[at].utf8_lossy() })
      is_between = original.get(start - 1) == '\r' and original.get(end) == '\n'
      if is_between and draft_parts[at].is_empty() {
        changes.lost_before.push(number - changes.lost_before.size)
      }
    }

    if original.slice(end, end + 2) != "\r\n".bytes { number += 1 }
    start = end + 1
  }

  changes
}

// Returns the original's number for a line of the export.
pub fn Changes.original_line(self, line: Int) -> Int {
  claim if @lost_before.is_empty() { result == line }

  line + @lost_before.partition_point(next => next <= line)
}

test "lines are counted with any ending" {
  ending = each("\n", "\r\n", "\r")
  original = ["a", "", "b", "c", "d"].join(ending)
  draft = ["A", "", "b", "c", ""].join(ending)
  expect Changes.of(original, draft, draft.replace("A", "x").replace("c", "y"))
    == Changes { lines: [Line { number: 1, text: "x" }, Line { number: 5, text: "" }] }
}

test "the lines after a lost one keep their numbers" {
  original = "a\rx\n\rx\nb\r\nx\nc\rx\nd"
  draft = original.replace("x", "")
  changes = Changes.of(original, draft, draft)
  expect changes.lines.map(line => line.number) == [2, 4, 6, 8]
  expect [1, 2, 3, 4, 5, 6].map(line => changes.original_line(line)) == [1, 3, 5, 6, 7, 9]
}
