// Puts new sources into a repair list, and keeps every other byte of it.
import ./geometry { Point }

// The new source for the repair on this line.
pub data Edit { line: Size, from: Point }

pub fn apply(list: [u8], edits: [Edit]) -> List<u8> {
  var lines = list.split('\n').map(line => copy line)
  for Edit { line, from } in edits { lines[line - 1] = with_source(lines[line - 1], from) }
  lines.join("\n")
}

// A repair's source is the last word before any comment.
fn with_source(line: [u8], from: Point) -> List<u8> {
  var end = line.find_or_end('#')
  while end > 0 and line[end - 1].is_space() { end -= 1 }
  var start = end
  while start > 0 and not line[start - 1].is_space() { start -= 1 }
  concat([line[..start], "{from.x},{from.y}", line[end..]])
}
