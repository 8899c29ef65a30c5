// Puts new sources into a repair list, and keeps every other byte of it.
import ./geometry { Point }

// The new source for the repair on this line.
pub data Edit { line: Size, from: Point }

// Whether just the last word of `text` lies from `start` to `end`, if it has any.
spec fn is_last_word(text: [u8], start: Int, end: Int) -> Bool {
  0 <= start <= end <= text.size
    and (start < end or end == 0)
    and (start == 0 or text[start - 1].is_space())
    and (every at in start..end { not text[at].is_space() })
    and every at in end..text.size { text[at].is_space() }
}

// Whether `after` is the line `before`, with this position as its last word before any comment.
spec fn has_new_source(before: [u8], after: [u8], from: Point) -> Bool {
  any start in 0..=before.size {
    any end in 0..=before.size {
      is_last_word(before.cut('#').0, start, end)
        and after
          == before[..start] + signed_decimal(from.x) + "," + signed_decimal(from.y) + before[end..]
    }
  }
}

// Whether the lines that these edits name have their new sources, and the others are the same.
spec fn are_edited(before: [List<u8>], after: [List<u8>], edits: [Edit]) -> Bool {
  after.size == before.size
    and (every change in edits {
      1 <= change.line <= before.size
        and has_new_source(before[change.line - 1], after[change.line - 1], change.from)
    })
    and every index, line in before {
      after[index] == line or any change in edits { change.line == index + 1 }
    }
}

pub spec fn is_edited(before: [u8], after: [u8], edits: [Edit]) -> Bool {
  are_edited(before.parts('\n'), after.parts('\n'), edits)
}

pub fn apply(list: [u8], edits: [Edit]) -> List<u8> {
  proved require every later in 0..edits.size {
    every earlier in 0..later { edits[earlier].line < edits[later].line }
  }

  claim is_edited(list, result, edits)

  var lines = list.split('\n').map(line => copy line)
  for done, Edit { line, from } in edits {
    invariant are_edited(list.parts('\n'), lines, edits[..done])
    invariant every text in lines { not text.has('\n') }

    lines[line - 1] = with_source(lines[line - 1], from)
  }

  lines.join("\n")
}

// A repair's source is the last word before any comment.
fn with_source(line: [u8], from: Point) -> List<u8> {
  claim has_new_source(line, result, from)
  claim if not line.has('\n') { not result.has('\n') }

  var end = line.find_or_end('#')
  while end > 0 and line[end - 1].is_space() { end -= 1 }
  var start = end
  while start > 0 and not line[start - 1].is_space() { start -= 1 }
  prove is_last_word(line.cut('#').0, start, end)
  concat([line[..start], "{from.x},{from.y}", line[end..]])
}
