// What the bytes of a repair list say. The claims on `jobs.parse` hold it to these definitions, so
// they mustn't call any of its code.
import ./geometry { Patch, Point, Rectangle }
import ./jobs { Job, Repair, lines_rise }

pub spec fn lines_of(list: [u8]) -> List<List<u8>> {
  (list.strip_prefix("\u{feff}") else list).parts('\n')
}

spec fn words_of(line: [u8]) -> List<List<u8>> { line.cut('#').0.word_list() }

spec fn says_pair(word: [u8], separator: u8, first: Int, second: Int) -> Bool {
  word.cut(separator) is (left, some(right))
    and left.parse_digits(10) == first
    and right.parse_digits(10) == second
}

spec fn says_area(corner: [u8], size: [u8], area: Rectangle) -> Bool {
  says_pair(corner, ',', area.x, area.y) and says_pair(size, 'x', area.width, area.height)
}

pub spec fn says_nothing(line: [u8]) -> Bool { words_of(line).size == 0 }

pub spec fn says_scratch(line: [u8], area: Rectangle) -> Bool {
  words = words_of(line)
  words.size == 3 and words[0] == "scratch" and says_area(words[1], words[2], area)
}

pub spec fn says_repair(line: [u8], area: Rectangle, from: Point?) -> Bool {
  words = words_of(line)
  words.size == 5
    and words[0] == "repair"
    and says_area(words[1], words[2], area)
    and words[3] == "from"
    and if from is some(point) {
      says_pair(words[4], ',', point.x, point.y)
    } else {
      words[4] == "?"
    }
}

// Whether a line's comment has more to say after something that an editor may show as a new line.
// Apart from LF, these are all the line breaks that Unicode has.
spec fn hides_a_line(line: [u8]) -> Bool {
  line.cut('#').1 is some(comment)
    and any line_break in ["\u{b}", "\u{c}", "\r", "\u{85}", "\u{2028}", "\u{2029}"] {
      comment.cut_bytes(line_break).1 is some(rest) and any byte in rest { not byte.is_space() }
    }
}

// Whether a line is blank, or has a scratch or a repair that's inside a photo of this size.
pub spec fn is_valid(line: [u8], width: Int, height: Int) -> Bool {
  if hides_a_line(line) { return false }
  says_nothing(line)
    or (any area: Rectangle { says_scratch(line, area) and area.is_inside(width, height) })
    or (any area: Rectangle {
      says_repair(line, area, none) and area.is_inside(width, height)
    })
    or any patch: Patch {
      says_repair(line, patch.area, patch.from) and patch.is_inside(width, height)
    }
}

// Whether a job has just the repairs and scratches that a list has, with the repairs in its order.
pub spec fn is_read_from(job: Job, list: [u8]) -> Bool {
  loses_nothing(job.repairs, job.scratches, lines_of(list))
    and invents_nothing(job.repairs, job.scratches, lines_of(list))
    and lines_rise(job.repairs)
}

pub spec fn loses_nothing(repairs: [Repair], scratches: [Rectangle], lines: [List<u8>]) -> Bool {
  every index, line in lines {
    says_nothing(line)
      or (any scratch in scratches { says_scratch(line, scratch) })
      or any repair in repairs {
        repair.line == index + 1 and says_repair(line, repair.area, repair.from)
      }
  }
}

pub spec fn invents_nothing(repairs: [Repair], scratches: [Rectangle], lines: [List<u8>]) -> Bool {
  (every scratch in scratches {
    any line in lines { says_scratch(line, scratch) }
  })
    and every repair in repairs {
      1 <= repair.line <= lines.size
        and says_repair(lines[repair.line - 1], repair.area, repair.from)
        and not repair.is_skipped
    }
}
