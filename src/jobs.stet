// What the restorer asks for, and the repair list that says it:
//
//     repair 10,20 8x3 from 10,30   # cover this area with the one of the same size at 10,30
//     repair 70,20 4x4 from ?       # this one's source is still open
//     scratch 40,5 1x60             # this is damaged too, so don't copy it
import ./geometry { Coordinate, Length, Patch, Point, Rectangle }
import ./list_format {
  invents_nothing, is_read_from, is_valid, lines_of, loses_nothing, says_nothing, says_repair,
  says_scratch,
}

// `from` is none if the source is open. `line` is where the list asks for the repair, which is how
// messages name it. A skipped repair is neither made nor reported, but its area is still damaged,
// and it still wins over an earlier one.
pub data Repair { area: Rectangle, from: Point?, line: Size, is_skipped: Bool = false }

// Returns the copy that a repair asks for. Its source can't be open.
pub fn Repair.patch(self) -> Patch {
  Patch { area: @area, from: @from else panic("the repair has a source") }
}

pub fn Repair.fits(self, width: Length, height: Length) -> Bool {
  @area.fits(width, height) and (@from is none or @patch().fits(width, height))
}

// The repairs are in the list's order.
pub data Job { width: Length, height: Length, repairs: List<Repair>, scratches: List<Rectangle> }
  where every repair in repairs { repair.fits(width, height) },
    every scratch in scratches { scratch.fits(width, height) }

// Whether each repair is on a later line than those before it, as it is in any job that's read from
// a list. So a line names just one repair, and can be searched for.
pub spec fn lines_rise(repairs: [Repair]) -> Bool {
  every later in 0..repairs.size {
    every earlier in 0..later { repairs[earlier].line < repairs[later].line }
  }
}

pub table Mistake | message: Str {
  bad_line        | "expected `repair X,Y WxH from X,Y` or `scratch X,Y WxH`"
  hidden_line     | "a comment runs on past a line break, so end each line with LF or CR LF"
  bad_point       | "expected a position such as 10,20"
  bad_size        | "expected a size such as 8x3"
  empty_area      | "the area is empty"
  area_outside    | "the area isn't inside the photo"
  source_outside  | "the source isn't inside the photo"
}

pub data BadLine { line: Size, mistake: Mistake }

type Entry = blank | repair(Rectangle, from: Point?) | scratch(Rectangle)

// Some editors put this at the start of a file, where it says nothing.
pub const byte_order_mark = "\u{feff}"

// A list's lines end at LF, but an editor may start a new line after any of these too.
const other_line_breaks: List<Text> = ["\u{b}", "\u{c}", "\r", "\u{85}", "\u{2028}", "\u{2029}"]

// Reads a repair list for a photo of this size.
pub fn parse(list: [u8], width: Length, height: Length) -> Job {
  // The job is just what the list says.
  claim if succeeds {
    is_read_from(result, list) and result.width == width and result.height == height
  }

  // A list is refused only if it has a mistake, and then for its first one.
  spec lines = lines_of(list)
  claim if succeeds {
    every text in lines { is_valid(text, width, height) }
  }

  claim if fails BadLine { line: bad, .. } {
    1 <= bad <= lines.size
      and not is_valid(lines[bad - 1], width, height)
      and every text in lines[..bad - 1] { is_valid(text, width, height) }
  }

  var repairs = List<Repair>(), scratches = List<Rectangle>(), line = 0
  for text in (list.strip_prefix(byte_order_mark) else list).split('\n') {
    // The repairs and scratches so far are just those of the lines so far.
    invariant 0 <= line <= lines.size, _rest.remaining() == lines[line..]
    invariant loses_nothing(repairs, scratches, lines[..line])
    invariant invents_nothing(repairs, scratches, lines[..line]), lines_rise(repairs)

    line += 1
    entry = parse_entry(text, width, height) catch mistake { fail BadLine { line, mistake } }
    match entry {
      :blank => {}
      :repair(area, from) => repairs.push(Repair { area, from, line })
      :scratch(area) => scratches.push(area)
    }
  }

  Job { width, height, repairs, scratches }
}

fn parse_entry(text: [u8], width: Length, height: Length) -> Entry {
  claim succeeds == is_valid(text, width, height)
  claim if succeeds {
    match result {
      :blank => says_nothing(text)
      :repair(area, from) => says_repair(text, area, from)
      :scratch(area) => says_scratch(text, area)
    }
  }

  (uncommented, comment) = text.cut('#')
  if comment is some(remark) and runs_past_a_break(remark) { fail Mistake.hidden_line }
  match uncommented.words().list() {
    [] => :blank
    ["scratch", corner, size] => :scratch(parse_area(corner, size, width, height))
    ["repair", corner, size, "from", "?"] => :repair(parse_area(corner, size, width, height), none)
    ["repair", corner, size, "from", source] => {
      area = parse_area(corner, size, width, height)
      patch = Patch { area, from: parse_point(source, outside: :source_outside) }
      if not patch.source().fits(width, height) { fail Mistake.source_outside }
      :repair(area, patch.from)
    }
    else => fail Mistake.bad_line
  }
}

// Whether a comment would swallow what looks like the next line.
fn runs_past_a_break(comment: [u8]) -> Bool {
  other_line_breaks.any(line_break => {
    (_, rest) = comment.cut_bytes(line_break)
    (rest else []).any(byte => not byte.is_space())
  })
}

fn parse_area(corner: [u8], size: [u8], width: Length, height: Length) -> Rectangle {
  Point { x, y } = parse_point(corner, outside: :area_outside)
  (across, down) = parse_pair(size, 'x') else fail Mistake.bad_size
  if across == 0 or down == 0 { fail Mistake.empty_area }
  if across > width - x or down > height - y { fail Mistake.area_outside }
  Rectangle { x, y, width: across, height: down }
}

fn parse_point(text: [u8], outside: Mistake) -> Point {
  (x, y) = parse_pair(text, ',') else fail Mistake.bad_point
  Point { x: Coordinate.of(x) else fail outside, y: Coordinate.of(y) else fail outside }
}

fn parse_pair(text: [u8], separator: u8) -> (Int, Int)? {
  (first, second) = text.cut(separator)
  (try first.parse_digits(10), try (try second).parse_digits(10))
}
