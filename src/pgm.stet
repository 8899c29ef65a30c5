// Reads and writes gray photos in Netpbm's PGM format.
import ./file_kinds
import ./geometry { Length }

// A binary file has a byte for each pixel, and a plain one has a decimal number.
pub type Encoding = binary | plain
pub type White = Int where 1 <= it <= 255

// `pixels` has the rows from the top. A pixel runs from 0 for black up to `white`.
pub data Photo { width: Length, height: Length, white: White, encoding: Encoding, pixels: List<u8> }
  where pixels.size == width * height

pub table Problem | message: Str {
  not_pgm         | "it isn't a PGM photo"
  bad_number      | "a number is missing or malformed"
  bad_size        | "a recipe needs a width and a height from 1 to 65,535"
  bad_white       | "the old replay needs a white level from 1 to 255"
  too_bright      | "a pixel is above the white level"
  wrong_count     | "it has more or fewer pixels than its header says"
}

const blanks = ascii_set(" \t\r\n\u{b}\u{c}")
const line_ends = ascii_set("\r\n")
const digits = ascii_set("0123456789")

pub fn decode(file: [u8]) -> Photo {
  encoding: Encoding = match file.first_items(2) {
    ['P', '5'] => :binary
    ['P', '2'] => :plain
    else => fail Problem.not_pgm
  }

  var at = 2
  width = Length.of(read_number(file, edit at)) else fail Problem.bad_size
  height = Length.of(read_number(file, edit at)) else fail Problem.bad_size
  white = White.of(read_number(file, edit at)) else fail Problem.bad_white
  pixels = match encoding {
    :binary => binary_pixels(file[skip_comment(file, at)..])
    :plain => plain_pixels(file[at..])
  }

  if pixels.size != width * height { fail Problem.wrong_count }
  if pixels.any(pixel => pixel > white) { fail Problem.too_bright }
  Photo { width, height, white, encoding, pixels }
}

// Only one blank comes before the pixels, since the next byte may be a gray that looks like one.
fn binary_pixels(rest: [u8]) -> List<u8> {
  separator = rest.first() else fail Problem.wrong_count
  if not blanks.has(separator) { fail Problem.bad_number }
  copy rest[1..]
}

fn plain_pixels(rest: [u8]) -> List<u8> {
  var pixels = List<u8>(), at = 0
  while skip_blanks(rest, at) < rest.size {
    pixels.push(u8.of(read_number(rest, edit at)) else fail Problem.too_bright)
  }

  pixels
}

fn read_number(file: [u8], edit at: Int) -> Int {
  start = skip_blanks(file, at)
  at = file.skip(start, digits)
  file[start..at].parse_digits(10) else fail Problem.bad_number
}

// Skips any comments among the blanks too.
fn skip_blanks(file: [u8], from: Int) -> Int {
  var at = file.skip(from, blanks)
  while file.get(at) == some('#') { at = file.skip(skip_comment(file, at), blanks) }
  at
}

// If a comment starts at `at`, this returns where its line ends.
fn skip_comment(file: [u8], at: Int) -> Int {
  if file.get(at) != some('#') { return at }
  if file[at..].find_in(line_ends) is some(length) { at + length } else { file.size }
}

pub fn encode(photo: Photo) -> List<u8> {
  claim file_kinds.is_of_kind(result, :photo)

  header = "{photo.width} {photo.height}\n{photo.white}\n"
  match photo.encoding {
    :binary => concat(["P5\n", header, photo.pixels])
    :plain => concat(["P2\n", header, plain_rows(photo)])
  }
}

fn plain_rows(photo: Photo) -> Text {
  // PGM allows 70 characters on a line, and a pixel takes up to four.
  pixels_per_line = 17
  var text = ""
  for row in photo.pixels.chunks(photo.width) {
    for line in row.chunks(pixels_per_line) {
      text.add(line.map(pixel => "{pixel}").join(" "))
      text.push('\n')
    }
  }

  text
}
