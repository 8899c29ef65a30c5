type Side = Int where 1 <= it <= 40

test "a plain photo is read, with its comments" {
  photo = decode("P2 # scanned\r\n3 2\n# by me\n9\n0 1 2 # top\n3 4 9")
  expect photo
    == Photo { width: 3, height: 2, white: 9, encoding: :plain, pixels: [0, 1, 2, 3, 4, 9] }
  expect encode(photo) == "P2\n3 2\n9\n0 1 2\n3 4 9\n".bytes
}

test "a plain photo may end in a comment" { expect decode("P2 1 1 9 7 # 8").pixels == [7] }

test "a comment ends at a CR too" { expect decode("P2 # scanned\r1 1 9\r7\r").pixels == [7] }

test "a photo keeps its white level, which a pixel may reach and not pass" {
  for white in 1..=255 {
    for file in [
      concat(["P5\n1 1\n{white}\n", [u8(white)]]),
      concat(["P2\n1 1\n{white}\n{white}\n"]),
    ] {
      expect encode(decode(file)) == file
    }

    expect decode("P2 1 1 {white} {white + 1}") fails :too_bright
  }
}

test "a plain photo's lines are no longer than PGM allows" (width: Side) {
  photo = Photo { width, height: 1, white: 255, encoding: :plain, pixels: List.filled(width, 255) }
  expect encode(photo).split('\n').all(line => line.size <= 70)
}

test "binary pixels may look like blanks or comments" {
  photo = decode(each("P5\n3 1\n255\n\n# ", "P5 3 1 255# white\n\n# "))
  expect photo.pixels == [10, 35, 32]
  expect encode(photo) == "P5\n3 1\n255\n\n# ".bytes
}

test "a photo reads back as it was written" (
  width: Side,
  height: Side,
  encoding: Encoding,
  seed: u8,
) {
  pixels = List.filled_by(width * height, index => u8.wrap(index * 7 + seed))
  photo = Photo { width, height, white: 255, encoding, pixels }
  expect decode(encode(photo)) == photo
}

test "a file that isn't a whole 8-bit gray photo is refused" {
  expect decode(each("", "P", "P6 1 1 255 abc")) fails :not_pgm
  expect decode(each("P5", "P5 1 -1 255 a", "P5 1 1 255xa", "P2 1 1 9 x")) fails :bad_number
  expect decode(each("P5 0 1 255 ", "P5 1 65536 255 ")) fails :bad_size
  expect decode(each("P5 1 1 0 a", "P5 1 1 65535 ab")) fails :bad_white
  expect decode(each("P5 1 1 9 a", "P2 1 1 255 256")) fails :too_bright
  expect decode(each("P5 1 1 255", "P5 1 1 255 ab", "P2 65535 65535 9 1")) fails :wrong_count
}
