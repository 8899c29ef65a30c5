type Side = Int where 1 <= it <= 40

test "a plain photo is read, with its comments" {
  photo = decode("P2 # scanned\r\n3 2\n# by me\n9\n0 1 2 # top\n3 4 9")
  expect photo
    == Photo { width: 3, height: 2, white: 9, encoding: :plain, pixels: [0, 1, 2, 3, 4, 9] }
  expect encode(photo) == "P2\n3 2\n9\n0 1 2\n3 4 9\n".bytes
}

test "a plain photo may end in a comment" { expect decode("P2 1 1 9 7 # 8").pixels == [7] }

test "binary pixels may look like blanks or comments" {
  photo = decode(each("P5\n3 1\n255\n\n# ", "P5 3 1 255# white\n\n# "))
  expect photo.pixels == [10, 35, 32]
  expect encode(photo) == "P5\n3 1\n255\n\n# ".bytes
}

test "a photo reads back as it was written" (
  width: Side,
  height: Side,
  encoding: Encoding,
  seed: u8,
) {
  pixels = List.filled_by(width * height, index => u8.wrap(index * 7 + seed))
  photo = Photo { width, height, white: 255, encoding, pixels }
  expect decode(encode(photo)) == photo
}

test "a file that isn't a whole 8-bit gray photo is refused" {
  expect decode(each("", "P", "P6 1 1 255 abc")) fails :not_pgm
  expect decode(each("P5", "P5 1 -1 255 a", "P5 1 1 255xa", "P2 1 1 9 x")) fails :bad_number
  expect decode(each("P5 0 1 255 ", "P5 1 65536 255 ")) fails :bad_size
  expect decode(each("P5 1 1 0 a", "P5 1 1 65535 ab")) fails :bad_white
  expect decode(each("P5 1 1 9 a", "P2 1 1 255 256")) fails :too_bright
  expect decode(each("P5 1 1 255", "P5 1 1 255 ab", "P2 65535 65535 9 1")) fails :wrong_count
}
