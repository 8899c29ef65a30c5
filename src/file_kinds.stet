// Tells a recipe, a photo and a list apart by how they begin. The rest of a file may be anything.
import ./jobs { Job, byte_order_mark }
import ./list_format { is_read_from, lines_of }

part proofs/file_kinds

pub type Kind = recipe | photo | list

// The claims below hold the code to this definition, so it shares no helper or constant with it.
pub spec fn is_of_kind(file: [u8], kind: Kind) -> Bool {
  match kind {
    :recipe => appears_at(file, "PPR1", 0)
    :photo => appears_at(file, "P2", 0) or appears_at(file, "P5", 0)
    :list => every at in 0..file.size {
      if is_in_word(file, at) and has_no_word_before(file, at) {
        has_word(file, "repair", at) or has_word(file, "scratch", at)
      }
    }
  }
}

// Whether a byte is outside any byte order mark and any comment, and isn't a blank.
spec fn is_in_word(file: [u8], at: Int) -> Bool {
  (if appears_at(file, "\u{feff}", 0) { 3 } else { 0 }) <= at < file.size
    and not file[at].is_space()
    and not is_in_comment(file, at)
}

spec fn is_in_comment(file: [u8], at: Int) -> Bool {
  at < file.size and any hash in 0..=at {
    file[hash] == '#' and every between in hash..=at { file[between] != '\n' }
  }
}

spec fn has_no_word_before(file: [u8], end: Int) -> Bool {
  every at in 0..end { not is_in_word(file, at) }
}

spec fn has_word(file: [u8], word: [u8], at: Int) -> Bool {
  end = at + word.size
  appears_at(file, word, at) and (end == file.size or file[end].is_space() or file[end] == '#')
}

// Whether saving `contents` over a file would lose nothing, or only something of the same kind.
pub spec fn may_replace(contents: [u8], file: [u8]) -> Bool {
  file.size == 0 or any kind: Kind { is_of_kind(file, kind) and is_of_kind(contents, kind) }
}

// Returns none if the file is of no kind. One that has no word, or is empty, is a list.
pub fn kind_of(file: [u8]) -> Kind? {
  claim every kind: Kind { is_of_kind(file, kind) == (result == kind) }

  if file.starts_with("PPR1") { return :recipe }
  if file.starts_with("P2") or file.starts_with("P5") { return :photo }
  rest = file[first_word(file)..]
  if rest.is_empty() or begins_with_word(rest, "repair") or begins_with_word(rest, "scratch") {
    return :list
  }

  none
}

// No kind takes more bytes to spell than this word.
const longest_keyword = "scratch"

// Whether this much of a file's beginning is enough to tell its kind.
pub fn shows_kind(start: [u8]) -> Bool {
  claim if result {
    every file: List<u8> {
      every kind: Kind {
        if appears_at(file, start, 0) { is_of_kind(file, kind) == is_of_kind(start, kind) }
      }
    }
  }

  // It takes the byte after a keyword too, to tell `scratch` from `scratched`.
  start.size - first_word(start) > longest_keyword.size
}

// Returns where the first word outside comments begins, or the file's size if it has none.
fn first_word(file: [u8]) -> Size {
  claim result <= file.size, has_no_word_before(file, result)
  claim result == file.size or is_in_word(file, result)

  var at = if file.starts_with(byte_order_mark) { byte_order_mark.size } else { 0 }
  while at < file.size and ends_a_word(file[at]) {
    // A comment is skipped whole, so any that has begun by here is about to end.
    invariant at == file.size or file[at] == '\n' or not is_in_comment(file, at - 1)

    at += if file[at] == '#' { file[at..].find_or_end('\n') } else { 1 }
  }

  at
}

fn begins_with_word(text: [u8], word: [u8]) -> Bool {
  text.starts_with(word) and (text.size == word.size or ends_a_word(text[word.size]))
}

fn ends_a_word(byte: u8) -> Bool { byte.is_space() or byte == '#' }
