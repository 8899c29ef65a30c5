// Tells a recipe, a photo and a list apart by how they begin. The rest of a file may be anything.

pub type Kind = recipe | photo | list

pub spec fn is_of_kind(file: [u8], kind: Kind) -> Bool {
  match kind {
    :recipe => appears_at(file, "PPR1", 0)
    :photo => appears_at(file, "P2", 0) or appears_at(file, "P5", 0)
    :list => every at in 0..file.size {
      if is_in_word(file, at) and has_no_word_before(file, at) {
        has_word(file, "repair", at) or has_word(file, "scratch", at)
      }
    }
  }
}

// Whether a byte is outside any byte order mark and any comment, and isn't a blank.
spec fn is_in_word(file: [u8], at: Int) -> Bool {
  (if appears_at(file, "\u{feff}", 0) { 3 } else { 0 }) <= at < file.size
    and not file[at].is_space()
    and not is_in_comment(file, at)
}

spec fn is_in_comment(file: [u8], at: Int) -> Bool {
  at < file.size and any hash in 0..=at {
    file[hash] == '#' and every between in hash..=at { file[between] != '\n' }
  }
}

spec fn has_no_word_before(file: [u8], end: Int) -> Bool {
  every at in 0..end { not is_in_word(file, at) }
}

spec fn has_word(file: [u8], word: [u8], at: Int) -> Bool {
  end = at + word.size
  appears_at(file, word, at) and (end == file.size or file[end].is_space() or file[end] == '#')
}

// Whether saving `contents` over a file would lose nothing, or only something of the same kind.
pub spec fn may_replace(contents: [u8], file: [u8]) -> Bool {
  file.size == 0 or any kind: Kind { is_of_kind(file, kind) and is_of_kind(contents, kind) }
}
