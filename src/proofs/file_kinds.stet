// Proves that a list which reads as a job is of the kind `list`, so `suggest` needn't look.
part of file_kinds

pub proof fn a_list_that_reads_is_a_list(job: Job, list: [u8]) {
  require is_read_from(job, list)
  claim is_of_kind(list, :list)

  start = if appears_at(list, "\u{feff}", 0) { 3 } else { 0 }
  first_word_is_a_keyword(list, start)
}

spec fn has_keyword_or_nothing(line: [u8]) -> Bool {
  words = line.cut('#').0.word_list()
  words.size == 0 or words[0] == "repair" or words[0] == "scratch"
}

// This goes a line at a time, from the one that begins at `start`, until it finds a word.
proof fn first_word_is_a_keyword(file: [u8], start: Int) {
  decreases file.size - start
  require (if appears_at(file, "\u{feff}", 0) { 3 } else { 0 }) <= start <= file.size
  require has_no_word_before(file, start), not is_in_comment(file, start - 1)
  require every line in file[start..].parts('\n') { has_keyword_or_nothing(line) }
  claim is_of_kind(file, :list)

  end = start + file[start..].find_or_end('\n')
  uncommented = file[start..end].cut('#').0
  blanks = uncommented.word_start(0)
  if blanks < uncommented.size {
    prove is_in_word(file, start + blanks)
  } else if end < file.size {
    first_word_is_a_keyword(file, end + 1)
  }
}
