// Text that's built a word or a line at a time, and how a reader takes it apart again.

pub spec fn is_whole_lines(text: [u8]) -> Bool { text.is_empty() or text[text.size - 1] == '\n' }

// The lines that end with a line feed, without it.
pub spec fn lines_of(text: [u8]) -> List<List<u8>> {
  opaque
  parts = text.parts('\n')
  parts[..parts.size - 1]
}

pub fn add_line(edit text: Text, line: Str) {
  proved require is_whole_lines(text), not line.has('\n')
  claim is_whole_lines(text) and lines_of(text) == lines_of(old text) + [line.bytes]

  proof lines_join(text, line.bytes + "\n")

  text.add(line)
  text.push('\n')
}

pub proof fn lines_join(first: [u8], second: [u8]) {
  require is_whole_lines(first)
  claim lines_of(first + second) == lines_of(first) + lines_of(second)
}

pub fn add_word(edit line: Text, spaces: Int, word: Str) {
  require spaces > 0
  proved require word.size > 0, every byte in word.bytes { not byte.is_space() }
  claim line.word_list() == (old line).word_list() + [word.bytes]
  claim line.has('\n') == (old line).has('\n')

  gap = " ".repeat(spaces)
  proof one_more_word(line, gap, word)
  line.add(gap)
  line.add(word)
}

proof fn one_more_word(line: [u8], gap: [u8], word: [u8]) {
  require gap.size > 0, every byte in gap { byte == ' ' }
  require word.size > 0, every byte in word { not byte.is_space() }
  claim (line + gap + word).word_list() == line.word_list() + [word]
  decreases line.size

  spec start = line.word_start(0)
  if start < line.size {
    spec end = line.word_end(start + 1)
    one_more_word(line[end..], gap, word)
  }
}
