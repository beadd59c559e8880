// Text that's built a line at a time, and how a reader takes it apart again.

pub spec fn is_whole_lines(text: [u8]) -> Bool { text.is_empty() or text[text.size - 1] == '\n' }

// The lines that end with a line feed, without it.
pub spec fn lines_of(text: [u8]) -> List<List<u8>> {
  opaque
  parts = text.parts('\n')
  parts[..parts.size - 1]
}

pub fn add_line(edit text: Text, line: Str) {
  proved require is_whole_lines(text), not line.has('\n')
  claim is_whole_lines(text) and lines_of(text) == lines_of(old text) + [line.bytes]

  proof lines_join(text, line.bytes + "\n")
  proof parts_join(line, '\n', [])

  text.add(line)
  text.push('\n')
}

pub proof fn lines_join(first: [u8], second: [u8]) {
  require is_whole_lines(first)
  claim lines_of(first + second) == lines_of(first) + lines_of(second)

  if not first.is_empty() {
    spec body = first[..first.size - 1]
    parts_join(body, '\n', second)
    parts_join(body, '\n', [])
    prove first == body + ['\n'] + [] and first + second == body + ['\n'] + second
  }
}
