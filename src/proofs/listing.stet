// Lemmas about reading back what was written.
part of listing

spec fn is_word(text: [u8]) -> Bool {
  text.size > 0 and every c in text { ',' <= c <= 'z' }
}

proof fn one_word(word: [u8]) {
  require is_word(word)
  claim word.word_list() == [word]
}

spec fn is_plain(text: [u8]) -> Bool {
  every c in text { c == ' ' or ',' <= c <= 'z' }
}

proof fn words_read_back(words: [[u8]]) {
  require every word in words { is_word(word) }
  decreases words.size
  claim spaced(words).word_list() == words and is_plain(spaced(words))

  if words.size == 1 { one_word(words[0]) }
  if words.size > 1 { words_read_back(words[1..]) }
}

proof fn move_reads_back(number: Int, move: Move, line_length: LineLength) {
  spec text = move_text(number, move, line_length)
  claim text.cut('#').0.word_list() == move_words(number, move, line_length) and is_plain(text)

  words_read_back(move_words(number, move, line_length))
}

proof fn one_more_line(line: [u8], rest: [u8]) {
  require is_plain(line)
  claim (line + ['\n'] + rest).line_list() == [line] + rest.line_list()
}

spec fn lines_of(moves: [Move], line_length: LineLength) -> [[u8]] {
  range_list(0, moves.size).map(index => move_text(index + 1, moves[index], line_length))
}

proof fn lines_read_back(moves: [Move], line_length: LineLength, rest: [u8]) {
  decreases moves.size
  claim (list_text(moves, line_length) + rest).line_list()
    == lines_of(moves, line_length) + rest.line_list()

  if moves.last() is some(last) {
    spec (earlier, line) = (moves[..moves.size - 1], move_text(moves.size, last, line_length))
    move_reads_back(moves.size, last, line_length)
    one_more_line(line, rest)
    lines_read_back(earlier, line_length, line + ['\n'] + rest)
  }
}

// So a printed list has no byte-order mark, and is never taken for a record.
pub proof fn list_begins_with_one(moves: [Move], line_length: LineLength) {
  decreases moves.size
  claim if moves.size > 0 { list_text(moves, line_length).starts_with("1") }

  if moves.size > 1 { list_begins_with_one(moves[..moves.size - 1], line_length) }
}
