// Lemmas about reading back what was written.
part of listing

spec fn is_word(text: [u8]) -> Bool {
  text.size > 0 and every c in text { ',' <= c <= 'z' }
}

proof fn number_is_word(number: Int) {
  claim is_word(signed_decimal(number))
  claim every c in signed_decimal(number) { c == '-' or '0' <= c <= '9' }

  int_reads_back(number, 0)
}

proof fn point_is_word(x: Int, y: Int) {
  claim is_word(point_text(x, y)) and not point_text(x, y).ends_with(".")

  number_is_word(x)
  number_is_word(y)
}

proof fn one_word(word: [u8]) {
  require is_word(word)
  claim word.word_list() == [word]
}

proof fn one_more_word(word: [u8], rest: [u8]) {
  require is_word(word)
  claim (word + [' '] + rest).word_list() == [word] + rest.word_list()

  spec (all, spaced) = (word + [' '] + rest, [u8(' ')] + rest)
  prove all.word_start(0) == 0 and all[word.size] == ' '
  prove all.word_end(1) == word.size
  prove all[..word.size] == word and all[word.size..] == spaced
  space_is_skipped(rest)
}

proof fn space_is_skipped(rest: [u8]) {
  claim ([u8(' ')] + rest).word_list() == rest.word_list()

  spec (spaced, start) = ([u8(' ')] + rest, rest.word_start(0))
  prove every at in 0..rest.size { spaced[at + 1] == rest[at] }
  prove spaced.word_start(0) == start + 1
  if start < rest.size {
    spec end = rest.word_end(start + 1)
    prove spaced.word_end(start + 2) == end + 1
    prove spaced[start + 1..end + 1] == rest[start..end] and spaced[end + 1..] == rest[end..]
  }
}

spec fn is_plain(text: [u8]) -> Bool {
  every c in text { c == ' ' or ',' <= c <= 'z' }
}

proof fn words_read_back(words: [[u8]]) {
  require every word in words { is_word(word) }
  decreases words.size
  claim spaced(words).word_list() == words and is_plain(spaced(words))

  if words.size == 1 { one_word(words[0]) }
  if words.size > 1 {
    words_read_back(words[1..])
    one_more_word(words[0], spaced(words[1..]))
  }
}

proof fn move_reads_back(number: Int, move: Move, line_length: LineLength) {
  spec text = move_text(number, move, line_length)
  claim text.cut('#').0.word_list() == move_words(number, move, line_length) and is_plain(text)

  spec (line, steps) = (move.line, line_length - 1)
  number_is_word(number)
  point_is_word(move.dot.x, move.dot.y)
  point_is_word(line.x, line.y)
  point_is_word(line.x + steps * line.direction.across(), line.y + steps * line.direction.down())
  words_read_back(move_words(number, move, line_length))
  cut_join(text, '#', [])
}

proof fn one_more_line(line: [u8], rest: [u8]) {
  require is_plain(line)
  claim (line + ['\n'] + rest).line_list() == [line] + rest.line_list()

  spec all = line + ['\n'] + rest
  prove all[line.size] == '\n'
  prove all.find_or_end('\n') == line.size
  prove all[..line.size] == line and all[line.size + 1..] == rest
}

spec fn lines_of(moves: [Move], line_length: LineLength) -> [[u8]] {
  range_list(0, moves.size).map(index => move_text(index + 1, moves[index], line_length))
}

proof fn lines_read_back(moves: [Move], line_length: LineLength, rest: [u8]) {
  decreases moves.size
  claim (list_text(moves, line_length) + rest).line_list()
    == lines_of(moves, line_length) + rest.line_list()

  if moves.last() is some(last) {
    spec (earlier, line) = (moves[..moves.size - 1], move_text(moves.size, last, line_length))
    move_reads_back(moves.size, last, line_length)
    one_more_line(line, rest)
    lines_read_back(earlier, line_length, line + ['\n'] + rest)
    prove lines_of(moves, line_length) == lines_of(earlier, line_length) + [line]
  }
}

// So a list is never taken for a record.
pub proof fn list_begins_with_one(moves: [Move], line_length: LineLength) {
  decreases moves.size
  claim if moves.size > 0 { list_text(moves, line_length).starts_with("1") }

  if moves.size > 1 { list_begins_with_one(moves[..moves.size - 1], line_length) }
  if moves.size == 1 { prove move_text(1, moves[0], line_length).starts_with("1") }
}
