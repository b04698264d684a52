import ./helpers { drawn }

test "the cross for lines of five is the traditional one" {
  cross = """
    ...oooo...
    ...o..o...
    ...o..o...
    oooo..oooo
    o........o
    o........o
    oooo..oooo
    ...o..o...
    ...o..o...
    ...oooo...
    """
  expect greek_cross(5) == parse_dots(cross)
}

test "the cross shrinks with the line" {
  expect [2, 3, 4, 5].map(length => greek_cross(LineLength(length)).size) == [1, 12, 24, 36]
}

test "margins and line endings don't change a puzzle" {
  expect drawn("\r\n  .o.o\r\n   o  \r\n\r\n") == drawn("o.o\no")
}

test "a start may fill the paper, but no more" {
  expect drawn("o{".".repeat(62)}o").start.has(Point { x: 63, y: 0 })
  expect drawn("o{".".repeat(63)}o") fails :too_large
  expect drawn("o\n".repeat(65)) fails :too_large
}

test "a bad drawing is refused" {
  expect drawn("oo\nox") fails :unknown_symbol(2)
  expect drawn("...\n") fails :no_dots
  expect drawn("") fails :no_dots
}
