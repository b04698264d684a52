// Puzzles and games for the tests of the commands, as files hold them and as they're drawn.

// One move on a row of three dots, which leaves no other.
pub const row_of_three_record =
  `{"length":1,"puzzle":{"line_length":4,"lines_may_touch":false,"start":[`
    + `{"x":0,"y":0},{"x":1,"y":0},{"x":2,"y":0}]},`
    + `"moves":[{"dot":{"x":3,"y":0},"line":{"x":0,"y":0,"direction":"east"}}]}`

pub const row_of_four_diagram = " o---o---o---o---1\n\n1 move, with touching lines of 5 dots\n"

pub const row_of_four_list = "1. 4,0 on 0,0 to 4,0\n"

// The small puzzle has nine starting dots, for touching lines of four.
pub const small_drawing = "oooo.\n....o\noo..o\n....o\n"

// The same puzzle, as it is in a record.
pub const small_puzzle = `"puzzle":{"line_length":4,"lines_may_touch":true,"start":[`
  + `{"x":0,"y":0},{"x":1,"y":0},{"x":2,"y":0},{"x":3,"y":0},{"x":4,"y":1},`
  + `{"x":0,"y":2},{"x":1,"y":2},{"x":4,"y":2},{"x":4,"y":3}]}`

// The longest game that the small puzzle has.
pub const longest_record = `{"length":8,`
  + small_puzzle
  + `,"moves":[`
  + `{"dot":{"x":4,"y":0},"line":{"x":1,"y":0,"direction":"east"}},`
  + `{"dot":{"x":4,"y":-1},"line":{"x":4,"y":-1,"direction":"south"}},`
  + `{"dot":{"x":2,"y":1},"line":{"x":1,"y":2,"direction":"northeast"}},`
  + `{"dot":{"x":3,"y":2},"line":{"x":1,"y":0,"direction":"southeast"}},`
  + `{"dot":{"x":2,"y":2},"line":{"x":0,"y":2,"direction":"east"}},`
  + `{"dot":{"x":2,"y":-1},"line":{"x":2,"y":-1,"direction":"south"}},`
  + `{"dot":{"x":5,"y":2},"line":{"x":2,"y":-1,"direction":"southeast"}},`
  + `{"dot":{"x":6,"y":2},"line":{"x":3,"y":2,"direction":"east"}}]}`
  + "\n"

pub const longest_list = """
  1. 4,0 on 1,0 to 4,0
  2. 4,-1 on 4,-1 to 4,2
  3. 2,1 on 1,2 to 4,-1
  4. 3,2 on 1,0 to 4,3
  5. 2,2 on 0,2 to 3,2
  6. 2,-1 on 2,-1 to 2,2
  7. 5,2 on 2,-1 to 5,2
  8. 6,2 on 3,2 to 6,2

  """

pub const longest_diagram = """
           6       2
           | \\   / |
   o   o---o---o---1
         \\ | /   \\ |
           3       o
         / | \\     | \\
   o---o---5---4---o---7---8
                 \\
                   o

  8 moves, with touching lines of 4 dots

  """

// The longest game of the small puzzle that begins at the left.
pub const three_moves_diagram = """
   1---o---o---o---o---2---3
                       |
                       o
                       |
       o   o           o
                       |
                       o

  3 moves, with touching lines of 4 dots

  """

pub const three_moves_list = "1. -1,0 on -1,0 to 2,0\n2. 4,0 on 4,0 to 4,3\n3. 5,0 on 2,0 to 5,0\n"

// Two moves that leave no other. The longest game begins with the first of them.
pub const dead_end_record = `{"length":2,`
  + small_puzzle
  + `,"moves":[`
  + `{"dot":{"x":4,"y":0},"line":{"x":1,"y":0,"direction":"east"}},`
  + `{"dot":{"x":4,"y":4},"line":{"x":4,"y":1,"direction":"south"}}]}`

pub const dead_end_diagram = """
   o   o---o---o---1

                   o
                   |
   o   o           o
                   |
                   o
                   |
                   2

  2 moves, with touching lines of 4 dots

  """
