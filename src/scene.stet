// The subjects of the paintings.

// The five parts of a scene are listed from the darkest to the lightest.
pub table Scene | title: Str          | parts: [Str; 5] {
  mist          | "Morning Mist"      | ["pine", "hill", "peak", "sun", "mist"]
  boat          | "Night Fishing"     | ["boat", "sail", "shore", "moon", "river"]
  bamboo        | "Bamboo After Rain" | ["leaves", "stalk", "rock", "grove", "rain"]
  temple        | "Mountain Temple"   | ["roofs", "cliff", "walls", "peak", "clouds"]
  tea           | "Tea for One"       | ["teapot", "cup", "table", "steam", "window"]
  heron         | "The Patient Heron" | ["heron", "reeds", "fish", "sun", "pond"]
}

// The mark for each part, from the darkest to the lightest.
const marks: [Str; 5] = ["█", "▓", "▒", "░", "·"]

// Draws the scene in a frame, with bare paper for each part that isn't painted yet.
pub fn Scene.draw(self, is_painted: [Bool]) -> List<Text> {
  require is_painted.size == marks.size

  rows = @sketch().lines()
  edge = "─".repeat(rows[0].size + 2)
  ["┌{edge}┐"] + rows.map(row => "│ {draw_row(row, is_painted)} │") + ["└{edge}┘"]
}

fn draw_row(row: Str, is_painted: [Bool]) -> Text {
  var drawn = ""
  for cell in row.bytes {
    drawn.add(if cell != '.' and is_painted[cell - '1'] { marks[cell - '1'] } else { " " })
  }

  drawn
}

// A digit is the number of a part, and a period is bare paper.
fn Scene.sketch(self) -> Str {
  match self {
    :mist => """
      .....................................444444.....
      ........................33..........44444444....
      ......11..............333333.........444444.....
      ....111111..........3333333333..................
      ......11...........3333333333333....33..........
      ...11111111...5555555555555333333.333333........
      ......11........3333555555555555555533333.......
      .111111111111.333333333333333335555555555555555.
      ......11222222222...5555555555533333333333333...
      ..222211222222222222222.....5555555555555555....
      222222222222222222222222222222......555555555555
      """
    :boat => """
      .....444........................................
      ...4444...................2.....................
      ..4444....................222...................
      ...4444.................2.22222.................
      .....444..............222.2222222...............
      ....................22222.222222222.........3333
      33333333..........2222222.22222222222...33333333
      3333333333333.............1..........33333333333
      ...............111111111111111111111111.........
      ..55555555..555..11111111111111111111..555555...
      55...555555555..555555555555555555555555..555555
      """
    :bamboo => """
      ....44....5....22....1111.....5.....44....5...44
      ....44...5.....22.1111.......5......44...5....44
      .5......1111...2211111111...........44..........
      5...44111..1111...111...1111.....5.......5....44
      ....44...111...22...111.........5...44..5.....44
      ....44..11.....22.....11...5........44........44
      ..5............22.........5.........44.....5....
      .5..44......5.........5.......33333......5....44
      ....44.....5...22....5.....33333333333........44
      ....44.........22........333333333333333......44
      ....44.........22......3333333333333333333....44
      """
    :temple => """
      ...........11...................................
      .......1.111111.1..................44...........
      ........11111111.................444444.........
      ..........3333..................444444444.......
      .....1..11111111..1.......555555555544444.......
      ......111111111111...........4445555555555555...
      ........333..333............4444444444444444....
      ...22222222222222222222...44444444444444444444..
      22222222222222222222...5555555555554444444444444
      22222222222222225555555555555555555555555544444.
      222222222222222222.....5555555555555555555555555
      """
    :tea => """
      .............................4....555555..555555
      ..............................4...555555..555555
      .............11..............4....555555..555555
      ..........11111111............4.................
      ..1111..111111111111.....11..4....555555..555555
      .11...1111111111111111..11....4...555555..555555
      .11...1111111111111111111....4..................
      ..11111111111111111111.....22222222.............
      ........111111111111........222222..............
      333333333333333333333333333333333333333333333333
      ....333..................................333....
      """
    :heron => """
      ....444444.............1111.....................
      ...44444444.....11111111111.11...........2......
      ....444444...............11...........2..2......
      ........................11............2..2...2..
      .......................111111111......2..2...2..
      ........................11111111111....2.2..2...
      ..........................11111111111..2.2..2...
      ............................1..1.......2.2.2....
      55555555..555555555555555555155155555552525255..
      ..55555333333.33555555..555515515555..5555555555
      55555533333333355555555555..55555555555555..555.
      """
  }
}
