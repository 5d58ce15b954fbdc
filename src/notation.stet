// How commands and moves are written, as in "undo" or "grind A, water A 2, paint A".
import ./studio { Move, Spoons }

pub table Misspelling | advice: Str {
  unknown_verb        | "I don't know that command. Type help to see them all."
  missing_move        | "Put a move on each side of a comma, as in: grind A, water A"
  bad_dish            | "Name a dish by its letter, as in: water A"
  bad_amount          | "An amount is a few whole spoonfuls, as in: water A 2"
  bad_grind           | "Name a dish, and perhaps how many spoonfuls, as in: grind A 2"
  bad_water           | "Name a dish, and perhaps how many spoonfuls, as in: water A 2"
  bad_pour            | "Name two dishes, and perhaps how many spoonfuls, as in: pour A B 2"
  bad_paint           | "Name just the dish to paint from, as in: paint A"
  bad_discard         | "Name a dish, and perhaps how many spoonfuls, as in: discard A 1"
  bad_undo            | "Say how many moves to take back, as in: undo 2"
  late_undo           | "Put undo or restart first on the line, as in: undo 2, water A"
}

pub type MoveCount = Int where it >= 1

// A line that's played has one or both of these halves, as in "undo 2, water A".
pub type Retreat = undo(MoveCount) | restart
pub type Chain = moves(List<Move>) | misspelled(Misspelling)

pub type Command =
  | quit
  | help
  | look
  | nudge
  | hint
  | recipe
  | next
  | play(Int?)  // none if there isn't just one number
  | back(Retreat)
  | on(Chain)  // Any line that's no other command is a misspelled chain.
  | back_and_on(Retreat, Chain)

// The functions that this calls are given text in lower case.
pub fn parse_command(line: Str) -> Command {
  lowered = line.lower_ascii()
  (first, rest) = lowered.cut(',')
  found = parse_retreat(first) catch misspelling { return :on(:misspelled(misspelling)) }
  match (found, rest) {
    (some(retreat), some(chain)) => :back_and_on(retreat, parse_chain(chain))
    (some(retreat), none) => :back(retreat)
    (none, _) => parse_lone_command(lowered) else :on(parse_chain(lowered))
  }
}

// Reads a line that should be only moves, such as a recipe.
pub fn parse_moves(line: Str) -> List<Move> {
  :on(chain) = parse_command(line) else fail Misspelling.unknown_verb
  match chain {
    :moves(moves) => moves
    :misspelled(misspelling) => fail misspelling
  }
}

// Reads one of the commands that never share a line, or returns none.
fn parse_lone_command(line: Str) -> Command? {
  match line.words().list() {
    ["quit" | "q" | "exit"] => :quit
    ["help" | "?"] => :help
    [] | ["look" | "l"] => :look
    ["nudge"] => :nudge
    ["hint"] => :hint
    ["recipe"] => :recipe
    ["next" | "n"] => :next
    ["play", number] => :play(number.to_int())
    ["play", ..] => :play(none)
    else => none
  }
}

// Returns none if this doesn't begin with the word for an undo or a restart.
fn parse_retreat(part: Str) -> Retreat? {
  match part.words().list() {
    ["undo" | "u"] => :undo(1)
    ["undo" | "u", word] if parse_count(word) is some(count) => :undo(count)
    ["undo" | "u", ..] => fail Misspelling.bad_undo
    ["restart"] => :restart
    ["restart", ..] => fail Misspelling.unknown_verb
    else => none
  }
}

// A number that's too large to hold is still a count, and more moves than any game has.
fn parse_count(word: Str) -> MoveCount? { MoveCount.of(try word.parse_size_clamped()) }

fn parse_chain(text: Str) -> Chain {
  moves = text.split(',').map(part => parse_move(part.words().list())) catch misspelling {
    return :misspelled(misspelling)
  }

  :moves(moves)
}

fn parse_move(words: [Str]) -> Move {
  match words {
    [] => fail Misspelling.missing_move
    ["grind" | "g", dish] => :grind(parse_dish(dish), 1)
    ["grind" | "g", dish, amount] => :grind(parse_dish(dish), parse_amount(amount))
    ["grind" | "g", ..] => fail Misspelling.bad_grind
    ["water" | "w", dish] => :water(parse_dish(dish), 1)
    ["water" | "w", dish, amount] => :water(parse_dish(dish), parse_amount(amount))
    ["water" | "w", ..] => fail Misspelling.bad_water
    ["pour" | "p", from, to] => :pour(parse_dish(from), parse_dish(to), 1)
    ["pour" | "p", from, to, amount] =>
      :pour(parse_dish(from), parse_dish(to), parse_amount(amount))
    ["pour" | "p", ..] => fail Misspelling.bad_pour
    ["paint", dish] => :paint(parse_dish(dish))
    ["paint", ..] => fail Misspelling.bad_paint
    ["discard" | "d", dish] => :discard(parse_dish(dish), none)
    ["discard" | "d", dish, amount] => :discard(parse_dish(dish), parse_amount(amount))
    ["discard" | "d", ..] => fail Misspelling.bad_discard
    ["undo" | "u" | "restart", ..] => fail Misspelling.late_undo
    else => fail Misspelling.unknown_verb
  }
}

fn parse_dish(word: Str) -> Size {
  if word.size != 1 or word[0] is not 'a'..='z' { fail Misspelling.bad_dish }
  word[0] - 'a'
}

fn parse_amount(word: Str) -> Spoons {
  number = word.parse_digits(10) else fail Misspelling.bad_amount
  Spoons.of(number) else fail Misspelling.bad_amount
}

pub fn letter(dish: Size) -> Char {
  require dish < 26

  Char('A' + u8(dish))
}

pub fn write_moves(moves: [Move]) -> Text { moves.map(move => write_move(move)).join(", ") }

pub fn write_move(move: Move) -> Text {
  match move {
    :grind(dish, spoons) => "grind {letter(dish)}{unless_one(spoons)}"
    :water(dish, spoons) => "water {letter(dish)}{unless_one(spoons)}"
    :pour(from, to, spoons) => "pour {letter(from)} {letter(to)}{unless_one(spoons)}"
    :paint(dish) => "paint {letter(dish)}"
    :discard(dish, none) => "discard {letter(dish)}"
    :discard(dish, some(spoons)) => "discard {letter(dish)} {spoons}"
  }
}

fn unless_one(spoons: Spoons) -> Text {
  if spoons == 1 { "" } else { " {spoons}" }
}
