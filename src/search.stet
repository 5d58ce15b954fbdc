// Finds the best short way to finish a painting, by an A* search.
import ./fraction { Fraction }
import ./palette { Palette, Tone, full_darkness }
import ./repertoire { every_move, max_other_moves }
import ./studio { Move, Studio }
import ./tray { Tray, max_dishes }

// No commission has more.
const max_strokes = 5

// All of a studio that matters to the rest of the game.
data Position { tray: Tray, is_painted: [Bool; max_strokes] }

// Some moves from the start. `opening` has a digit for each of them up to the first stroke, so the
// lower of two openings is the shorter, or else the earlier in the alphabet.
data Path {
  position: Position,
  length: u8 = 0,
  opening: u32 = 0,
  since_stroke: u8 = 0,
  last: (u32, u8)? = none,  // the path that it adds to, and the choice that it adds
}

// No way that begins with this path can do better on ink, then length, and then opening.
data Lead { ink: u8, length: u8, opening: u32, path: u32 }

// Among equals, the newest lead is likely to be nearest to the end.
fn Lead.is_before(self, other: Lead) -> Bool {
  (@ink, @length, @opening, other.path) < (other.ink, other.length, other.opening, @path)
}

type Search {
  start: Position,
  capacities: List<Int>,
  shades: List<Tone>,
  choices: List<Move>,
  palette: Palette,
  paths: List<Path> = [],
  leads: Heap<Lead> = Heap(),
  // The best length and opening that reach a position with at most 0, 1, 2 or 3 moves since a
  // stroke.
  records: Map<Position, [(u8, u32); max_other_moves + 1]> = Map(),
}

// Returns the best short way that grinds no more than `ink`, or none if there isn't one. The best
// has the least ink, then the fewest moves, then the soonest first stroke, and then the moves up to
// that stroke that come first in the alphabet.
pub fn best_short_way(studio: Studio, ink: Int) -> List<Move>? {
  require 0 <= ink <= studio.ink_left()
  require studio.dishes.size <= max_dishes and studio.strokes.size == max_strokes
  require has_darkest_first(studio)

  var search = Search(studio, ink)
  search.consider(Path { position: search.start })
  while search.leads.pop((a, b) => a.is_before(b)) is some(lead) {
    path = search.paths[lead.path]
    if path.position.is_painted.all(is_painted => is_painted) { return search.moves_of(path) }
    search.extend(lead.path)
  }

  none
}

// The estimates count on shades that are all different, paler than black and in this order.
fn has_darkest_first(studio: Studio) -> Bool {
  strengths = [Fraction.of(1)] + studio.strokes.map(stroke => stroke.shade.strength())
  for at in 1..strengths.size {
    if not strengths[at].is_below(strengths[at - 1]) { return false }
  }

  true
}

fn Search.new(studio: Studio, ink: Int) -> Search {
  capacities: List<Int> = studio.dishes.map(dish => dish.capacity)
  strengths = studio.dishes.map(dish => studio.strength(dish) else Fraction.of(0))
  wanted = studio.strokes.map(stroke => stroke.shade.strength())
  largest = capacities.max() else panic("there's always a dish")
  var tones = Palette(strengths + wanted, largest, max_other_moves * max_strokes)

  var start = Position {
    tray: Tray { tones: [palette.water; max_dishes], spoons: [0; max_dishes], ink_left: u8(ink) },
    is_painted: [false; max_strokes],
  }

  for at, dish in studio.dishes {
    start.tray.tones[at] = tones.tone_of(strengths[at])
    start.tray.spoons[at] = u8(dish.spoons)
  }

  for at, stroke in studio.strokes { start.is_painted[at] = stroke.is_painted }

  shades = wanted.map(strength => tones.tone_of(strength))
  Search { start, capacities, shades, choices: every_move(capacities), palette: tones }
}

// Considers each move that a short way could make after this path.
fn Search.extend(edit self, at: u32) {
  path = @paths[at]
  is_opening = path.length == path.since_stroke
  for choice in 0..@choices.size {
    move = @choices[choice]
    if path.since_stroke == max_other_moves and move is not :paint(_) { continue }

    position = @after(path.position, move) else continue
    @consider(Path {
      position,
      length: path.length + 1,
      opening: if is_opening {
        u32(path.opening * @choices.size + choice + 1)
      } else {
        path.opening
      },
      since_stroke: if move is :paint(_) { 0 } else { path.since_stroke + 1 },
      last: (at, u8(choice)),
    })
  }
}

// Keeps a path as a lead, unless it can't be finished or another gets there at least as well.
fn Search.consider(edit self, path: Path) {
  position = path.position
  if not @may_paint_within(position, max_other_moves - path.since_stroke) { return }
  ink_needed = @least_ink(position) else return

  score = (path.length, path.opening)
  key = Position { ..position, tray: position.tray.with_twins_in_order(@capacities) }
  edit records = @records.get_or_insert(key, [(u8.max_value(), 0); max_other_moves + 1])
  if records[path.since_stroke] <= score { return }
  for since_stroke in path.since_stroke..=max_other_moves {
    if score < records[since_stroke] { records[since_stroke] = score }
  }

  lead = Lead {
    ink: @start.tray.ink_left - position.tray.ink_left + ink_needed,
    length: path.length + @least_moves(position),
    opening: path.opening,
    path: u32(@paths.size),
  }

  @paths.push(path)
  @leads.push(lead, (a, b) => a.is_before(b))
}

fn Search.moves_of(self, whole: Path) -> List<Move> {
  var moves = List<Move>(), path = whole
  while path.last is some((earlier, choice)) {
    moves.push(@choices[choice])
    path = @paths[earlier]
  }

  moves.reversed()
}

// Returns none if the move would be refused.
fn Search.after(edit self, take position: Position, move: Move) -> Position? {
  if move is :paint(dish) { position.is_painted[try @stroke_for(position, dish)] = true }
  position.tray = try position.tray.after(move, @capacities, edit @palette)
  position
}

fn Search.stroke_for(self, position: Position, dish: Size) -> Size? {
  for stroke, shade in @shades {
    if shade == position.tray.tones[dish] and not position.is_painted[stroke] { return stroke }
  }

  none
}

fn Position.holds(self, tone: Tone) -> Bool { @tray.tones.has(tone) }

// The rest of this file estimates what finishing takes. An estimate that's too low only costs time,
// but one that's too high can lose the best way.

// Returns false only if no stroke can follow this many other moves. Most paths end here.
fn Search.may_paint_within(self, position: Position, moves: Int) -> Bool {
  if moves > 1 { return true }

  for stroke, shade in @shades {
    if position.is_painted[stroke] { continue }
    if position.holds(shade) or (moves == 1 and @may_mix(position, shade)) { return true }
  }

  false
}

// Returns false only if no one move makes this shade. A blend has it if the spoonfuls' excesses
// over it cancel out, and rounding can put each spoonful's off by one.
fn Search.may_mix(self, position: Position, shade: Tone) -> Bool {
  wanted = @palette.darkness(shade)
  var excesses = [0; max_dishes]
  for at, tone in position.tray.tones { excesses[at] = @palette.darkness(tone) - wanted }

  for to, capacity in @capacities {
    held = position.tray.spoons[to]
    if held == 0 { continue }

    for added in 1..=capacity - held {
      excess = excesses[to] * held
      if (excess - wanted * added).abs() <= capacity { return true }
      if added <= position.tray.ink_left
          and (excess + (full_darkness - wanted) * added).abs() <= capacity {
        return true
      }

      for from, spoons in position.tray.spoons {
        if added <= spoons and (excess + excesses[from] * added).abs() <= capacity { return true }
      }
    }
  }

  false
}

// Each stroke takes a move, and one more if its shade has yet to be mixed.
fn Search.least_moves(self, position: Position) -> u8 {
  var moves: u8 = 0
  for stroke, shade in @shades {
    if not position.is_painted[stroke] {
      moves += if position.holds(shade) { 1 } else { 2 }
    }
  }

  moves
}

// Returns none if even all the ink that's left is too little.
fn Search.least_ink(self, position: Position) -> u8? {
  tray = position.tray
  var dishes = [0, 1, 2]
  dishes.sort_by(dish => -@palette.darkness(tray.tones[dish]))

  // The darkest spoonfuls in the dishes, rounded up so that rounding never rules out a way.
  var spoonfuls = [0; max_strokes + 1], count = 0
  for dish in dishes {
    for _ in 0..min(tray.spoons[dish], spoonfuls.size - count) {
      spoonfuls[count] = @palette.darkness(tray.tones[dish]) + 1
      count += 1
    }
  }

  for ink in 0..=position.tray.ink_left {
    if @are_dark_enough(position, spoonfuls) and (ink > 0 or not @is_stuck_on_a_factor(position)) {
      return ink
    }

    for at in reverse 1..spoonfuls.size { spoonfuls[at] = spoonfuls[at - 1] }
    spoonfuls[0] = full_darkness
  }

  none
}

// Without fresh ink, dishes of 7/8 and 7/12 only ever make sevens, and never a 1/6.
fn Search.is_stuck_on_a_factor(self, position: Position) -> Bool {
  var common = u8.max_value()
  for tone in position.tray.tones { common &= @palette.lasting_factors(tone) }
  for stroke, shade in @shades {
    if not position.is_painted[stroke] and (common & ~@palette.lasting_factors(shade)) != 0 {
      return true
    }
  }

  false
}

// Blending never adds to the pigment in the darkest n spoonfuls, so those have to cover the darkest
// n unpainted shades. And a blend makes at least two spoonfuls, so if one of those shades has yet
// to be mixed, the last to be mixed leaves one over, which is no paler than the nth.
fn Search.are_dark_enough(self, position: Position, spoonfuls: [Int; max_strokes + 1]) -> Bool {
  var surplus = 0, count = 0, must_mix = false
  for stroke, shade in @shades {
    if position.is_painted[stroke] { continue }

    darkness = @palette.darkness(shade)
    surplus += spoonfuls[count] - darkness
    count += 1
    if not position.holds(shade) { must_mix = true }
    if surplus < 0 or (must_mix and surplus + spoonfuls[count] < darkness) { return false }
  }

  true
}
