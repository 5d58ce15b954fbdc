// Finds the best short way to finish a painting, by an A* search that goes a stroke at a time.
// There can be millions of stages to try, so each is sketched first, in rounded darknesses, and
// only the few that look promising are worked out exactly. nudge.stet has a map of the modules.
part pruning

import ./estimate { Sketch, Strokes, only, shades_near }
import ./fraction { Fraction }
import ./limits { max_dishes, max_strokes, min_shade_gap }
import ./palette { Darkness, Palette, Tone, rounding, water }
import ./repertoire { Repertoires, Stage, every_move, max_other_moves }
import ./studio { Move, Studio }
import ./tray { Tray }

// All of a studio that matters to the rest of the game.
data Position { tray: Tray<Tone>, unpainted: Strokes }

// Some stages from the start.
data Path {
  position: Position,
  moves_made: u8 = 0,
  estimate: u8,                // No way that begins like this has fewer moves in all.
  opening: u16 = 0,            // the first stage's rank
  last: (u32, Stage)? = none,  // the path that it adds to, and the stage that it adds
}

// Of two paths to the same position, the one with the lower score is the better.
fn Path.score(self) -> (u8, u16) { (@moves_made, @opening) }

// Estimates the path that this stage would make, given the sketch of what it leaves. Rounding may
// give two sketches different views of a shade, so this also keeps an estimate from ever falling.
inline fn Path.estimate_after(self, stage: Stage, sketch: Sketch) -> u8 {
  max(@estimate, @moves_made + stage.size + sketch.least_moves())
}

// A path's turn to try the stages that would give it just this estimate.
data Lead { estimate: u8, opening: u16, path: u32 }

// Among equals, the newest lead is likely to be nearest to the end.
fn Lead.is_before(self, other: Lead) -> Bool {
  (@estimate, @opening, other.path) < (other.estimate, other.opening, @path)
}

type Search {
  start: Position,
  capacities: List<Int>,
  shades: [Darkness; max_strokes],
  shade_tones: [Tone; max_strokes],
  needs: List<Needs>,
  choices: List<Move>,
  palette: Palette,
  repertoires: Repertoires,
  paths: List<Path> = [],
  leads: Heap<Lead> = Heap(),
  records: Map<Position, (u8, u16)> = Map(),  // the best score of a path to each
}

// Returns the best short way that grinds no more than `ink`, or none if there isn't one. The best
// has the least ink, then the fewest moves, then the soonest first stroke, and then the moves up to
// that stroke that come first in the alphabet.
pub fn best_short_way(studio: Studio, ink: Int) -> List<Move>? {
  require 0 <= ink <= studio.ink_left()
  require studio.dishes.size <= max_dishes and studio.strokes.size == max_strokes
  require are_shades_in_order_and_apart(studio)

  // The less ink there is, the more paths can be dropped.
  var search = Search(studio)
  for allowed in 0..=ink {
    if search.shortest_way(u8(allowed)) is some(way) { return way }
  }

  none
}

// The search counts on shades that are paler than black, listed darkest first, and far enough apart
// that no darkness is near two of them.
fn are_shades_in_order_and_apart(studio: Studio) -> Bool {
  strengths = [Fraction.of(1)] + studio.strokes.map(stroke => stroke.shade.strength())
  for at in 1..strengths.size {
    if not strengths[at].plus(min_shade_gap).is_below(strengths[at - 1]) { return false }
  }

  true
}

fn Search.new(studio: Studio) -> Search {
  capacities: List<Int> = studio.dishes.map(dish => dish.capacity)
  strengths = studio.dishes.map(dish => studio.strength(dish) else Fraction.of(0))
  wanted = studio.strokes.map(stroke => stroke.shade.strength())
  largest = capacities.max() else panic("there's always a dish")
  var palette = Palette(strengths + wanted, largest, max_other_moves * max_strokes)

  var tray = Tray {
    mixtures: [water; max_dishes],
    spoons: [0; max_dishes],
    ink_left: u8(studio.ink_left()),
  }

  for at, dish in studio.dishes {
    tray.mixtures[at] = palette.tone_of(strengths[at])
    tray.spoons[at] = u8(dish.spoons)
  }

  var shade_tones = [water; max_strokes], shades = [Darkness(0); max_strokes]
  var unpainted: Strokes = 0
  for at, stroke in studio.strokes {
    shade_tones[at] = palette.tone_of(wanted[at])
    shades[at] = palette.darkness(shade_tones[at])
    if not stroke.is_painted { unpainted |= only(at) }
  }

  Search {
    start: Position { tray, unpainted },
    capacities,
    shades,
    shade_tones,
    needs: every_need(shades),
    choices: every_move(capacities),
    palette,
    repertoires: Repertoires(capacities),
  }
}

// Returns the way with the fewest moves and then the best opening, of those within this much ink.
fn Search.shortest_way(edit self, ink: u8) -> List<Move>? {
  @start.tray.ink_left = ink
  @paths.clear()
  @records.clear()
  @leads.clear()

  sketch = @sketch(@start)
  if not @may_finish(sketch) { return none }

  @keep(Path { position: @start, estimate: sketch.least_moves() })
  while @leads.pop((a, b) => a.is_before(b)) is some(lead) {
    path = @paths[lead.path]
    if path.position.unpainted == 0 { return @moves_of(path) }
    @follow(lead)
  }

  none
}

// Tries the stages that give the lead's estimate. Those that give a lower one have had their turn,
// and those that give a higher one are put off, since a way is often found before theirs.
simd fn Search.follow(edit self, lead: Lead) {
  path = @paths[lead.path]
  Position { tray, unpainted } = path.position
  repertoire = @repertoires.get(tray.spoons, tray.ink_left)
  made = repertoire.darknesses(@sketch(path.position).darknesses)
  near = made.map(darkness => shades_near(@shades, darkness))

  var next_turn: u8? = none  // the lowest estimate of a stage that's put off
  for formula, stroke in near {
    if (stroke & unpainted) == 0 { continue }

    for stage in repertoire.stages[formula] {
      sketch = Sketch(stage.leaves, unpainted & ~stroke, left => (made[left], near[left]))
      estimate = path.estimate_after(stage, sketch)
      if estimate == lead.estimate {
        if not @may_finish(sketch) { continue }

        // If the formula makes only a near match, none of its stages can paint.
        longer = @extended(lead, stage) else break
        @keep(longer)
      } else if estimate > lead.estimate and (next_turn is not some(turn) or estimate < turn) {
        if @may_cover(sketch) { next_turn = estimate }
      }
    }
  }

  if next_turn is some(estimate) { @add_lead(Lead { ..lead, estimate }) }
}

// Returns the lead's path with this stage added, or none if the stroke would be only a near match.
fn Search.extended(edit self, lead: Lead, stage: Stage) -> Path? {
  path = @paths[lead.path]
  var position = path.position
  for choice in stage.choices[..stage.size] { position = try @after(position, @choices[choice]) }

  Path {
    position,
    moves_made: path.moves_made + stage.size,
    estimate: lead.estimate,
    opening: if path.last is none { stage.rank } else { path.opening },
    last: (lead.path, stage),
  }
}

// Keeps a path and gives it a turn, if it's worth it.
fn Search.keep(edit self, path: Path) {
  if not @is_worth_keeping(path) { return }

  @record(path)
  @add_lead(Lead { estimate: path.estimate, opening: path.opening, path: u32(@paths.size) })
  @paths.push(path)
}

fn Search.add_lead(edit self, lead: Lead) { @leads.push(lead, (a, b) => a.is_before(b)) }

fn Search.moves_of(self, whole: Path) -> List<Move> {
  var moves = List<Move>(), path = whole
  while path.last is some((earlier, stage)) {
    for choice in reverse stage.choices[..stage.size] { moves.push(@choices[choice]) }
    path = @paths[earlier]
  }

  moves.reversed()
}

// Returns none if the move would be refused.
fn Search.after(edit self, take position: Position, move: Move) -> Position? {
  if move is :paint(dish) {
    stroke = only(try @shade_tones.find(position.tray.mixtures[dish]))
    if (position.unpainted & stroke) == 0 { return none }
    position.unpainted &= ~stroke
  }

  position.tray = try position.tray.after(move, @capacities, edit @palette)
  position
}

fn Search.sketch(self, position: Position) -> Sketch {
  Sketch(position.tray, position.unpainted, tone => {
    darkness = @palette.darkness(tone)
    (darkness, shades_near(@shades, darkness))
  })
}
