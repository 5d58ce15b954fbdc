// All the reasons that the search has to drop a path. A reason that misses a hopeless path only
// costs time, but one that drops a good path can lose the best way, and no proof would notice. So
// give any new reason to one of the two functions below, which pruning.tests tries on real ways.
//
// Otherwise a stage goes untried only if it can't be played, since its mixture doesn't match a
// shade, or if the repertoire has an earlier one that does just the same.
part of search

// Judges a path by the sketch of where it ends, before anything is worked out exactly. Returns
// false only if no short way could finish from there.
inline fn Search.may_finish(self, sketch: Sketch) -> Bool {
  @may_cover(sketch) and @may_paint(sketch) and @may_reach(sketch) and @may_share(sketch)
}

// Judges a path that has passed `may_finish`, by its exact position.
fn Search.is_worth_keeping(self, path: Path) -> Bool {
  not @is_stuck_on_a_factor(path.position) and not @is_outdone(path)
}

// Returns false if the darkest spoonfuls have too little pigment for the darkest shades. This
// check is so quick that `follow` also asks it of a stage that it's putting off, to spare a turn.
//
// No n spoonfuls have more pigment than n of some level, together with all that there is above that
// level. For the darkest n that's exact when the level is the nth's, so trying each spares a sort.
inline fn Search.may_cover(self, sketch: Sketch) -> Bool {
  var levels = [Darkness(0); level_count], above = [F32(0); level_count]
  for dish in 0..max_dishes { levels[dish] = sketch.darknesses[dish] }
  for at in 0..level_count { above[at] = F32(sketch.ink_left) * (1.0 - levels[at]) }
  for dish in 0..max_dishes {
    (spoons, darkness) = (F32(sketch.spoons[dish]), sketch.darknesses[dish])
    for at in 0..level_count {
      above[at] += spoons * if darkness > levels[at] { darkness - levels[at] } else { 0.0 }
    }
  }

  needed = @needs[(Int(sketch.unpainted) << max_strokes) + sketch.unmixed]
  var is_short = [u32(0); 8], any_short: u32 = 0
  for at in 0..level_count {
    for n in 0..8 {
      is_short[n] |= if counts[n] * levels[at] + above[at] < needed[n] { 1 } else { 0 }
    }
  }

  for n in 0..8 { any_short |= is_short[n] }
  any_short == 0
}

// There's a level for each dish, and one for water.
const level_count = max_dishes + 1

// A vector has room for this many, though `may_cover` needs at most six spoonfuls.
const counts: [F32; 8] = [1.0, 2.0, 3.0, 4.0, 5.0, 6.0, 7.0, 8.0]

// The least pigment that the darkest spoonfuls must have, for each of `counts`.
type Needs = [F32; 8]

// Lists the needs of each set of unpainted shades, with each set of unmixed ones.
fn every_need(shades: [Darkness; max_strokes]) -> List<Needs> {
  var needs = List<Needs>()
  for unpainted in 0..1 << max_strokes {
    for unmixed in 0..1 << max_strokes { needs.push(needs_of(shades, u8(unpainted), u8(unmixed))) }
  }

  needs
}

// Blending never adds to the pigment in the darkest n spoonfuls, so those have to cover the darkest
// n unpainted shades. And a blend makes at least two spoonfuls, so if one of those shades has yet
// to be mixed, the last to be mixed leaves one over, which is no paler than the nth.
fn needs_of(shades: [Darkness; max_strokes], unpainted: Strokes, unmixed: Strokes) -> Needs {
  var pigment = [F32(0); 8], total = -rounding, count = 0, must_mix = false
  for stroke, shade in shades {
    if (unpainted & only(stroke)) == 0 { continue }

    total += shade
    pigment[count] = max(pigment[count], total)
    count += 1
    if (unmixed & only(stroke)) != 0 { must_mix = true }
    if must_mix { pigment[count] = total + shade }
  }

  pigment
}

// Returns false if there's a stroke to paint, and no stage leads to one. Most paths end here.
fn Search.may_paint(self, sketch: Sketch) -> Bool {
  if sketch.unpainted == 0 or sketch.unmixed != sketch.unpainted { return true }

  // Making a repertoire just for this would slow down the many searches that are short.
  repertoire = @repertoires.if_made(sketch.spoons, sketch.ink_left) else return true
  for stroke, shade in @shades {
    is_wanted = (sketch.unpainted & only(stroke)) != 0
    if is_wanted and repertoire.may_make(shade, sketch.darknesses) { return true }
  }

  false
}

// Returns false if some shade is too dark to mix, even with all the darker spoonfuls spent on it.
//
// Mixing a shade brings a paler spoonful up to it. The best that one can do is to start as the
// darkest of those, and to meet each darker one in turn, one to one and palest first.
inline fn Search.may_reach(self, sketch: Sketch) -> Bool {
  var dishes = [0; max_dishes]
  for dish in 0..max_dishes { dishes[dish] = dish }
  dishes.sort_by(dish => sketch.darknesses[dish])
  for stroke, shade in @shades {
    if (sketch.unmixed & only(stroke)) == 0 { continue }

    var reached: Darkness = 0.0
    for dish in dishes {
      darkness = sketch.darknesses[dish]
      if darkness < shade {
        reached = darkness
      } else {
        for _ in 0..sketch.spoons[dish] { reached = one_to_one(reached, darkness) }
      }
    }

    for _ in 0..sketch.ink_left { reached = one_to_one(reached, 1.0) }
    if reached < shade - rounding { return false }
  }

  true
}

// Returns false if just one spoonful is as dark as the second darkest unpainted shade, and it can't
// make both that and the darkest.
fn Search.may_share(self, sketch: Sketch) -> Bool {
  if sketch.unpainted.count_ones() < 2 { return true }

  darkest = sketch.unpainted.trailing_zeros()
  first = @shades[darkest]
  second = @shades[(sketch.unpainted & ~only(darkest)).trailing_zeros()]
  var dark_spoons = sketch.ink_left, dark: Darkness = 1.0, pale: Darkness = 0.0
  for dish, darkness in sketch.darknesses {
    if darkness < second {
      pale = max(pale, darkness)
    } else {
      dark_spoons += sketch.spoons[dish]
      dark = darkness
    }
  }

  if dark_spoons != 1 { return true }

  // The dark spoonful has to be blended, and at best that makes two that are halfway from pale to
  // dark. If they're darker than the first shade, a pale spoonful has to be brought up to it, as in
  // `may_reach`. Meeting one of them takes it 1/4 of the way, and meeting the other takes it to
  // (1/4 + 1/2) / 2 = 3/8. A blend of three or more is at most 1/3 of the way, which is less.
  halfway = one_to_one(pale, dark)
  if one_to_one(one_to_one(pale, halfway), halfway) >= first - rounding { return true }

  // Otherwise the blend has to be the first shade itself, and of just two spoonfuls. The stroke
  // takes one, and the other has to make the second shade.
  one_to_one(first, pale) >= second - rounding
}

inline fn one_to_one(a: Darkness, b: Darkness) -> Darkness { (a + b) / 2.0 }

// Without fresh ink, dishes of 7/8 and 7/12 only ever make sevens, and never a 1/6.
fn Search.is_stuck_on_a_factor(self, position: Position) -> Bool {
  if position.tray.ink_left > 0 { return false }

  var common = u8.max_value()
  for tone in position.tray.mixtures { common &= @palette.lasting_factors(tone) }
  for stroke, shade in @shade_tones {
    is_wanted = (position.unpainted & only(stroke)) != 0
    if is_wanted and (common & ~@palette.lasting_factors(shade)) != 0 { return true }
  }

  false
}

// Another path gets to the same position, or to its twin, at least as well.
fn Search.is_outdone(self, path: Path) -> Bool {
  @records.get(@record_key(path)) is some(best) and best <= path.score()
}

// Notes a path that's kept, for `is_outdone` to compare later ones with.
fn Search.record(edit self, path: Path) { @records[@record_key(path)] = path.score() }

fn Search.record_key(self, path: Path) -> Position {
  Position { ..path.position, tray: path.position.tray.with_twins_in_order(@capacities) }
}
