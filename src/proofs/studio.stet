// The studio's lemmas: first those about one move, and then those about any number of moves.
part of studio

// What's left after some spoonfuls are drawn is still between water and black.
proof fn remainder_is_a_gray(dish: Dish, drawn: Int, each: Integer, black: Integer) {
  require drawn <= dish.spoons and 0 <= each.value() <= black.value()
  require dish.grains.value() == each.value() * dish.spoons
  claim 0 <= dish.grains.value() - each.value() * drawn <= (dish.spoons - drawn) * black.value()
}

// A spoonful from a dish of some shade has that shade, even if the grains were split in between.
proof fn spoonful_has_the_shade(
  before: Dish,
  black_before: Integer,
  after: Dish,
  black: Integer,
  each: Integer,
  shade: Shade,
) {
  require before.spoons > 0 and black_before.value() > 0
  require before.grains.value() * shade.parts == shade.ink * before.spoons * black_before.value()
  require after.grains.value() * black_before.value() == before.grains.value() * black.value()
  require after.grains.value() == each.value() * before.spoons
  claim each.value() * shade.parts == shade.ink * black.value()
}

// Moving spoonfuls after a split moves the same share of the pigment as it would have before.
proof fn moved_shares(
  before: Studio,
  split: Studio,
  end: Studio,
  move: Move,
  from: Size,
  each: Integer,
) {
  require split.is_same_as(before) and from < split.dishes.size
  require move is :pour(source, _, _) | :discard(source, _) and source == from
  require each.value() * split.dishes[from].spoons == split.dishes[from].grains.value()
  require end.black() == split.black() and end.dishes.size == split.dishes.size
  require every at, dish in end.dishes {
    flow = before.flow_into(at, move)
    dish.spoons == split.dishes[at].spoons + flow
      and dish.grains.value() == split.dishes[at].grains.value() + each.value() * flow
  }

  claim end.is_blended(before, move)

  (grains, spoons) = before.source(move)
  prove every at, dish in end.dishes {
    dish.grains.value() * spoons * before.black()
      == (before.dishes[at].grains.value() * spoons + before.flow_into(at, move) * grains)
        * end.black()
  } by {
    moved_share(before, split, from, at, before.flow_into(at, move), each)
  }
}

proof fn moved_share(
  before: Studio,
  split: Studio,
  from: Size,
  at: Size,
  flow: Int,
  each: Integer,
) {
  require split.is_same_as(before) and from < split.dishes.size and at < split.dishes.size
  require each.value() * split.dishes[from].spoons == split.dishes[from].grains.value()

  spec source = before.dishes[from]
  claim (split.dishes[at].grains.value() + each.value() * flow) * source.spoons
      * before.grains_in_black.value()
    == (before.dishes[at].grains.value() * source.spoons + flow * source.grains.value())
      * split.grains_in_black.value()
}

// Nothing can follow a move that's refused.
pub proof fn refusal_is_final(start: Studio, moves: [Move], count: Int) {
  require 0 <= count <= moves.size
  claim if start.after_all(moves[..count]) is none { start.after_all(moves) is none }

  if count < moves.size { refusal_is_final(start, moves[..moves.size - 1], count) }
}

// It makes no difference where a list of moves is broken into lines.
pub proof fn moves_join(start: Studio, first: [Move], middle: Studio, second: [Move]) {
  require start.after_all(first) == middle
  claim start.after_all(first + second) == middle.after_all(second)

  if second.size > 0 { moves_join(start, first, middle, second[..second.size - 1]) }
}

// If the last move paints a stroke, none of the moves before it finished the painting.
pub proof fn unfinished_until_last_stroke(start: Studio, moves: [Move], made: Int) {
  require 0 <= made < moves.size
  require moves.last() is some(:paint(_)) and start.after_all(moves) is not none
  claim not start.is_finished_by(moves[..made])

  if start.is_finished_by(moves[..made]) { stays_finished(start, moves[..moves.size - 1], made) }
}

proof fn stays_finished(start: Studio, moves: [Move], made: Int) {
  require 0 <= made <= moves.size and start.is_finished_by(moves[..made])
  claim start.after_all(moves) is none or start.is_finished_by(moves)

  if made < moves.size { stays_finished(start, moves[..moves.size - 1], made) }
}

// A shade that's darker than everything in the studio is never painted.
pub proof fn too_pale_is_a_dead_end(start: Studio, stroke: Size) {
  require stroke < start.strokes.size and start.has_lost(stroke)
  claim not start.can_be_finished()

  prove every moves: List<Move> { not start.is_finished_by(moves) } by {
    stays_lost(start, stroke, moves)
  }
}

pub spec fn Studio.has_lost(self, stroke: Size) -> Bool {
  stroke < @strokes.size
    and not @strokes[stroke].is_painted
    and @is_too_pale_for(@strokes[stroke].shade)
}

proof fn stays_lost(start: Studio, stroke: Size, moves: [Move]) {
  require start.has_lost(stroke)
  claim if start.after_all(moves) is some(end) { end.has_lost(stroke) }

  move = moves.last() else return
  stays_lost(start, stroke, moves[..moves.size - 1])
  before = start.after_all(moves[..moves.size - 1]) else return
  end = before.after(move) else return
  one_move_stays_lost(before, move, end, stroke)
}

proof fn one_move_stays_lost(before: Studio, move: Move, end: Studio, stroke: Size) {
  require before.has_lost(stroke) and before.allows(move) and end.follows(before, move)
  claim end.has_lost(stroke)

  shade = before.strokes[stroke].shade
  (grains, spoons) = before.source(move)
  prove spoons > 0 and grains * shade.parts < shade.ink * spoons * before.black()
  prove every at, dish in end.dishes { dish.is_paler_than(shade, end.black()) } by {
    blend_is_paler(
      before.dishes[at],
      before.black(),
      dish,
      end.black(),
      before.flow_into(at, move),
      grains,
      spoons,
      shade,
    )
  }
}

// A blend is never darker than the darkest thing that went into it. `flow` spoonfuls come from a
// source that has `grains` in `spoons`, which is the dish itself if the flow is outward.
proof fn blend_is_paler(
  before: Dish,
  black_before: Int,
  after: Dish,
  black: Int,
  flow: Int,
  grains: Int,
  spoons: Int,
  shade: Shade,
) {
  require black_before > 0 and black > 0 and spoons > 0 and before.spoons >= 0 and after.spoons >= 0
  require before.is_paler_than(shade, black_before)
  require if before.spoons == 0 { before.grains.value() == 0 }
  require grains * shade.parts < shade.ink * spoons * black_before
  require if flow < 0 { grains == before.grains.value() and spoons == before.spoons }
  require after.spoons == before.spoons + flow
  require after.grains.value() * spoons * black_before
    == (before.grains.value() * spoons + flow * grains) * black
  claim after.is_paler_than(shade, black)

  dish_gap = shade.ink * before.spoons * black_before - before.grains.value() * shade.parts
  source_gap = shade.ink * spoons * black_before - grains * shade.parts
  gap = shade.ink * after.spoons * black - after.grains.value() * shade.parts
  prove gap * (spoons * black_before) == (dish_gap * spoons + flow * source_gap) * black
  prove after.spoons == 0 or dish_gap * spoons + flow * source_gap > 0
}

// If the dishes and some amount of fresh ink are too little, any way to finish grinds more.
pub proof fn finishing_takes_more(start: Studio, ink: Int, moves: [Move]) {
  require start.is_short_with(ink) and start.is_finished_by(moves)
  claim start.after_all(moves) is some(end) and end.ink_ground > start.ink_ground + ink

  end = start.after_all(moves) else return
  waste_is_never_recovered(start, moves)
  paper_takes_the_need(start.strokes, start.black(), end.strokes, end.black())
  prove end.grains_in_dishes() >= 0

  (top, bottom) = need_of(start.strokes)
  painted = grains_on(end.strokes) * start.black() - grains_on(start.strokes) * end.black()
  ground = end.ink_ground - start.ink_ground
  prove painted <= (start.grains_in_dishes() + ground * start.black()) * end.black()
  more_is_ground(
    painted,
    top,
    bottom,
    start.grains_in_dishes(),
    start.black(),
    end.black(),
    ground,
    ink,
  )
}

proof fn more_is_ground(
  painted: Int,
  top: Int,
  bottom: Int,
  in_dishes: Int,
  black: Int,
  end_black: Int,
  ground: Int,
  ink: Int,
) {
  require bottom > 0 and black > 0 and end_black > 0
  require painted * bottom == top * black * end_black
  require painted <= (in_dishes + ground * black) * end_black
  require (in_dishes + ink * black) * bottom < top * black
  claim ground > ink

  prove top * black * end_black <= (in_dishes + ground * black) * bottom * end_black
}

pub proof fn too_little_is_a_dead_end(start: Studio) {
  require start.is_short_with(start.ink_supplied - start.ink_ground)
  claim not start.can_be_finished()

  prove every moves: List<Move> { not start.is_finished_by(moves) } by {
    if start.is_finished_by(moves) {
      finishing_takes_more(start, start.ink_supplied - start.ink_ground, moves)
      waste_is_never_recovered(start, moves)
    }
  }
}

proof fn waste_is_never_recovered(start: Studio, moves: [Move]) {
  claim if start.after_all(moves) is some(end) {
    end.has_same_brief(start) and end.keeps_waste_of(start)
  }

  move = moves.last() else return
  waste_is_never_recovered(start, moves[..moves.size - 1])
  before = start.after_all(moves[..moves.size - 1]) else return
  end = before.after(move) else return
  keeping_waste_is_transitive(start, before, end)
}

proof fn keeping_waste_is_transitive(first: Studio, second: Studio, third: Studio) {
  require second.keeps_waste_of(first) and third.keeps_waste_of(second)
  claim third.keeps_waste_of(first)
}

// Finishing adds just the unpainted shades' pigment to the paper, whatever the size of a grain.
proof fn paper_takes_the_need(start: [Stroke], black: Int, end: [Stroke], end_black: Int) {
  require start.size == end.size
  require every at, stroke in start { end[at].is_painted and end[at].shade == stroke.shade }
  require every stroke in start { stroke.is_exact(black) }
  require every stroke in end { stroke.is_exact(end_black) }
  claim (grains_on(end) * black - grains_on(start) * end_black) * need_of(start).1
    == need_of(start).0 * black * end_black

  if start.size == 0 { return }
  last = start.size - 1
  paper_takes_the_need(start[..last], black, end[..last], end_black)
  prove grains_on(start) == grains_on(start[..last]) + start[last].grains.value()
  prove grains_on(end) == grains_on(end[..last]) + end[last].grains.value()
  prove start[last].is_exact(black) and end[last].is_exact(end_black)
  if start[last].is_painted {
    painted_alike(start[last], black, end[last], end_black)
  } else {
    prove start[last].grains.value() == 0
  }
}

proof fn painted_alike(start: Stroke, black: Int, end: Stroke, end_black: Int) {
  require start.is_painted and end.is_painted and start.shade == end.shade
  require start.is_exact(black) and end.is_exact(end_black)
  claim end.grains.value() * black == start.grains.value() * end_black
}

spec fn grains_on(strokes: [Stroke]) -> Int { strokes.sum(stroke => stroke.grains.value()) }

spec fn Stroke.is_exact(self, black: Int) -> Bool {
  @grains.value() * @shade.parts == if @is_painted { @shade.ink * black } else { 0 }
}
