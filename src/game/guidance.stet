// What the game remembers of hints and nudges, and how that changes the next one.
part of game

fn Game.nudge(edit self) -> List<Text> {
  advised = nudge.advise(@commission, @moves, @studio)
  with_moves = @has_asked_here and advised is :on_course(_) | :wasteful(_, _)
  @has_asked_here = true
  if with_moves { @was_shown_moves = true }
  advice.word_nudge(@commission, @studio, advised, with_moves)
}

fn Game.hint(edit self) -> List<Text> {
  @hints_given += 1
  outline = advice.outline(@commission, @hints_given - 1)
  if @moves.is_empty() or @studio.is_finished() { return outline }
  outline + ["", "Type nudge for help from where you are."]
}
