// Undo and restart, alone on a line or with moves after them.
part of game

// Takes the moves back, and returns one line that says so.
fn Game.go_back(edit self, retreat: Retreat) -> Text {
  claim succeeds == ((old self).moves_kept(retreat) >= 0)
  claim if succeeds {
    @has_moves(old self, (old @moves)[..(old self).moves_kept(retreat)])
  } else {
    identical(self, old self)
  }

  taken_back = @moves.split_off(@moves.size - @count_to_take_back(retreat))
  @studio = replay(@commission.brief, @moves) catch _ { panic("these moves were allowed before") }
  @has_asked_here = false
  match retreat {
    :undo(_) => "You take back: {notation.write_moves(taken_back)}"
    :restart => "You start again."
  }
}

fn Game.count_to_take_back(self, retreat: Retreat) -> Int {
  :undo(count) = retreat else return @moves.size
  if @moves.is_empty() {
    fail RefusedLine { explanation: ["There's no move to take back."] }
  }

  if count > @moves.size {
    fail RefusedLine { explanation: ["You haven't made that many moves."] }
  }

  count
}

// With no moves after it to show the table, a retreat shows it itself.
fn Game.go_back_and_show(edit self, retreat: Retreat) -> List<Text> {
  report = @go_back(retreat)
  match retreat {
    :undo(_) => [report, ""] + @status()
    :restart => @look()
  }
}

// A refused line has to cost nothing, and there's no redo. So this works on a copy, and keeps it
// only if the moves are made too.
fn Game.go_back_and_on(edit self, retreat: Retreat, chain: Chain) -> List<Text> {
  claim succeeds == (chain is :moves(moves) and (old self).goes_on_after(retreat, moves))
  claim if fails { identical(self, old self) }
  claim if fails RefusedLine { explanation } and (old self).moves_kept(retreat) >= 0 {
    owns_up(explanation)
  }

  claim if succeeds and chain is :moves(moves) {
    @has_moves(old self, (old @moves)[..(old self).moves_kept(retreat)] + moves)
  }

  var trial = self
  report = trial.go_back(retreat)
  reply = trial.go_on(chain) catch refused {
    fail RefusedLine { explanation: refused.explanation + ["Nothing was taken back."] }
  }

  self = trial
  [report, ""] + reply
}
