import ./fraction { Fraction }
import ./palette { Palette, Tone, water }

// No two formulas make the same of these, so only stages that do just the same end alike.
const denominators = [1_000_003, 2_000_003, 3_000_017]

// What a stage paints with, and what it leaves.
data Outcome { painted: Tone, leaves: Tray<Tone> }

type Bench { capacities: List<Int>, choices: List<Move>, palette: Palette, start: Tray<Tone> }

fn Bench.new(capacities: [Int], picks: [u8; max_dishes], ink_left: u8) -> Bench {
  strengths = denominators.map(bottom => Fraction.of(700_001, bottom))
  var palette = Palette(strengths, 5, max_other_moves)
  var start = Tray { mixtures: [water; max_dishes], spoons: [0; max_dishes], ink_left }
  for dish, capacity in capacities {
    start.spoons[dish] = u8(picks[dish] % (capacity + 1))
    if start.spoons[dish] > 0 { start.mixtures[dish] = palette.tone_of(strengths[dish]) }
  }

  Bench { capacities, choices: every_move(capacities), palette, start }
}

// Tries every list of moves, shortest first, and keeps the first to have each outcome.
fn Bench.plain_stages(edit self) -> Map<Outcome, List<u8>> {
  var found = Map<Outcome, List<u8>>(), begun: List<(Tray<Tone>, List<u8>)> = [(@start, [])]
  for _ in 0..=max_other_moves {
    for (tray, made) in replace(edit begun, []) {
      for choice, move in @choices {
        if made.size == max_other_moves and move is not :paint(_) { continue }

        leaves = tray.after(move, @capacities, edit @palette) else continue
        if move is :paint(dish) {
          outcome = Outcome { painted: tray.mixtures[dish], leaves }
          if not found.has(outcome) { found[outcome] = made + [u8(choice)] }
        } else {
          begun.push((leaves, made + [u8(choice)]))
        }
      }
    }
  }

  found
}

fn Bench.outcome(edit self, stage: Stage) -> Outcome {
  var outcome = Outcome { painted: water, leaves: @start }
  for choice in stage.choices[..stage.size] {
    move = @choices[choice]
    if move is :paint(dish) { outcome.painted = outcome.leaves.mixtures[dish] }
    outcome.leaves = outcome.leaves.after(move, @capacities, edit @palette) else panic("refused")
  }

  outcome
}

// The estimates add up a dozen of these, so each has to be well within `rounding`.
fn Bench.expect_darkness(self, darkness: Darkness, tone: Tone) {
  expect (@palette.darkness(tone) - darkness).abs() < rounding / 30.0
}

const dish_sets: List<List<Int>> = [[2, 3], [4, 5], [2, 3, 5], [3, 3, 4]]

test "a repertoire has the best stage for every outcome, in order" (picks: [u8; 3], ink: u8) {
  var bench = Bench(dish_sets[each(0..dish_sets.size)], picks, ink % 5)
  repertoire = Repertoire(bench.start.spoons, bench.start.ink_left, bench.capacities, bench.choices)
  listed = repertoire.stages.flat_map(stages => copy stages).sorted_by(stage => stage.rank)
  expect listed.map(stage => copy stage.choices[..stage.size]) == bench.plain_stages().values()
}

test "a stage's formulas tell what its moves make" (picks: [u8; 3], ink: u8) {
  var bench = Bench(dish_sets[each(0..dish_sets.size)], picks, ink % 5)
  repertoire = Repertoire(bench.start.spoons, bench.start.ink_left, bench.capacities, bench.choices)
  var held = [Darkness(0); max_dishes]
  for dish, tone in bench.start.mixtures { held[dish] = bench.palette.darkness(tone) }

  made = repertoire.darknesses(held)
  expect not repertoire.may_make(0.999, held)
  for at, stages in repertoire.stages {
    expect stages.is_empty() or repertoire.may_make(made[at], held)
    for stage in stages {
      Outcome { painted, leaves } = bench.outcome(stage)
      bench.expect_darkness(made[at], painted)
      expect stage.leaves.spoons == leaves.spoons and stage.leaves.ink_left == leaves.ink_left
      for dish, tone in leaves.mixtures {
        bench.expect_darkness(made[stage.leaves.mixtures[dish]], tone)
      }
    }
  }
}
