// The dishes and the inkstick, in a form that's far cheaper to copy and compare than a studio.
import ./limits { max_dishes }
import ./palette { Mixer, Tone, black, water }
import ./studio { Move }

// An empty dish has the tone of water. This fits in 16 bytes, which makes it quick to hash.
pub data Tray { tones: [Tone; max_dishes], spoons: [u8; max_dishes], ink_left: u8 }

// These are the studio's rules again. Returns none if the move would be refused, except that any
// dish with a spoonful in it may paint, since a tray knows nothing of the shades.
pub fn Tray.after(self, move: Move, capacities: [Int], edit mixer: any Mixer) -> Tray? {
  var next = self
  match move {
    :grind(dish, spoons) => {
      if spoons > @ink_left or spoons > @room(dish, capacities) { return none }
      next.ink_left -= u8(spoons)
      next.fill(dish, u8(spoons), black, edit mixer)
    }
    :water(dish, spoons) => {
      if spoons > @room(dish, capacities) { return none }
      next.fill(dish, u8(spoons), water, edit mixer)
    }
    :pour(from, to, spoons) => {
      if spoons > @spoons[from] or spoons > @room(to, capacities) { return none }
      next.fill(to, u8(spoons), @tones[from], edit mixer)
      next.draw(from, u8(spoons))
    }
    :paint(dish) => {
      if @spoons[dish] == 0 { return none }
      next.draw(dish, 1)
    }
    :discard(dish, amount) => {
      if (amount else 1) > @spoons[dish] { return none }
      next.draw(dish, u8(amount else @spoons[dish]))
    }
  }

  next
}

fn Tray.room(self, dish: Size, capacities: [Int]) -> Int { capacities[dish] - @spoons[dish] }

fn Tray.fill(edit self, dish: Size, spoons: u8, tone: Tone, edit mixer: any Mixer) {
  @tones[dish] = mixer.blend(@tones[dish], @spoons[dish], tone, spoons)
  @spoons[dish] += spoons
}

fn Tray.draw(edit self, dish: Size, spoons: u8) {
  @spoons[dish] -= spoons
  if @spoons[dish] == 0 { @tones[dish] = water }
}

// Swapping the contents of two dishes of the same size makes a tray no easier and no harder.
pub fn Tray.with_twins_in_order(take self, capacities: [Int]) -> Tray {
  for at in 1..capacities.size {
    if capacities[at - 1] == capacities[at]
        and (@tones[at], @spoons[at]) < (@tones[at - 1], @spoons[at - 1]) {
      @tones.swap(at - 1, at)
      @spoons.swap(at - 1, at)
    }
  }

  self
}
