// The dishes and the inkstick, in a form that's far cheaper to copy and compare than a studio.
import ./limits { max_dishes }
import ./studio { Move }

// Whatever gives each mixture a name, and can tell what two of them make. A palette names them by
// their tones, and a repertoire by their formulas.
pub trait Mixer<Mixture> {
  const water: Mixture
  const black: Mixture
  blend(edit self, first: Mixture, first_spoons: u8, second: Mixture, second_spoons: u8) -> Mixture
}

// An empty dish's mixture is water. This fits in 16 bytes, which makes it quick to hash, so long as
// a mixture's name is a plain u32. With distinct types for them, easy nudges took a third longer.
pub data Tray<Mixture> { mixtures: [Mixture; max_dishes], spoons: [u8; max_dishes], ink_left: u8 }

// These are the studio's rules again. Returns none if the move would be refused, except that any
// dish with a spoonful in it may paint, since a tray knows nothing of the shades.
pub fn Tray.after<Mixture: Plain, M: Mixer<Mixture>>(
  self,
  move: Move,
  capacities: [Int],
  edit mixer: M,
) -> Tray<Mixture>? {
  var next = self
  match move {
    :grind(dish, spoons) => {
      if spoons > @ink_left or spoons > @room(dish, capacities) { return none }
      next.ink_left -= u8(spoons)
      next.fill(dish, u8(spoons), M.black, edit mixer)
    }
    :water(dish, spoons) => {
      if spoons > @room(dish, capacities) { return none }
      next.fill(dish, u8(spoons), M.water, edit mixer)
    }
    :pour(from, to, spoons) => {
      if spoons > @spoons[from] or spoons > @room(to, capacities) { return none }
      next.fill(to, u8(spoons), @mixtures[from], edit mixer)
      next.draw(from, u8(spoons), M.water)
    }
    :paint(dish) => {
      if @spoons[dish] == 0 { return none }
      next.draw(dish, 1, M.water)
    }
    :discard(dish, amount) => {
      if (amount else 1) > @spoons[dish] { return none }
      next.draw(dish, u8(amount else @spoons[dish]), M.water)
    }
  }

  next
}

fn Tray.room(self, dish: Size, capacities: [Int]) -> Int { capacities[dish] - @spoons[dish] }

fn Tray.fill<Mixture: Plain>(
  edit self,
  dish: Size,
  spoons: u8,
  mixture: Mixture,
  edit mixer: any Mixer<Mixture>,
) {
  @mixtures[dish] = mixer.blend(@mixtures[dish], @spoons[dish], mixture, spoons)
  @spoons[dish] += spoons
}

fn Tray.draw<Mixture: Plain>(edit self, dish: Size, spoons: u8, water: Mixture) {
  @spoons[dish] -= spoons
  if @spoons[dish] == 0 { @mixtures[dish] = water }
}

// Swapping the contents of two dishes of the same size makes a tray no easier and no harder.
pub fn Tray.with_twins_in_order<Mixture: Plain + Ordered>(
  take self,
  capacities: [Int],
) -> Tray<Mixture> {
  for at in 1..capacities.size {
    if capacities[at - 1] == capacities[at]
        and (@mixtures[at], @spoons[at]) < (@mixtures[at - 1], @spoons[at - 1]) {
      @mixtures.swap(at - 1, at)
      @spoons.swap(at - 1, at)
    }
  }

  self
}
