// Puts the state of the studio into words.
import unicode
import ./commission { Commission, replay }
import ./fraction { Fraction }
import ./notation { letter }
import ./studio { Dish, Refusal, Studio }

fn spoonfuls(count: Int) -> Text { count.with_noun("spoonful") }

pub fn painting(commission: Commission, studio: Studio) -> List<Text> {
  commission.scene.draw(studio.strokes.map(stroke => stroke.is_painted)).map(row => "  {row}")
}

pub fn table_top(commission: Commission, studio: Studio) -> List<Text> {
  var lines = List<Text>()
  widest = studio.dishes.map(dish => dish.capacity).max() else panic("there's always a dish")
  for at, dish in studio.dishes {
    lines.push(
      "  Dish {letter(at)}    {drawing(studio, dish)}{" ".repeat(widest - dish.capacity)}  {contents(commission, studio, at)}"
    )
  }

  var wanted = List<Text>()
  for at, stroke in studio.strokes {
    if not stroke.is_painted { wanted.push(stroke_name(commission, at)) }
  }

  ledger = studio.ledger()
  lines + [
    "  To paint  {wanted.join(", ")}",
    "  Inkstick  {studio.ink_left()} of {spoonfuls(studio.ink_supplied)} left",
    "  Pigment   {studio.ink_ground} ground = {ledger.in_dishes} in dishes + {ledger.on_paper} on paper + {ledger.wasted} in the waste jar",
  ]
}

// Names a part of the picture with its shade, as in "pine 1/2".
pub fn stroke_name(commission: Commission, stroke: Size) -> Text {
  "{commission.scene.parts[stroke]} {commission.brief.shades[stroke].strength()}"
}

fn drawing(studio: Studio, dish: Dish) -> Text {
  liquid = if studio.strength(dish) is some(strength) {
    mark_for(strength).repeat(dish.spoons)
  } else {
    ""
  }

  "[{liquid}{" ".repeat(dish.room())}]"
}

fn mark_for(strength: Fraction) -> Str {
  if strength == Fraction.of(0) { return "~" }
  if strength.is_below(Fraction.of(1, 4)) { return "░" }
  if strength.is_below(Fraction.of(1, 2)) { return "▒" }
  if strength.is_below(Fraction.of(1)) { "▓" } else { "█" }
}

fn contents(commission: Commission, studio: Studio, at: Size) -> Text {
  dish = studio.dishes[at]
  level = "{dish.spoons} of {dish.capacity}"
  strength = studio.strength(dish) else return "{level}, empty"
  if strength == Fraction.of(0) { return "{level}, clear water" }

  stroke = studio.stroke_for(at) else return "{level}, strength {strength}"
  "{level}, strength {strength}  <- ready for the {commission.scene.parts[stroke]}"
}

pub fn explain(commission: Commission, studio: Studio, refusal: Refusal) -> Text {
  match refusal {
    :no_such_dish(dish) => "there's no dish {letter(dish)}."
    :same_dish => "a dish can't be poured into itself."
    :too_little_ink if studio.ink_left() == 0 => "the inkstick is gone."
    :too_little_ink => "the inkstick will make only {spoonfuls(studio.ink_left())} more."
    :too_little_room(dish) if studio.dishes[dish].room() == 0 => "{letter(dish)} is full."
    :too_little_room(dish) =>
      "{letter(dish)} has room for only {spoonfuls(studio.dishes[dish].room())}."
    :too_little_mixture(dish) if studio.dishes[dish].spoons == 0 => "{letter(dish)} is empty."
    :too_little_mixture(dish) => "{letter(dish)} has only {spoonfuls(studio.dishes[dish].spoons)}."
    :no_match(dish) => explain_mismatch(commission, studio, dish)
  }
}

fn explain_mismatch(commission: Commission, studio: Studio, dish: Size) -> Text {
  strength = studio.strength(studio.dishes[dish]) else panic("an empty dish has its own refusal")
  var nearest: (Size, Fraction)? = none
  for at, stroke in studio.strokes {
    gap = stroke.shade.strength().distance_to(strength)
    if stroke.is_painted or (nearest is some((_, least)) and not gap.is_below(least)) { continue }
    nearest = (at, gap)
  }

  (stroke, miss) = nearest else panic("a finished painting takes no moves")
  fault = if strength.is_below(studio.strokes[stroke].shade.strength()) { "pale" } else { "dark" }
  "{letter(dish)} is {strength}, which is {miss} too {fault} for the {stroke_name(commission, stroke)}."
}

// Sets a finished painting beside the recipe's.
pub fn verdict(
  commission: Commission,
  yours: Studio,
  move_count: Int,
  was_shown_moves: Bool,
) -> List<Text> {
  recipe = replay(commission.brief, commission.recipe) catch _ { panic("every recipe was checked") }
  (your_ledger, recipe_ledger) = (yours.ledger(), recipe.ledger())
  rows: List<List<Text>> = [
    ["", "You", "Recipe"],
    ["Ink ground", "{yours.ink_ground}", "{recipe.ink_ground}"],
    ["  on paper", "{your_ledger.on_paper}", "{recipe_ledger.on_paper}"],
    ["  in dishes", "{your_ledger.in_dishes}", "{recipe_ledger.in_dishes}"],
    ["  in the waste jar", "{your_ledger.wasted}", "{recipe_ledger.wasted}"],
    ["Moves", "{move_count}", "{commission.recipe.size}"],
  ]

  extra_ink = yours.ink_ground - recipe.ink_ground
  judgment = if extra_ink > 0 {
    "You ground {spoonfuls(extra_ink)} more than the recipe. Could the leftovers have gone further?"
  } else if move_count < commission.recipe.size and not was_shown_moves {
    "You ground no more than the recipe, and took fewer moves. The pupil outdoes the master."
  } else {
    "You ground no more than the recipe. It can't be done with less."
  }

  unicode.format_table(rows, [:left, :right, :right]).lines().map(row => "  {row}") + ["", judgment]
}
