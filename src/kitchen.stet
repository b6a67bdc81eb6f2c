// Turns the portions that the larder served into dinners, two portions to each, and names them.
import ./crops { Crop }
import ./larder { Portion }

pub data Dinner { main: Portion, side: Portion? }

// Pairs the first half of the portions with the second, so that most dinners mix two crops.
pub fn dinners(served: [Portion]) -> List<Dinner> {
  // Each portion is in exactly one dinner.
  claim result.size == served.size.ceil_div(2)
  claim every at, dinner in result {
    dinner.main == served[at] and dinner.side == served.get(result.size + at)
  }

  count = served.size.ceil_div(2)
  List.filled_by(count, at => Dinner { main: served[at], side: served.get(count + at) })
}

pub fn ingredient(portion: Portion) -> Text {
  if portion.preserve is some(preserve) {
    "{preserve.name} {portion.crop.name}"
  } else {
    "{portion.crop.name}"
  }
}

table plain_dish(crop: Crop, is_preserved: Bool) -> Str {
  :radish   | false => "radishes with butter"
  :radish   | true  => "pickled radishes on rice"
  :cabbage  | false => "stuffed cabbage"
  :cabbage  | true  => "sauerkraut"
  :kale     | _     => "kale with garlic"
  :broccoli | _     => "broccoli with lemon"
  :potato   | _     => "baked potatoes"
  :tomato   | false => "tomato salad"
  :tomato   | true  => "pasta with bottled tomatoes"
  :onion    | _     => "onion soup"
  :leek     | _     => "leek pie"
  :carrot   | _     => "glazed carrots"
  :parsnip  | _     => "roast parsnips"
  :pea      | false => "peas with mint"
  :pea      | true  => "pease pudding"
  :bean     | false => "buttered beans"
  :bean     | true  => "salt bean stew"
  :fava     | false => "favas on toast"
  :fava     | true  => "falafel"
  :spinach  | _     => "spinach omelette"
  :beet     | false => "roast beets"
  :beet     | true  => "pickled beets on rye"
  :zucchini | false => "zucchini fritters"
  :zucchini | true  => "zucchini relish on toast"
  :squash   | _     => "squash soup"
}

table classic(first: Crop, second: Crop) -> Str? {
  :cabbage or :kale | :potato   => "colcannon"
  :cabbage          | :beet     => "borscht"
  :cabbage          | :carrot   => "coleslaw"
  :tomato           | :zucchini => "ratatouille"
  :tomato           | :bean     => "minestrone"
  :spinach          | :potato   => "saag aloo"
  :onion            | :potato   => "Spanish omelette"
  :leek             | :potato   => "leek and potato soup"
  _                 | _         => none
}

table style(crop: Crop) -> Str {
  :radish or :spinach or :beet => "salad"
  :cabbage or :broccoli        => "stir-fry"
  :kale or :carrot or :parsnip => "stew"
  :potato                      => "hash"
  :tomato or :zucchini         => "pasta"
  :onion or :leek              => "tart"
  :pea or :fava                => "risotto"
  :bean or :squash             => "curry"
}

pub fn Dinner.name(self) -> Text {
  side = @side else @main
  if side.crop == @main.crop { return plain_dish(side.crop, @main.preserve is not none) }
  if (classic(@main.crop, side.crop) else classic(side.crop, @main.crop)) is some(name) {
    return name
  }

  "{@main.crop.name} and {side.crop.name} {style(side.crop)}"
}

// Such as "colcannon (4), baked potatoes (3)".
pub fn menu(served: [Portion]) -> Text {
  var counts = Map<Text, Int>()
  for dinner in dinners(served) { counts.increment(dinner.name()) }
  counts.map((name, count) => if count == 1 { name } else { "{name} ({count})" }).join(", ")
}

test "the menu mixes what was served" {
  kale = Portion { crop: :kale, good_through: 1 }
  potato = Portion { crop: :potato, good_through: 9 }
  pea = Portion { crop: :pea, good_through: 30, preserve: :dried }
  expect menu([]) == ""
  expect menu([kale]) == "kale with garlic"
  expect menu([potato, kale]) == "colcannon"
  expect menu(List.filled(4, kale) + List.filled(10, potato)) == "colcannon (4), baked potatoes (3)"
  expect menu([potato, pea, pea]) == "potato and pea risotto, pease pudding"
}
