// What can be grown, and the facts about each crop that the rules use.
import ./calendar { WeekOfYear }

// Each family is the host of one soil pest, which troubles no other.
pub table Family | pest: Str {
  brassica       | "clubroot"
  nightshade     | "eelworm"
  allium         | "white rot"
  umbel          | "root fly"
  legume         | "foot rot"
  goosefoot      | "beet cyst"
  gourd          | "wilt"
}

pub table Hardiness | description: Str {
  tender            | "Any frost kills it."
  hardy             | "It stands a frost, but a deep freeze kills it."
  tough             | "It stands any winter."
}

pub type Weeks = Int where 1 <= it <= 52

// What a plant takes from the soil in a week of growth. A negative amount is given back.
pub type Appetite = Int where -10 <= it <= 10

pub table Crop | family: Family | hardiness: Hardiness | nitrogen: Appetite | potash: Appetite {
  radish       | :brassica      | :hardy               | 3                  | 3
  cabbage      | :brassica      | :hardy               | 9                  | 4
  kale         | :brassica      | :tough               | 6                  | 3
  broccoli     | :brassica      | :hardy               | 6                  | 3
  potato       | :nightshade    | :tender              | 7                  | 10
  tomato       | :nightshade    | :tender              | 5                  | 10
  onion        | :allium        | :hardy               | 4                  | 5
  leek         | :allium        | :tough               | 6                  | 3
  carrot       | :umbel         | :hardy               | 2                  | 6
  parsnip      | :umbel         | :tough               | 2                  | 4
  pea          | :legume        | :hardy               | -6                 | 3
  bean         | :legume        | :tender              | -6                 | 5
  fava         | :legume        | :hardy               | -6                 | 3
  spinach      | :goosefoot     | :hardy               | 8                  | 2
  beet         | :goosefoot     | :hardy               | 4                  | 6
  zucchini     | :gourd         | :tender              | 8                  | 7
  squash       | :gourd         | :tender              | 8                  | 8
}

pub type Flush = Int where 1 <= it <= 200

// A crop ripens its first flush `ripens` weeks after it's sown, and one more each week until it has
// had them all. It then stands for `stands` weeks, and dies. A perfect flush has `portions`.
pub data Habit { ripens: Weeks, flushes: Weeks = 1, portions: Flush, stands: Weeks }

pub table habit(crop: Crop) -> Habit {
  :radish   => Habit { ripens: 4, portions: 20, stands: 3 }
  :cabbage  => Habit { ripens: 20, portions: 80, stands: 10 }
  :kale     => Habit { ripens: 20, flushes: 14, portions: 5, stands: 2 }
  :broccoli => Habit { ripens: 38, flushes: 6, portions: 10, stands: 2 }
  :potato   => Habit { ripens: 17, portions: 110, stands: 6 }
  :tomato   => Habit { ripens: 11, flushes: 9, portions: 12, stands: 2 }
  :onion    => Habit { ripens: 20, portions: 60, stands: 4 }
  :leek     => Habit { ripens: 24, portions: 60, stands: 18 }
  :carrot   => Habit { ripens: 13, portions: 60, stands: 10 }
  :parsnip  => Habit { ripens: 30, portions: 60, stands: 14 }
  :pea      => Habit { ripens: 12, flushes: 4, portions: 11, stands: 2 }
  :bean     => Habit { ripens: 9, flushes: 8, portions: 10, stands: 2 }
  :fava     => Habit { ripens: 28, flushes: 4, portions: 12, stands: 2 }
  :spinach  => Habit { ripens: 6, flushes: 4, portions: 8, stands: 2 }
  :beet     => Habit { ripens: 11, portions: 50, stands: 8 }
  :zucchini => Habit { ripens: 7, flushes: 12, portions: 14, stands: 2 }
  :squash   => Habit { ripens: 17, portions: 70, stands: 4 }
}

// The age at which the plant dies.
pub fn Habit.lifespan(self) -> Int { @ripens + @flushes - 1 + @stands }

pub table sowing_weeks(crop: Crop) -> (WeekOfYear, WeekOfYear) {
  :radish or :spinach => (1, 28)
  :onion              => (1, 8)
  :pea                => (1, 16)
  :parsnip            => (3, 10)
  :carrot             => (3, 20)
  :cabbage            => (5, 16)
  :beet               => (5, 20)
  :leek               => (7, 16)
  :potato             => (8, 14)
  :kale               => (9, 20)
  :tomato or :squash  => (10, 15)
  :bean or :zucchini  => (10, 18)
  :broccoli           => (14, 20)
  :fava               => (31, 37)
}

pub fn Crop.can_be_sown(self, week: WeekOfYear) -> Bool {
  (first, last) = sowing_weeks(self)
  first <= week <= last
}

// How long a crop is good for, counting the week in which it's picked.
pub table fresh_weeks(crop: Crop) -> Weeks {
  :pea or :fava or :spinach => 1
  :kale or :broccoli or :tomato or :bean or :zucchini => 2
  :radish                   => 2
  :leek or :parsnip         => 3
  :carrot or :beet          => 4
  :cabbage                  => 5
  :potato or :squash        => 18
  :onion                    => 24
}

// How long the preserve is good for, counting the week in which it's made.
pub table Preserve | weeks: Weeks {
  clamped          | 20
  pickled          | 26
  salted           | 26
  bottled          | 40
  dried            | 44
}

pub table preserve_for(crop: Crop) -> Preserve? {
  :carrot or :parsnip                     => :clamped
  :radish or :beet or :zucchini           => :pickled
  :cabbage or :bean                       => :salted
  :tomato                                 => :bottled
  :pea or :fava                           => :dried
  :kale or :broccoli or :spinach or :leek => none
  :potato or :onion or :squash            => none
}

// Preserving never shortens the life of food.
claim every crop: Crop {
  if preserve_for(crop) is some(preserve) { preserve.weeks > fresh_weeks(crop) }
}

expect Crop.onion.can_be_sown(each(1, 8)) and not Crop.onion.can_be_sown(each(9, 52))
