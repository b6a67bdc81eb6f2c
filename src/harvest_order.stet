// The order in which `harvest` by itself picks the beds, and the proof that no other saves more.
import ./bed { BedNumber }
import ./game { Game, basket_size }

// The ripe beds, beginning with the one where a basket saves the most. Ties go to the lowest bed.
pub fn ripe_beds_by_risk(game: Game) -> List<BedNumber> {
  claim every index in 0..8 {
    result.count(number => number == index + 1) == Int(game.beds[index].ripe() > 0)
  }

  claim result.sorted((a, b) => {
    basket_saves(game, a) > basket_saves(game, b)
      or (basket_saves(game, a) == basket_saves(game, b) and a < b)
  })

  // No choice of ripe beds that there's time for saves more than the first of these do.
  claim every is_chosen: [Bool; 8] {
    chosen = result.filter(number => is_chosen[number - 1])
    if chosen.size <= game.hours_left {
      baskets_save(game, chosen) <= baskets_save(game, result[..min(game.hours_left, result.size)])
    }
  } by {
    first_beds_save_most(game, result, is_chosen, game.hours_left)
  }

  weather = game.weather()
  savings = game.beds.map(bed => min(bed.at_risk(weather), basket_size))
  game.numbers_where(bed => bed.ripe() > 0).sorted_by(number => (-savings[number - 1], number))
}

spec fn basket_saves(game: Game, number: BedNumber) -> Int {
  min(game.bed(number).at_risk(game.weather()), 20)
}

spec fn baskets_save(game: Game, numbers: [BedNumber]) -> Int {
  numbers.sum(number => basket_saves(game, number))
}

proof fn first_beds_save_most(game: Game, order: [BedNumber], is_chosen: [Bool; 8], hours: Int) {
  require order.sorted((a, b) => basket_saves(game, a) > basket_saves(game, b))
  claim if order.filter(number => is_chosen[number - 1]).size <= hours {
    baskets_save(game, order.filter(number => is_chosen[number - 1]))
      <= baskets_save(game, order[..min(hours, order.size)])
  }

  if order.last() is some(last) {
    first_beds_save_most(game, order[..order.size - 1], is_chosen, hours - Int(is_chosen[last - 1]))
  }
}
