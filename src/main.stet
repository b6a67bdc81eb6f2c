// Eight Vegetable Beds: a game that reads and prints whole lines.
import ./almanac

fn main() -> u8 {
  Console.print(almanac.overview())
  0
}
