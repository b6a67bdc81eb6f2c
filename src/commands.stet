// Reads a line that the player typed.
import ./bed { BedNumber }
import ./calendar { WeekOfYear }
import ./crops { Crop }
import ./game { Count, Job }

pub type Command =
  | work(List<Job>)
  | harvest_all
  | next(weeks: Count)
  | pencil_in(Crop, BedNumber, WeekOfYear)
  | rub_out(Crop, BedNumber)
  | look_ahead(like_year: Count?)
  | look
  | inspect(BedNumber)
  | soil
  | larder
  | almanac(Crop?)
  | notebook(year: Count?)
  | help
  | quit

pub type Mistake = unknown_verb | unknown_crop | no_such_bed | usage(Verb)

// The rows of the help, in order.
pub table Verb | usage: Str             | purpose: Str {
  sow          | "sow CROP BED..."      | "sow an empty bed (1 hour, or 2 if it's overgrown)"
  weed         | "weed BED..."          | "pull the weeds (1 hour, or 2 if it's overgrown)"
  compost      | "compost BED..."       | "spread a barrow of compost (1 hour)"
  harvest      | "harvest [BED...]"     | "pick a basket (1 hour); by itself, from each ripe bed"
  clear        | "clear BED..."         | "pull up a crop and compost it (1 hour)"
  preserve     | "preserve CROP..."     | "preserve a batch, so that it keeps for months (1 hour)"
  give         | "give CROP [N]"        | "give a neighbor N portions, or all that's fresh"
  next         | "next [N]"             | "let a week pass, or up to N if nothing needs you"
  plan         | "plan [CROP BED WEEK]" | "pencil in a sowing; by itself, see the year ahead"
  plan_like    | "plan like YEAR"       | "see the year ahead in the weather that you had in YEAR"
  unplan       | "unplan CROP BED"      | "rub out a sowing that you penciled in"
  look         | "look [BED]"           | "see the garden, or one bed and its history"
  soil         | "soil"                 | "compare the beds' nutrients, weed seeds and pests"
  larder       | "larder"               | "see what's stored, and how long it will last"
  almanac      | "almanac [CROP]"       | "read about the crops"
  notebook     | "notebook [YEAR]"      | "read a year's gluts, gaps and bed histories"
  help         | "help"                 | "see this list"
  quit         | "quit"                 | "leave the garden"
}

fn parse_crop(word: Str) -> Crop {
  Crop.all.first_where(crop => word.strip_prefix(crop.name) is some("" | "s" | "es"))
    else fail Mistake.unknown_crop
}

fn parse_bed(word: Str) -> BedNumber {
  number = word.to_int() else fail Mistake.no_such_bed
  BedNumber.of(number) else fail Mistake.no_such_bed
}

fn parse_count(verb: Verb, word: Str) -> Count {
  number = word.to_int() else fail Mistake.usage(verb)
  Count.of(number) else fail Mistake.usage(verb)
}

fn parse_week(word: Str) -> WeekOfYear {
  number = word.to_int() else fail Mistake.usage(:plan)
  WeekOfYear.of(number) else fail Mistake.usage(:plan)
}

fn for_each_bed(words: [Str], job: fn(BedNumber) -> Job) -> Command {
  :work(words.map(word => job(parse_bed(word))))
}

// The crop may come before the beds or after them.
fn parse_sowing(words: [Str]) -> Command {
  [name] = words.filter(word => word.to_int() is none) else fail Mistake.usage(:sow)
  crop = parse_crop(name)
  for_each_bed(words.filter(word => word != name), bed => :sow(bed, crop))
}

// Returns the verb that the words begin with, and its operands. An empty line looks at the garden.
fn parse_verb(words: [Str]) -> (Verb, [Str]) {
  match words {
    [] => (:look, words)
    ["n", ..] => (:next, words[1..])
    ["plan", "like", ..] => (:plan_like, words[2..])
    [word, ..] if Verb.from_name(word) is some(verb) and verb != :plan_like => (verb, words[1..])
    else => fail Mistake.unknown_verb
  }
}

pub fn parse(line: Str) -> Command {
  lowered = line.lower_ascii()
  words = lowered.words().list()
  (verb, operands) = parse_verb(words)
  match (verb, operands) {
    (:sow, [_, _, ..]) => parse_sowing(operands)
    (:weed, [_, ..]) => for_each_bed(operands, bed => :weed(bed))
    (:compost, [_, ..]) => for_each_bed(operands, bed => :compost(bed))
    (:harvest, []) => :harvest_all
    (:harvest, _) => for_each_bed(operands, bed => :harvest(bed))
    (:clear, [_, ..]) => for_each_bed(operands, bed => :clear(bed))
    (:preserve, [_, ..]) => :work(operands.map(word => Job.preserve(parse_crop(word))))
    (:give, [crop]) => :work([:give(parse_crop(crop), none)])
    (:give, [crop, count]) => :work([:give(parse_crop(crop), parse_count(verb, count))])
    (:next, []) => :next(1)
    (:next, [weeks]) => :next(parse_count(verb, weeks))
    (:plan, []) => :look_ahead(none)
    (:plan_like, [year]) => :look_ahead(parse_count(verb, year))
    (:plan, [crop, bed, week]) => :pencil_in(parse_crop(crop), parse_bed(bed), parse_week(week))
    (:unplan, [crop, bed]) => :rub_out(parse_crop(crop), parse_bed(bed))
    (:look, []) => :look
    (:look, [bed]) => :inspect(parse_bed(bed))
    (:soil, []) => :soil
    (:larder, []) => :larder
    (:almanac, []) => :almanac(none)
    (:almanac, [crop]) => :almanac(parse_crop(crop))
    (:notebook, []) => :notebook(none)
    (:notebook, [year]) => :notebook(parse_count(verb, year))
    (:help, _) => :help
    (:quit, []) => :quit
    else => fail Mistake.usage(verb)
  }
}

pub fn Mistake.message(self) -> Text {
  match self {
    :unknown_verb => "That isn't a command. For the list, type: help"
    :unknown_crop => "That isn't a crop. For the list, type: almanac"
    :no_such_bed => "The beds are numbered 1 to 8."
    :usage(verb) => "Type it like this: {verb.usage}"
  }
}
