expect parse("sow pea 3 4") == :work([:sow(3, :pea), :sow(4, :pea)])
expect parse("  Sow 8   POTATOES ") == :work([:sow(8, :potato)])
expect parse("harvest 1 1") == :work([:harvest(1), :harvest(1)])
expect parse("harvest") == :harvest_all
expect parse("weed 2") == :work([:weed(2)]) and parse("clear 2") == :work([:clear(2)])
expect parse("compost 2") == :work([:compost(2)])
expect parse("preserve beans beet") == :work([:preserve(:bean), :preserve(:beet)])
expect parse("give leeks") == :work([:give(:leek, none)])
expect parse("give leeks 5") == :work([:give(:leek, 5)])
expect parse("give leeks 500") == :work([:give(:leek, 500)])
expect parse("n") == :next(1) and parse("next 6") == :next(6)
expect parse("") == :look and parse("look 5") == :inspect(5)
expect parse("notebook 2") == :notebook(2)
expect parse("plan") == :look_ahead(none) and parse("Plan LEEKS 3 52") == :pencil_in(:leek, 3, 52)
expect parse(each("plan like 2", "PLAN LIKE 2")) == :look_ahead(2)
expect parse("unplan leek 3") == :rub_out(:leek, 3)

expect parse(each("dance", "plan_like 1", "like 1")) fails :unknown_verb
expect parse("sow peanuts 1") fails :unknown_crop
expect parse(each("weed 0", "weed 1 9", "look -1", "harvest kale", "sow pea 9")) fails :no_such_bed
expect parse(each("sow", "sow pea", "sow 1 2", "sow pea bean 1")) fails :usage(:sow)
expect parse(each("next 0", "next -1", "next 99999999999999999999")) fails :usage(:next)
expect parse(each("give pea 0", "give pea all")) fails :usage(:give)
expect parse(each("plan lettuce 3 8", "unplan lettuce 3")) fails :unknown_crop
expect parse(each("plan leek 9 8", "unplan leek 0")) fails :no_such_bed

expect parse(
  each("plan leek 3", "plan leek 3 0", "plan leek 3 53", "plan leek 3 may")
) fails :usage(:plan)

expect parse(each("plan 1", "plan likes 1", "plan 1 like")) fails :usage(:plan)

expect parse("plan like {each("", "0", "-1", "1.5", "leek", "1 2", "1 2 3")}") fails :usage(
  :plan_like
)

expect Mistake.usage(:plan).message() == "Type it like this: plan [CROP BED WEEK]"
expect Mistake.usage(:plan_like).message() == "Type it like this: plan like YEAR"
expect parse(each("unplan", "unplan leek", "unplan leek 3 8")) fails :usage(:unplan)

test "each crop is known by its own name" {
  crop = each(Crop.all)
  expect parse("almanac {crop.name}") == :almanac(crop)
}

test "no line makes the reader panic" (verb: Verb, rest: Text) {
  _ = parse("{verb.name.replace("_", " ")} {rest}") catch _ { Command.help }
}
