import ./events { Happening }
import ./samples { family }
import ./storm_time { Minute }

fn at(minute: Minute, what: Happening) -> Event { Event { minute, what } }

test "a megaphone is heard in its own village, but not at outlying houses" {
  expect is_persuaded(family(0, 1), [at(0, :megaphone(0, 0))])
  expect not is_persuaded(family(0, 1), [at(0, :megaphone(0, 1))])
  outlying = Household { ..family(0, 1), is_outlying: true }
  expect not is_persuaded(outlying, [at(0, :megaphone(0, 0))])
  expect is_persuaded(outlying, [at(0, :warned(0, 0))])
}

test "a warning weighs as many flags as were flying, and two more at the door" {
  (minute, flags) = each((0, 1), (110, 1), (120, 2), (290, 2), (300, 3), (470, 3))
  expect mind_of(family(0, 6), [at(minute, :megaphone(0, 0))]).warning == flags
  expect mind_of(family(0, 6), [at(minute, :warned(0, 0))]).warning == flags + 2
  expect mind_of(family(0, 6), [at(minute, :warned(0, 1))]).warning == 0
}

test "only the strongest warning counts" {
  log = [at(0, :warned(0, 0)), at(10, :warned(1, 0)), at(120, :megaphone(0, 0))]
  expect mind_of(family(0, 6), log).warning == 3
}

test "a household follows the neighbors that it trusts, and no others" {
  watcher = Household { ..family(0, 4), trusts: [1, 2] }
  expect not is_persuaded(watcher, [at(0, :left(1, 0)), at(0, :left(3, 0)), at(0, :left(4, 0))])
  expect is_persuaded(watcher, [at(0, :left(1, 0)), at(0, :left(2, 0))])
}

test "livestock hold a household back until its own have been moved" {
  (livestock, weight) = each((Livestock.no_animals, 0), (Livestock.goats, 1), (Livestock.cattle, 3))
  farm = Household { ..family(0, 1), livestock }
  expect mind_of(farm, [at(0, :livestock_moved(0, 1))]).weigh(farm).livestock == weight
  expect mind_of(farm, [at(0, :livestock_moved(0, 0))]).weigh(farm).livestock == 0
}

test "relatives phone as they leave, but after hour 4 someone has to bring word" {
  kin = Household { ..family(0, 1), relatives: some(5) }
  expect mind_of(kin, []).weigh(kin).relatives == 2
  expect mind_of(kin, [at(230, :left(5, 1))]).weigh(kin).relatives == 0
  expect mind_of(kin, [at(230, :left(6, 1))]).weigh(kin).relatives == 2
  expect mind_of(kin, [at(240, :left(5, 1))]).weigh(kin).relatives == 2
  expect mind_of(kin, [at(250, :told_relatives_left(0, 0))]).weigh(kin).relatives == 0
}

test "a household knows only the floods and full shelters that it met itself" {
  log = [at(0, :found_flooded(0, 1)), at(0, :found_flooded(1, 2)), at(0, :turned_away(1, 2))]
  expect mind_of(family(0, 1), log).flooded_paths == [1]
  expect mind_of(family(0, 1), log).full_shelters.is_empty()
  expect mind_of(family(1, 1), log).full_shelters == [2]
}
