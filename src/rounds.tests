import ./household { Household }
import ./samples {
  escort, family, frail_family, megaphone, played, small_union, visit, waits, walk,
}
import ./storm { Storm }

fn timeline(storm: Storm) -> List<(Int, Happening)> {
  storm.log.map(event => (Int(event.minute), event.what))
}

test "a volunteer walks to each stop, and carries on into the next hour" {
  storm = played([family(0, 6)], [[visit(0), megaphone(1), walk(3), megaphone(1)]], 2)
  expect timeline(storm) == [(0, :warned(0, 0)), (30, :megaphone(0, 1)), (100, :megaphone(0, 1))]
}

test "an escort takes a willing household to shelter, and then goes on" {
  storm = played([frail_family(0, 3)], [[visit(0), escort(0), megaphone(1)]], 2)
  expect timeline(storm) == [
    (0, :warned(0, 0)),
    (10, :offered_escort(0, 0)),
    (20, :left(0, 0)),
    (70, :sheltered(0, 2)),
    (90, :megaphone(0, 1)),
  ]
}

test "an escort doesn't persuade anyone" {
  storm = played([frail_family(0, 6)], [[escort(0), megaphone(0)]], 1)
  expect timeline(storm)
    == [(0, :offered_escort(0, 0)), (10, :escort_unused(0, 0)), (10, :megaphone(0, 0))]
}

test "a household needs only one escort, and no visit once it has left" {
  rounds: List<List<Stop>> = [[visit(0), escort(0)], [:wait, escort(0), :wait, visit(0)]]
  storm = played([frail_family(0, 1)], rounds, 1)
  expect timeline(storm)[2..]
    == [(10, :not_needed(1, 0)), (20, :left(0, 0)), (20, :not_needed(1, 0))]
}

test "an offer that was turned down doesn't send the next escort away, whoever joined first" {
  too_early: List<Stop> = [escort(0), visit(0)]
  in_time: List<Stop> = [:wait, escort(0)]
  rounds = each([too_early, in_time], [in_time, too_early])
  expect played([frail_family(0, 3)], rounds, 2).census.party(0).whereabouts == :in_shelter(2)
}

test "an escort who is on the way keeps coming while the household is at home" {
  too_early = waits(2) + [escort(0), visit(0)]
  on_the_way: List<Stop> = [walk(1), escort(0)]
  rounds = each([too_early, on_the_way], [on_the_way, too_early])
  expect played([frail_family(0, 3)], rounds, 2).census.party(0).whereabouts == :in_shelter(2)
}

test "a stop beyond the floods is dropped" {
  storm = played([family(0, 6)], [waits(12) + [megaphone(1), visit(0)]], 3)
  expect timeline(storm) == [(120, :no_way(0, 1)), (120, :warned(0, 0))]
}

test "a volunteer brings word of relatives only once they have left" {
  households = [
    Household { ..family(0, 6), relatives: some(1) },
    Household { ..family(1, 1), village: 1 },
  ]
  asks = visit(0, :relatives)
  storm = played(households, [[asks, :wait, :wait, asks], [megaphone(1)]], 1)
  expect timeline(storm).has((0, :had_no_word(0, 0)))
  expect timeline(storm).has((30, :told_relatives_left(0, 0)))
}

test "moving its cattle frees a household to go" {
  farm = Household { ..family(0, 3), livestock: :cattle }
  expect played([farm], [[visit(0)]], 1).census.party(0).whereabouts is :home
  expect played([farm], [[visit(0), visit(0, :livestock)]], 1).census.party(0).whereabouts
    == :in_shelter(2)
}

test "a stop that makes no sense is a mistake" {
  census = Census(small_union(), [family(0, 1), frail_family(1, 1)])
  expect walk(4).mistake(census) == :no_such_place
    and megaphone(-1).mistake(census) == :no_such_place
  expect visit(2).mistake(census) == :no_such_household
    and escort(-1).mistake(census) == :no_such_household
  expect megaphone(2).mistake(census) == :not_a_village
  expect escort(0).mistake(census) == :needs_no_escort
  expect visit(0, :livestock).mistake(census) == :has_no_livestock
  expect [walk(2), megaphone(1), escort(1), visit(0, :relatives)].all(
    stop => stop.mistake(census) is none
  )
}

test "directions have to lead to a shelter, which is checked after the rest of the stop" {
  census = Census(small_union(), [family(0, 1), frail_family(1, 1)])
  (place, mistake): (Int, Mistake?) = each(
    (2, none),
    (1, some(:not_a_shelter)),
    (4, some(:no_such_place)),
    (-1, some(:no_such_place)),
  )
  shelter = PlaceId(place)
  for stop in [megaphone(0, shelter), visit(0, :relatives, shelter), escort(1, shelter)] {
    expect stop.mistake(census) == mistake
  }

  expect megaphone(2, shelter).mistake(census) == :not_a_village
  expect visit(2, :warning, shelter).mistake(census) == :no_such_household
  expect visit(0, :livestock, shelter).mistake(census) == :has_no_livestock
  expect escort(0, shelter).mistake(census) == :needs_no_escort
}
