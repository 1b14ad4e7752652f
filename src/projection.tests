import ./samples { SmallAmount, SmallDay, evenings, lot, march }

test "meat counts from the day it arrives through its use-by date" {
  outlook = project([lot(2, 3, 50)], evenings([1, 2, 3, 4]))
  expect outlook.shortfalls == [1, 0, 0, 4]
  expect outlook.waste_through(march(4)) == [lot(2, 3, 45)]
}

test "the meat that expires first is served first" {
  outlook = project([lot(1, 5, 6), lot(1, 1, 4)], evenings([4, 5.5]))
  expect outlook.shortfalls == [0, 0]
  expect outlook.waste_through(march(2)).is_empty()
  expect outlook.kept_after(march(2)) == 0.5
}

test "a shortfall isn't carried over to the next evening" {
  expect project([lot(1, 1, 1), lot(2, 2, 3)], evenings([3, 3])).shortfalls == [2, 0]
}

test "with no meat, every evening lacks all that it needs" {
  expect project([], evenings([3, 0, 0.001])).shortfalls == [3, 0, 0.001]
}

// By Hall's theorem, the least that any way of serving can lack is the most by which some set of
// evenings needs more than all the meat that's good on any of them.
fn least_possible_shortfall(lots: [Lot], needs: [Need]) -> Kg {
  var least: Kg = 0
  for bits in 0..1 << needs.size {
    chosen = needs.filter(need => ((bits >> (need.date.day - 1)) & 1) == 1)
    reachable = lots.filter(meat => chosen.any(need => meat.arrives <= need.date <= meat.use_by))
    least = max(least, chosen.sum(need => need.weight) - reachable.sum(meat => meat.weight))
  }

  least
}

test "each evening lacks as little as it can, once the earlier ones are served" (
  drawn: List<(SmallDay, SmallDay, SmallAmount)>,
  amounts: [SmallAmount; 5],
) {
  lots = drawn.map(((arrives, use_by, amount)) => lot(arrives, use_by, Kg(amount)))
  needs = evenings(amounts.map(amount => Weight(Kg(amount))))
  shortfalls = project(lots, needs).shortfalls
  for days in 1..=5 {
    expect shortfalls[..days].sum() == least_possible_shortfall(lots, needs[..days])
  }
}
