import ./helpers { Savings, bill, bundle, coupon, discounts_for, promotions }
import ./legacy { Bill, Discount }
import ./shop { Amount }

fn history(given: List<Discount>, due: List<Discount>, subtotal: Amount = 100) -> Costs {
  Costs.of(:history, bill(given, subtotal), bill(due, subtotal), [])
}

fn rows(sessions: [Costs]) -> List<Text> {
  tally_promotions(sessions.map(costs => costs.history))
    .map(row => "{row.promotion} {row.sessions} {row.too_little} {row.too_much} {row.worst}")
}

test "the two sums never cancel, and the worst is the earliest of the largest either way" {
  expect rows([
    history([], [bundle("a", 2)]),
    history([], []),
    history([bundle("a", 3)], []),
    history([], [bundle("a", 3)]),
  ]) == ["bundle a 3 5.00 3.00 2"]
}

test "rows go by the two sums added, and then in promotion order" {
  expect rows([
    history([], [coupon("A", 4), coupon("z", 3)]),
    history([coupon("z", 2), bundle("b", 4)], []),
    history([], [bundle("C", 4), bundle("A", 1)]),
  ])
    == [
      "coupon z 2 3.00 2.00 0",
      "bundle C 1 4.00 0.00 2",
      "bundle b 1 0.00 4.00 1",
      "coupon A 1 4.00 0.00 0",
      "bundle A 1 1.00 0.00 2",
    ]
}

test "gifts go by units and then SKU, and the worst is the earliest with the most" {
  given: List<List<Name>> = [["PEN", "mat"], [], ["LID", "PEN", "PEN"], ["PEN", "PEN"]]
  sessions = given.map(gifts => Costs.of(:history, Bill { ..bill([]), gifts }, bill([]), []))
  expect tally_gifts(sessions) == [
    GiftTally { sku: "PEN", sessions: 3, units: 5, worst: 2 },
    GiftTally { sku: "LID", sessions: 1, units: 1, worst: 2 },
    GiftTally { sku: "mat", sessions: 1, units: 1, worst: 0 },
  ]
}

test "a session is overcharged or undercharged by its totals, and not by its amounts" {
  expect Totals.of([
    history([bundle("a", 1)], [bundle("b", 6)]),
    history([bundle("a", 4)], [bundle("b", 4)]),
    history([coupon("c", 2)], []),
    Costs.of(:ordinary, bill([]), bill([coupon("c", 0.01)]), []),
  ])
    == Totals {
      new_cart: 389.99,
      history: 3,
      ordinary: 0.01,
      old_cart: 393,
      overcharged: Mischarge { amount: 5.01, sessions: 2 },
      undercharged: Mischarge { amount: 2, sessions: 1 },
    }
}

const most = largest_figure

test "each of a promotion's sums may reach the limit, but not pass it" {
  at_limit: List<Costs> = [
    history([], [bundle("a", most)], most),
    history([bundle("a", most)], [], most),
  ]
  expect rows(at_limit) == ["bundle a 2 {most} {most} 0"]

  one_cent = each(history([], [bundle("a", 0.01)]), history([bundle("a", 0.01)], []))
  expect rows(at_limit + [one_cent]) fails TooLarge { figure: "the cost of bundle a" }
}

test "each cart's total may reach the limit, but not pass it" {
  at_limit = history([], [], most)
  expect Totals.of([at_limit]).old_cart == most
  expect Totals.of([at_limit, history([bundle("a", 0.01)], [], 0.01)]) fails TooLarge {
    figure: "the new cart's total",
  }

  expect Totals.of([at_limit, history([], [bundle("a", 0.01)], 0.01)]) fails TooLarge {
    figure: "the old cart's total",
  }
}

// Both carts take next to nothing, and the middle bill takes the whole subtotal.
fn with_large_middle_bill(amount: Amount) -> Costs {
  subtotal = amount + 0.01
  old_bill = bill([bundle("a", amount)], subtotal)
  Costs.of(:both, old_bill, bill([bundle("b", subtotal)], subtotal), [bill([], subtotal)])
}

test "a net amount has the same limit below zero" {
  expect Totals.of([with_large_middle_bill(most - 1)]).history == 1 - most
  expect Totals.of([
    with_large_middle_bill(most - 1),
    with_large_middle_bill(1.01),
  ]) fails TooLarge { figure: "the cost of history" }
}

test "the rows match a plain model, and add up to the totals" (bills: List<(Savings, Savings)>) {
  sessions = bills.map(((given, due)) => history(discounts_for(given), discounts_for(due)))
  tallies = tally_promotions(sessions.map(costs => costs.history))
  expect tallies.sum(row => row.too_little - row.too_much) == Totals.of(sessions).history

  var expected = List<Tally>()
  for place, promotion in promotions {
    var row = Tally { promotion, sessions: 0, too_little: 0, too_much: 0, worst: 0 }, largest = 0
    for at, (given, due) in bills {
      amount = due[place] - given[place]
      if amount == 0 or given.sum() == due.sum() { continue }
      row.sessions += 1
      if amount > 0 { row.too_little += Money(amount) } else { row.too_much -= Money(amount) }
      if amount.abs() > largest {
        largest = amount.abs()
        row.worst = at
      }
    }

    if row.sessions > 0 { expected.push(row) }
  }

  expect tallies == expected.sorted_by(row => -(row.too_little + row.too_much))
}
