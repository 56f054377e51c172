import ./helpers { Savings, bill, bundle, coupon, discounts_for, promotions }

fn listed(costs: [Cost]) -> Text {
  costs.map(cost => "{cost.promotion} {cost.amount}").join(", ")
}

// Returns the history amounts, and then the ordinary ones.
fn amounts(verdict: Verdict, old_bill: Bill, new_bill: Bill, refills: [Bill] = []) -> (Text, Text) {
  costs = Costs.of(verdict, old_bill, new_bill, refills)
  (listed(costs.history), listed(costs.ordinary))
}

test "a verdict with one cause gets every amount, in promotion order" {
  old_bill = bill([bundle("x", 1), bundle("same", 2), coupon("A", 3)])
  new_bill = bill([bundle("x", 5), bundle("same", 2), bundle("Y", 6), coupon("x", 7)])
  expected = "bundle Y 6.00, bundle x 4.00, coupon A -3.00, coupon x 7.00"
  expect amounts(:history, old_bill, new_bill) == (expected, "")
  expect amounts(:ordinary, old_bill, new_bill) == ("", expected)
}

test "equal totals have no amounts, though other promotions are behind them" {
  expect amounts(each(Verdict.all), bill([bundle("a", 5)]), bill([coupon("b", 5)])) == ("", "")
}

test "the middle bill is nearest by promotion, and not by total" {
  near_total = bill([bundle("b", 9.99)])
  near_savings = bill([bundle("a", 7)])
  expect amounts(:both, bill([]), bill([bundle("a", 10)]), [near_total, near_savings])
    == ("bundle a 7.00", "bundle a 3.00")
}

test "the session's own bill wins a tie" {
  expect amounts(:both, bill([bundle("a", 4)]), bill([bundle("a", 5)]), [bill([bundle("a", 6)])])
    == ("", "bundle a 1.00")
}

test "a tie among refills goes to the one that saves more on the first promotion that differs" {
  new_bill = bill([bundle("z", 5), coupon("a", 5)])
  refills: List<Bill> = [
    bill([bundle("z", 4), coupon("a", 6)]),
    bill([bundle("z", 5), coupon("a", 3)]),
    bill([bundle("z", 5), coupon("a", 4), coupon("b", 1)]),
  ]
  expect amounts(:both, bill([]), new_bill, each(refills, refills.reversed()))
    == ("bundle z 5.00, coupon a 4.00, coupon b 1.00", "coupon a 1.00, coupon b -1.00")
}

test "a distance can be more than the largest subtotal" {
  most = Money.units(Int.max_value())
  old_bill = bill([coupon("a", most - 1)], most)
  new_bill = bill([coupon("b", most)], most)
  expect amounts(:both, old_bill, new_bill, [bill([], most)])
    == ("coupon a -92233720368547757.07", "coupon b 92233720368547758.07")
}

test "gifts are counted in units, whatever the totals" {
  old_bill = Bill {
    ..bill([coupon("a", each(0, 1))]),
    gifts: ["CUP", "LID", "LID", "LID", "MAT", "PEN"],
  }

  new_bill = Bill { ..bill([]), gifts: ["BAG", "LID", "MAT"] }
  expect Costs.of(:history, old_bill, new_bill, []).gifts == [
    UnearnedGift { sku: "CUP", units: 1 },
    UnearnedGift { sku: "LID", units: 2 },
    UnearnedGift { sku: "PEN", units: 1 },
  ]
}

// A cart leaves out the discounts that save nothing.
fn bill_with(savings: Savings) -> Bill {
  bill(discounts_for(savings).filter(discount => discount.amount > 0))
}

fn model_gaps(from: Savings, to: Savings) -> Text {
  [0, 1, 2, 3]
    .filter(at => from[at] != to[at])
    .map(at => "{promotions[at].kind.name} {promotions[at].name} {to[at] - from[at]}.00")
    .join(", ")
}

test "the amounts of `both` match a plain model" (
  own: Savings,
  new: Savings,
  refills: [Savings; 6],
) {
  candidates = [own] + refills.list()
  middle = candidates.min_by(
    savings => (
      [0, 1, 2, 3].sum(at => (savings[at] - new[at]).abs()),
      savings != own,
      savings.map(saving => -saving),
    )
  ) else panic("there are candidates")
  expect amounts(:both, bill_with(own), bill_with(new), refills.map(savings => bill_with(savings)))
    == if own.sum() == new.sum() {
      ("", "")
    } else {
      (model_gaps(own, middle), model_gaps(middle, new))
    }
}
