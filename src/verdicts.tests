import ./helpers { bill, coupon }
import ./shop { Amount }

fn judged(old_total: Amount, new_total: Amount, refills: [Amount]) -> (Verdict, Int?) {
  judgment = judge(bill([], old_total), bill([], new_total), refills.map(total => bill([], total)))
  (judgment.verdict, judgment.witness)
}

expect judged(5, 5, [5, 5]) == (:agree, none)
expect judged(6, 5, [6, 6]) == (:ordinary, none)
expect judged(7, 5, [7, 6, 5]) == (:history, 2)
expect judged(7, 5, [7, 6]) == (:both, 1)

test "a shopper who happened to get the new bill still depended on history" {
  expect judged(5, 5, [5, 6]) == (:history, 1)
}

test "a gift changes the deal, and the name of a discount doesn't" {
  expect not is_same_deal(bill([], 5), Bill { ..bill([], 5), gifts: ["SPOON"] })
  expect is_same_deal(bill([], 5), bill([coupon("X", 1)], 6))
}
