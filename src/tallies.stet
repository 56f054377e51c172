// Adds up the costs of all of a file's sessions. A tally's `worst` is a position among those.
part proofs/tallies

import ./costs { Cost, Costs }
import ./legacy { Promotion }
import ./shop { Money, Name }

// A figure is beyond the limit on a subtotal, one way or the other.
pub data TooLarge { figure: Text }

pub const largest_figure: Money = Money.units(Int.max_value())

// Sums are made in an i128, since a net amount may pass the limit on the way and still fit.
fn figure(name: Str, cents: i128) -> Money {
  claim if -0x7fff_ffff_ffff_ffff <= cents <= 0x7fff_ffff_ffff_ffff {
    succeeds and result.units == cents
  } else {
    fails
  }

  if cents.abs() > largest_figure.units { fail TooLarge { figure: name } }
  Money.units(Int(cents))
}

pub data Tally {
  promotion: Promotion,
  sessions: Size,
  too_little: Money,
  too_much: Money,
  worst: Int,
}

// Takes each session's amounts for one cause. The promotions that cost the most come first.
pub fn tally_promotions(sessions: [List<Cost>]) -> List<Tally> {
  var by_promotion = Map<Promotion, List<(Int, i128)>>()
  for at, costs in sessions {
    for cost in costs {
      by_promotion.get_or_insert(cost.promotion, []).push((at, cost.amount.units))
    }
  }

  tallies = by_promotion.map((promotion, amounts) => {
    name = "the cost of {promotion}"
    (worst, _) = amounts.max_by(((_, cents)) => cents.abs()) else panic("it has an amount")
    Tally {
      promotion,
      sessions: amounts.size,
      too_little: figure(name, amounts.sum(((_, cents)) => max(cents, 0))),
      too_much: figure(name, amounts.sum(((_, cents)) => max(-cents, 0))),
      worst,
    }
  })

  tallies.sorted_by(
    tally => (-i128(tally.too_little.units) - tally.too_much.units, tally.promotion.rank())
  )
}

pub data GiftTally { sku: Name, sessions: Size, units: Int, worst: Int }

// The products with the most unearned units come first.
pub fn tally_gifts(sessions: [Costs]) -> List<GiftTally> {
  var by_sku = Map<Name, List<(Int, Int)>>()
  for at, costs in sessions {
    for gift in costs.gifts { by_sku.get_or_insert(gift.sku, []).push((at, gift.units)) }
  }

  tallies = by_sku.map((sku, gifts) => {
    (worst, _) = gifts.max_by(((_, units)) => units) else panic("it has a gift")
    GiftTally { sku, sessions: gifts.size, units: gifts.sum(((_, units)) => units), worst }
  })

  tallies.sorted_by(tally => (-tally.units, tally.sku[..]))
}

// How much some sessions were overcharged, or undercharged, in all.
pub data Mischarge { amount: Money, sessions: Size }

pub data Totals {
  new_cart: Money,
  history: Money,
  ordinary: Money,
  old_cart: Money,
  overcharged: Mischarge,
  undercharged: Mischarge,
}

pub fn Totals.of(sessions: [Costs]) -> Totals {
  claim if succeeds {
    result.new_cart.units == sessions.sum(costs => costs.new_total.units)
      and result.old_cart.units == sessions.sum(costs => costs.old_total.units)
      and result.history.units
        == sessions.sum(costs => costs.history.sum(cost => cost.amount.units))
      and result.ordinary.units
        == sessions.sum(costs => costs.ordinary.sum(cost => cost.amount.units))
  }

  // The two causes account for the whole difference, and so do the charges.
  claim if succeeds {
    result.history.units + result.ordinary.units == result.old_cart.units - result.new_cart.units
  }

  claim if succeeds {
    result.overcharged.amount.units - result.undercharged.amount.units
      == result.old_cart.units - result.new_cart.units
  }

  proof sessions_add_up(sessions)
  excesses = sessions.map(costs => i128(costs.old_total.units) - costs.new_total.units)
  proof signs_add_up(excesses)
  Totals {
    new_cart: figure("the new cart's total", sessions.sum(costs => i128(costs.new_total.units))),
    history: figure("the cost of history", sessions.sum(costs => net_cents(costs.history))),
    ordinary: figure(
      "the cost of ordinary mismatches",
      sessions.sum(costs => net_cents(costs.ordinary)),
    ),
    old_cart: figure("the old cart's total", sessions.sum(costs => i128(costs.old_total.units))),
    overcharged: Mischarge {
      amount: figure("the overcharge", excesses.sum(cents => max(cents, 0))),
      sessions: excesses.count(cents => cents > 0),
    },
    undercharged: Mischarge {
      amount: figure("the undercharge", excesses.sum(cents => max(-cents, 0))),
      sessions: excesses.count(cents => cents < 0),
    },
  }
}

fn net_cents(costs: [Cost]) -> i128 { costs.sum(cost => i128(cost.amount.units)) }
