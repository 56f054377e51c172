// Lemmas for the totals of a whole file.
part of tallies

proof fn sessions_add_up(sessions: [Costs]) {
  spec excess =
    sessions.sum(costs => costs.old_total.units) - sessions.sum(costs => costs.new_total.units)
  claim sessions.sum(costs => costs.history.sum(cost => cost.amount.units))
      + sessions.sum(costs => costs.ordinary.sum(cost => cost.amount.units))
    == excess
  claim sessions.sum(costs => costs.old_total.units - costs.new_total.units) == excess

  if sessions.size > 0 { sessions_add_up(sessions[..sessions.size - 1]) }
}

proof fn signs_add_up(excesses: [i128]) {
  claim excesses.sum(cents => max(cents, 0)) - excesses.sum(cents => max(-cents, 0))
    == excesses.sum()

  if excesses.size > 0 { signs_add_up(excesses[..excesses.size - 1]) }
}
