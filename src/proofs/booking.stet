// Compares two bookings, for the prover alone. Nothing calls this.
part of booking

// Whatever memo the sitting has, and whatever memo is sent, she gets the same start as without one,
// or is refused either way.
pub fn memo_changes_no_start(
  edit state: State,
  key: SittingKey,
  periods: Periods,
  now: Moment,
  saved: MemoText,
  sent: MemoText?,
) -> Bool fails nothing {
  claim result

  var with_memo = copy state

  // allow(lost-edit): the copy is only there to be compared
  with_memo.set_memo(key, saved)
  booked_start(edit with_memo, key, Booking { periods, memo: sent }, now)
    == booked_start(edit state, key, Booking { periods }, now)
}

fn booked_start(edit state: State, key: SittingKey, booking: Booking, now: Moment) -> Moment? {
  carry_out(edit state, key, booking, now) catch _ { return none }
  state.sittings.get(key)?.starts_at
}
