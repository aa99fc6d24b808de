// What's proved from a caller's side.

import ./slowly { Queue }

// A call's own `never panics` leaves out the arguments that a `require` or a ranged type refuses.
// This shows that `advance_to` refuses none.
pub fn advance_to_any_tick(edit queue: Queue, tick: Int) {
  claim never panics
  claim queue.now >= old queue.now

  _ = queue.advance_to(tick)
}
