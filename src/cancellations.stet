// The alarm numbers of one room whose calls still have to be canceled, and which to try next.
//
// A number is *retired* when its alarm closes or gets a new one, if a call had come due under it.
// It then waits here until the pager confirms the cancellation. The watcher has two tasks for that,
// which keeps a room to two requests however many of them stall:
//
// - One has the *latest* number to be retired, which is the likeliest to be ringing. It tries at
//   once, and again after each failure. When another is retired, it drops its request or its wait,
//   and takes up that one. So no recovery waits behind an earlier one.
// - The other has the *earlier* numbers, which a later one has overtaken. They take turns, so that
//   one that the pager won't cancel can't leave the rest ringing. The next is the one that has gone
//   longest since it failed. A request that was dropped counts as a failure.
//
// A shutdown has no later try, so it sends them all at once, and reports those that are left.
part claims/cancellations_terms

pub type Cause = recovered | replaced

pub data Retired {
  number: Int,
  cause: Cause,
  last_failure: Int = 0,  // its place among all of the room's failures, or 0 if it has had none
}

pub type Cancellations {
  pub readonly waiting: List<Retired> = [],
  is_latest_waiting: Bool = false,  // If so, it's the last in the list.
  failures: Int = 0,
}
  // The oldest is first, which is the report's order.
  claim every i in 0..@waiting.size {
    every j in 0..i { @waiting[j].number < @waiting[i].number }
  }
  claim @failures >= 0 and every retired in @waiting {
    retired.number >= 0 and 0 <= retired.last_failure <= @failures
  }
  claim if @is_latest_waiting { @waiting.size > 0 }

pub fn Cancellations.new() -> Cancellations { Cancellations {} }

pub fn Cancellations.latest(self) -> Retired? {
  if @is_latest_waiting { @waiting.last() } else { none }
}

pub fn Cancellations.next_earlier(self) -> Retired? {
  // Between them, the two tasks leave no number out.
  claim if result is none {
    every retired in @waiting { @latest() == retired }
  }

  // Only those that have never failed can tie, and the newest of them goes first.
  earlier = if @is_latest_waiting { @waiting[..@waiting.size - 1] } else { @waiting[..] }
  earlier.min_by(retired => (retired.last_failure, -retired.number))
}

// Those that were tried most recently go first, in case there aren't connections for them all.
pub fn Cancellations.for_shutdown(self) -> List<Retired> {
  @waiting.sorted_by(retired => -retired.last_failure)
}

pub fn Cancellations.add(edit self, number: Int, cause: Cause) {
  proved require number >= 0 and every retired in @waiting { retired.number < number }
  claim adds(old self, self, number, cause)

  @waiting.push(Retired { number, cause })
  @is_latest_waiting = true
}

pub fn Cancellations.remove(edit self, number: Int) {
  claim removes_only(old self, self, number)

  if @latest()?.number == number { @is_latest_waiting = false }
  @waiting.retain(retired => retired.number != number)
}

pub fn Cancellations.postpone(edit self, number: Int) {
  claim postpones(old self, self, number)

  @failures += 1
  at = @waiting.find_where(retired => retired.number == number) else return
  @waiting[at].last_failure = @failures
}
