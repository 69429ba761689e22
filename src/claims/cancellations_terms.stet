// The terms that the claims about cancellations use. None of this runs.
part of cancellations

// The number joins the others, and doesn't wait behind any of them.
pub spec fn adds(was: Cancellations, next: Cancellations, number: Int, cause: Cause) -> Bool {
  retired = Retired { number, cause }
  next.waiting == was.waiting + [retired] and next.latest() == retired
}

// No other number is forgotten, since its calls may still be ringing.
pub spec fn removes_only(was: Cancellations, next: Cancellations, number: Int) -> Bool {
  every other: Retired {
    next.waiting.has(other) == (was.waiting.has(other) and other.number != number)
  }
}

// Every number is still waiting, and this one is now behind all of the others.
pub spec fn postpones(was: Cancellations, next: Cancellations, number: Int) -> Bool {
  next.waiting.size == was.waiting.size
    and next.is_latest_waiting == was.is_latest_waiting
    and every at, earlier in was.waiting {
      retired = next.waiting[at]
      if earlier.number == number {
        retired == Retired { ..earlier, last_failure: retired.last_failure }
          and every other in was.waiting { other.last_failure < retired.last_failure }
      } else {
        retired == earlier
      }
    }
}
