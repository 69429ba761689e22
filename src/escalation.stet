// How far an episode has got through the call list. Each step is one conservator's turn.
import ./humidity { Side }

part claims/escalation_terms, claims/escalation_harms

// An acknowledgment stops the calls, so it has to say who has taken the alarm on.
pub type Responder = Text where not it.is_blank()

// With no `until`, it lapses at the recovery. `side` is the one that all of its ID's calls were
// about, if they agreed.
pub data Acknowledgment { by: Responder, until: MonotonicTime?, side: Side? = none }

pub type Stage =
  | delayed(until: MonotonicTime)   // the episode's first call has to wait
  | due                             // this step's call is to be placed now
  | retrying(until: MonotonicTime)  // the last attempt failed
  | ringing(since: MonotonicTime)   // the paging service has confirmed the call
  | acknowledged(Acknowledgment)

// What came of a request to the paging service.
pub type Event =
  | call_placed
  | call_failed
  | unanswered(as_of: MonotonicTime)
  | acknowledged(by: Responder)

// `step` counts on past the end of the call list, so that every turn has a number of its own.
pub type Escalation {
  pub readonly time_to_acknowledge: Duration,
  pub readonly hold: Duration?,      // how long an acknowledgment lasts
  pub readonly time_left: Duration,  // of the conservator's own time, as of when the call is placed
  pub readonly step: Size = 0,
  pub readonly stage: Stage = :due,
  pub readonly failures: Int = 0,
  pub readonly is_urgent: Bool = false,
}
  // However the room comes and goes, nobody's turn gets an attempt too many, and nobody is called
  // with no time left to answer.
  claim 0 <= @failures <= attempts_allowed(@is_urgent)
  claim if @stage is :due | :ringing(_) { @failures < attempts_allowed(@is_urgent) }
  claim if @time_to_acknowledge > 0s { @time_left > 0s }

  // Only an episode's first call is delayed, and never an urgent one.
  claim if @stage is :delayed(_) {
    @step == 0 and @failures == 0 and @time_left == @time_to_acknowledge and not @is_urgent
  }
  claim if @stage is :acknowledged(given) { (given.until is none) == (@hold is none) }

pub fn Escalation.new(time_to_acknowledge: Duration, hold: Duration? = none) -> Escalation {
  claim result.step == 0 and result.stage is :due and result.time_left == time_to_acknowledge

  Escalation { time_to_acknowledge, hold, time_left: time_to_acknowledge }
}

// Puts off the first call until `delay` from now.
pub fn Escalation.delayed_by(self, delay: Duration, now: MonotonicTime) -> Escalation {
  proved require @step == 0 and @failures == 0 and @time_left == @time_to_acknowledge
  proved require not @is_urgent
  claim result == Escalation { ..self, stage: result.stage }
  claim if delay > 0s { result.stage == :delayed(now + delay) } else { result.stage is :due }

  Escalation { ..self, stage: if delay > 0s { :delayed(now + delay) } else { :due } }
}

// When the list runs out, it starts again from the top.
pub fn conservator_at(step: Size, call_list: [Text]) -> Str {
  require not call_list.is_empty()

  call_list[step % call_list.size]
}

// A call that keeps failing may have a bad number, so the next person gets a turn after this many.
fn Escalation.max_attempts(self) -> Int {
  if @is_urgent { 3 } else { 8 }
}

table retry_delay(failures: Int) -> Duration {
  1    => 2s
  2    => 4s
  3    => 8s
  4    => 16s
  5    => 32s
  else => 60s
}

// How long a confirmed call rings before it's the next person's turn. One that's resumed with
// little time left gets an extra wait, so that it can be answered.
pub fn Escalation.ring_time(self) -> Duration { max(@time_left, @time_to_acknowledge / 5) }

// Only `unanswered` ends a wait, so the pager is always asked for a last-moment acknowledgment
// before another call goes out. `side` is what an acknowledgment would cover.
pub fn Escalation.record(edit self, take event: Event, now: MonotonicTime, side: Side? = none) {
  // Nobody is skipped, and a turn ends only when its time or its attempts have run out.
  claim @step == old @step + if turn_is_over(old self, old event) { 1 } else { 0 }
  claim if @step != old @step { @stage is :due and @failures == 0 }
  claim @time_left == if @step == old @step { old @time_left } else { old @time_to_acknowledge }
  claim @time_to_acknowledge == old @time_to_acknowledge
  claim @hold == old @hold and @is_urgent == old @is_urgent
  claim if old @stage is :due and old event is :call_placed {
    @stage is :ringing(since) and since == now
  }

  // A failed call is tried again within a minute.
  claim if old @stage is :due and old event is :call_failed {
    @stage is :retrying(until) and until <= now + 60s and @failures == old @failures + 1
  } else if @step == old @step {
    @failures == old @failures
  }

  claim if old @stage is :retrying(until) and old event is :unanswered(as_of) and as_of >= until {
    @stage is :due
  }

  // A check that was made before a wait's end neither shortens nor extends it.
  claim if old @stage is :retrying(until) and old event is :unanswered(as_of) {
    as_of >= until or self == old self
  }

  claim if old @stage is :ringing(_) and old event is :unanswered(_) {
    turn_is_over(old self, old event) or self == old self
  }

  // An acknowledgment stops the calls, and no other answer stops them or starts them again.
  claim if old event is :acknowledged(name) { @stage is :acknowledged(given) and given.by == name }
  claim (@stage is :acknowledged(_))
    == (old @stage is :acknowledged(_) or old event is :acknowledged(_))

  // A hold runs from the first acknowledgment to be seen, and no answer starts or moves a delay.
  claim if @stage is :acknowledged(given) {
    if old @stage is :acknowledged(first) {
      given.until == first.until
    } else if @hold is some(hold) {
      given.until == now + hold
    }
  }

  claim if @stage is :delayed(_) { self == old self }

  // The side is also that of the first acknowledgment.
  claim if @stage is :acknowledged(given) {
    given.side == if old @stage is :acknowledged(first) { first.side } else { side }
  }

  match (@stage, event) {
    (:acknowledged(first), :acknowledged(by)) =>
      @stage = :acknowledged(Acknowledgment { ..first, by })
    (_, :acknowledged(by)) => {
      @stage = :acknowledged(Acknowledgment { by, until: @hold.map(hold => now + hold), side })
    }
    (:due, :call_placed) => @stage = :ringing(now)
    (:due, :call_failed) => {
      @failures += 1
      @stage = :retrying(now + retry_delay(@failures))
    }
    (:ringing(since), :unanswered(as_of)) if as_of >= since + @ring_time() => self = @next_turn()
    (:retrying(until), :unanswered(as_of)) if as_of >= until => {
      if @failures >= @max_attempts() { self = @next_turn() } else { @stage = :due }
    }
    else => {}
  }
}

fn Escalation.next_turn(self) -> Escalation {
  step = Size.of(@step + 1) else panic("no alarm lasts for 2^56 turns")
  Escalation { ..@started_again(@is_urgent), step }
}

// A call is due at the step reached, with all of its time and attempts.
pub fn Escalation.started_again(self, is_urgent: Bool) -> Escalation {
  claim starts_again(self, result) and result.is_urgent == is_urgent

  Escalation { ..self, stage: :due, time_left: @time_to_acknowledge, failures: 0, is_urgent }
}

// When the delay or the hold that's keeping the calls back will end.
pub fn Escalation.quiet_until(self) -> MonotonicTime? {
  match @stage {
    :delayed(until) => until
    :acknowledged(given) => given.until
    :due | :retrying(_) | :ringing(_) => none
  }
}

// Returns where a relapse picks up, if the room recovers at `now`. Recovery cancels the call, so
// it's due again. The time and the attempts that this step has used stay used, and a turn that has
// none left ends here. Otherwise a room that hovers at its limit could keep cutting short the wait
// that ends a turn, and never get past someone who is away. For the same reason, only the
// conservator's own time is kept, and none of an extra wait. A delay or a hold is kept as it is,
// for `resumed` to judge.
pub fn Escalation.paused(self, now: MonotonicTime) -> Escalation {
  claim result.time_to_acknowledge == @time_to_acknowledge and result.hold == @hold
  claim (result.stage is :due) == (not is_quiet(self))
  claim result.step == @step + if is_used_up(self, now) { 1 } else { 0 }
  claim if is_quiet(self) {
    result == self
  } else if is_used_up(self, now) or @stage is :acknowledged(_) {
    result.failures == 0 and result.time_left == @time_to_acknowledge
  } else {
    result.failures == @failures + (if @stage is :due { 1 } else { 0 })
      and result.time_left
        == if @stage is :ringing(since) { since + @time_left - now } else { @time_left }
  }

  // Urgency ends only with an acknowledgment, which lapses here if there's no hold.
  claim result.is_urgent == (@is_urgent and not (@stage is :acknowledged(_) and @hold is none))

  match @stage {
    :delayed(_) => self

    // The recovery cuts this attempt short. If that didn't count, a pager that stalls for longer
    // than each spell would never fail.
    :due => @due_after(@failures + 1)
    :retrying(_) => @due_after(@failures)
    :ringing(since) if now >= since + @time_left => @next_turn()
    :ringing(since) => Escalation { ..self, stage: :due, time_left: since + @time_left - now }
    :acknowledged(given) => if given.until is none {
      @started_again(is_urgent: false)
    } else {
      self
    }
  }
}

// Takes up at `now` what was paused at `paused_at`. A hold runs on while the room is safe, and a
// delay doesn't.
pub fn Escalation.resumed(self, paused_at: MonotonicTime, now: MonotonicTime) -> Escalation {
  claim result.time_to_acknowledge == @time_to_acknowledge and result.hold == @hold
  claim if @stage is :delayed(until) and until > paused_at {
    result.stage == :delayed(now + (until - paused_at))
  } else if @stage is :delayed(_) or has_lapsed(self, now) {
    starts_again(self, result) and not result.is_urgent
  } else {
    result == self
  }

  match @stage {
    :delayed(until) => @delayed_by(until - paused_at, now)
    :acknowledged(given) if given.until is some(until) and now >= until =>
      @started_again(is_urgent: false)
    else => self
  }
}

fn Escalation.due_after(self, failures: Size) -> Escalation {
  if failures >= @max_attempts() {
    @next_turn()
  } else {
    Escalation { ..self, stage: :due, failures }
  }
}
