// A room with `settle_seconds`, which only recovers once it has stayed in range for that long.
import server/scenarios { FakeResponse, Peers, checkpoint, wait }
import ../config_files { RoomEntry, brisk, paper, paper_with_danger, two_rooms }
import ../services { Services, reading }
import ./timeline {
  Timeline, ids_rung, output_after, percents_rung, start_worker, stop, urgencies, with_services,
}

with scenarios, Peers = Services()

const settling = RoomEntry { ..paper, settle_seconds: 5.0 }

test "a room recovers once it has settled, or without that setting at its first safe reading" {
  (room, recovery) = each((settling, 7s), (paper, 2s))
  output = output_after(brisk(room), timeline => {
    timeline.spell(0s, 2s)
    timeline.wait_until(9s)
    timeline.expect_calls([("ann", 0s)])
    timeline.expect_cancels(ring: 0, [recovery])
  })

  expect output.report == "Open alarms: 0\n" and output.log.count("back in range") == 1
}

test "a room that keeps dipping into range is called about in order, under one id" {
  _ = output_after(brisk(settling), timeline => {
    for second in 0..25 by 3 { timeline.spell(1s * second, 1s * second + 1s) }
    timeline.expect_calls([("ann", 0s), ("bo", 10s), ("cy", 20s)])
    timeline.expect_cancels(ring: 0, [])
  })

  expect ids_rung() == "A A A" and Peers.alarms_heard_of.size == 1
}

test "a dip doesn't interrupt a call that the pager is slow to confirm" {
  Peers.delay_confirmations(4s)
  _ = output_after(brisk(RoomEntry { ..paper_with_danger, settle_seconds: 5.0 }), timeline => {
    timeline.spell(0s, 1s)
    Peers.delay_confirmations(0s)
    timeline.spell(2s, 3s)
    timeline.read_from(4s, 60.0)
    timeline.wait_until(15s)
    timeline.expect_tries("ann", [0s])
    timeline.expect_calls([("ann", 0s), ("bo", 14s)])
    timeline.expect_cancels(ring: 0, [])
  })

  expect ids_rung() == "A A" and Peers.alarms_heard_of.size == 1
}

test "while a room settles, its calls go on, and they and the report give its last bad reading" {
  output = output_after(brisk(settling), timeline => {
    since = checkpoint()
    timeline.spell(0s, 7s)
    timeline.wait_until(11s)
    timeline.expect_calls([("ann", 0s), ("bo", 10s)])
    expect since.outgoing_calls("PUT").map(call => call.contains(`"percent":60,`)) == [true, true]
  })

  expect Peers.cancel_times(Peers.rings[0]).is_empty()
  expect output.report == """
    Open alarms: 1
    - paper: 60% (safe is 45% to 55%), open for 0 min, waiting for bo (alarm A)

    """
}

test "a turn runs on while a room settles, and the grace period starts when it has" {
  _ = output_after(brisk(settling), timeline => {
    timeline.spell(0s, 7s)
    timeline.read_from(30s, 60.0)
    timeline.wait_until(39s)
    timeline.expect_calls([("ann", 0s), ("bo", 10s), ("bo", 30s), ("cy", 38s)])
    timeline.expect_cancels(ring: 0, [12s])
  })

  expect ids_rung() == "A A B B"
}

test "an acknowledgment with no hold outlasts a dip, and lapses once the room has settled" {
  _ = output_after(brisk(settling), timeline => {
    timeline.read_from(0s, 60.0)
    timeline.acknowledge_at(1s, "ann")
    timeline.read_from(3s, 50.0)
    timeline.spell(6s, 8s)
    timeline.read_from(15s, 60.0)
    timeline.wait_until(16s)
    timeline.expect_calls([("ann", 0s), ("ann", 15s)])
    timeline.expect_cancels(ring: 0, [13s])
  })

  expect ids_rung() == "A B"
}

test "an alarm only has to settle once its delay is over" {
  _ = output_after(brisk(RoomEntry { ..settling, delay_seconds: 4.0 }), timeline => {
    timeline.spell(0s, 3s)
    timeline.spell(6s, 9s)
    timeline.wait_until(20s)
    timeline.expect_calls([("ann", 7s)])
    timeline.expect_cancels(ring: 0, [14s])
  })

  expect Peers.alarms_heard_of.size == 1
}

test "danger in a room that's settling replaces its id at once, and starts the count again" {
  _ = output_after(brisk(RoomEntry { ..settling, danger_high: 65.0 }), timeline => {
    timeline.spell(0s, 2s)
    timeline.spell(4s, 5s, percent: 70.0)
    timeline.wait_until(15s)
    timeline.expect_calls([("ann", 0s), ("ann", 4s)])
    timeline.expect_cancels(ring: 0, [4s])
    timeline.expect_cancels(ring: 1, [10s])
  })

  expect urgencies() == [false, true] and ids_rung() == "A B"
}

test "a hold that lapses while a room settles calls urgently about its last bad reading" {
  room = RoomEntry { ..paper_with_danger, hold_seconds: 3.0, settle_seconds: 5.0 }
  output = output_after(brisk(room), timeline => {
    timeline.read_from(0s, 70.0)
    timeline.acknowledge_at(1s, "ann")
    timeline.read_from(2s, 50.0)
    timeline.wait_until(9s)
    timeline.expect_calls([("ann", 0s), ("ann", 4s)])
    timeline.expect_cancels(ring: 0, [4s])
    timeline.expect_cancels(ring: 1, [7s])
  })

  expect urgencies() == [true, true] and percents_rung() == [70.0, 70.0] and ids_rung() == "A B"
  expect output.report == "Open alarms: 0\n"
}

// ## Silent and slow sensors

test "a room whose sensor is silent when the count runs out recovers only at a safe reading" {
  silence = each(
    FakeResponse { status: 404 },
    FakeResponse { body: `{"percent": "NaN", "age_seconds": 0}` },
    reading(50.0, age_seconds: 121),
  )
  silent_from = each(2s, 4s)  // with no safe reading before it, or with some
  _ = output_after(brisk(settling), timeline => {
    timeline.spell(0s, 2s)
    timeline.wait_until(silent_from)
    Peers.set_sensor("paper", silence)
    timeline.read_from(15s, 50.0)
    timeline.wait_until(21s)
    timeline.expect_calls([("ann", 0s), ("bo", 10s)])
    timeline.expect_cancels(ring: 0, [15s])
  })
}

test "a sensor that dies after one safe measurement doesn't close a settling alarm" {
  (damp_until, measured_at) = each((2s, 2s), (1s, 1.5s))
  output = output_after(brisk(RoomEntry { ..paper_with_danger, settle_seconds: 5.0 }), timeline => {
    timeline.spell(0s, damp_until)
    timeline.measure_at(measured_at, 50.0)
    timeline.wait_until(12s)
    timeline.expect_calls([("ann", 0s), ("bo", 10s)])
  })

  expect Peers.cancel_times(Peers.rings[0]).is_empty()
  expect output.report == """
    Open alarms: 1
    - paper: 60% (safe is 45% to 55%), open for 0 min, waiting for bo (alarm A)

    """
}

test "a room with a slow sensor recovers at its first measurement after the count has run out" {
  output = output_after(brisk(RoomEntry { ..paper_with_danger, settle_seconds: 5.0 }), timeline => {
    timeline.read_from(0s, 60.0)
    for time in [2s, 5s, 8s, 11s] { timeline.measure_at(time, 50.0) }
    timeline.wait_until(12s)
    timeline.expect_calls([("ann", 0s)])
    timeline.expect_cancels(ring: 0, [8s])
  })

  expect output.report == "Open alarms: 0\n"
}

// ## Any dips, and any faults

type BriefSeconds = Int where 1 <= it <= 4
data Wobble { damp_seconds: BriefSeconds, safe_seconds: BriefSeconds }
type Wobbles = List<Wobble> where 1 <= it.size <= 8

test "however a room dips before it settles, it gets the calls of one that stayed damp" (
  wobbles: Wobbles,
) {
  set_time_limit(120s)

  // The half second keeps the recovery away from the end of a turn.
  _ = output_after(brisk(RoomEntry { ..paper, settle_seconds: 4.5 }), timeline => {
    var time = 0s, recovery = 0s
    for wobble in wobbles {
      dip = time + 1s * wobble.damp_seconds
      timeline.spell(time, dip)
      time = dip + 1s * wobble.safe_seconds
      recovery = dip + 4.5s
    }

    timeline.wait_until(recovery + 11s)
    names: [Str] = ["ann", "bo", "cy"]
    timeline.expect_calls(List.filled_by(recovery / 10s + 1, turn => (names[turn % 3], 10s * turn)))
    timeline.expect_cancels(ring: 0, [recovery])
  })

  expect Peers.alarms_heard_of.size == 1
}

test "whatever fails, a dip cancels no call and rings nobody again" {
  set_time_limit(120s)
  with_services(() => {
    worker = start_worker(two_rooms(RoomEntry { ..paper, settle_seconds: 90.0 }))
    timeline = Timeline { worker, start: Clock.now() }
    timeline.spell(0s, 1s)

    simulate(() => {
      timeline.spell(7s, 13s)
      wait(6s)
    })

    timeline.wait_until(89s)
    expect Peers.cancel_times(Peers.rings[0]).is_empty()

    // A run that's been stopped or killed leaves its call ringing.
    timeline.wait_until(3m)
    if worker.exit_code() is not none {
      expect Peers.called("paper") == "ann" and Peers.ringing() == "ann"
    } else {
      expect Peers.called("paper") == "ann bo" and ids_rung() == "A A" and Peers.ringing() == ""
      expect stop(worker) == "Open alarms: 0\n"
    }
  })
}
