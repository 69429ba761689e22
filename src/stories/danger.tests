// Urgent calls, for a room beyond `danger_low` or `danger_high`.
import server/scenarios { FakeResponse, Peers, set_peer, wait }
import ../config_files { RoomEntry, brisk, delayed_and_held, paper, paper_with_danger, two_rooms }
import ../services { Services, reading }
import ./timeline {
  Level, ids_rung, output_after, percents_rung, set_humidity, start_worker, stop, urgencies,
  with_services,
}

with scenarios, Peers = Services()

// ## Turning urgent

test "danger ends a delay and an ordinary hold, and urgency lapses with its acknowledgment" {
  output = output_after(brisk(delayed_and_held), timeline => {
    timeline.read_from(0s, 65.0)
    timeline.read_from(2s, 65.1)
    timeline.acknowledge_at(3s, "ann")
    timeline.read_from(5s, 60.0)
    timeline.acknowledge_at(34s, "ann")
    timeline.read_from(40s, 34.9)
    timeline.acknowledge_at(41s, "ann")
    timeline.wait_until(60s)
    timeline.expect_calls([("ann", 2s), ("ann", 33s), ("ann", 40s)])
  })

  expect urgencies() == [true, false, true] and ids_rung() == "A B C"
  expect Peers.alarms_heard_of.size == 3
  expect output.log.count("%, dangerous, so urgent calls start at once") == 2
  expect output.report.contains(`min, urgent, acknowledged by "ann" (alarm `)
}

test "a room that keeps crossing a danger limit starts again once, and then gets past bo" {
  _ = output_after(brisk(delayed_and_held), timeline => {
    timeline.read_from(0s, 60.0)
    for second in 16..=37 {
      timeline.read_from(1s * second, if second % 2 == 0 { 70.0 } else { 60.0 })
    }

    timeline.expect_calls([("ann", 4s), ("bo", 14s), ("bo", 16s), ("cy", 26s), ("ann", 36s)])
    timeline.expect_cancels(ring: 0, [16s])
  })

  expect urgencies() == [false, false, true, true, true] and ids_rung() == "A A B B B"
}

test "the report has an urgent alarm's latest id, and the one that couldn't be canceled" {
  Peers.refuse_to_cancel([0, 1, 2])
  output = output_after(brisk(delayed_and_held), timeline => {
    timeline.read_from(0s, 60.0)
    timeline.acknowledge_at(6s, "ann")
    timeline.read_from(12s, 70.0)
    timeline.wait_until(23s)
    timeline.expect_calls([("ann", 4s), ("ann", 12s), ("bo", 22s)])
  })

  expect urgencies() == [false, true, true] and ids_rung() == "A B B"
  expect output.report == """
    Open alarms: 1
    - paper: 70% (safe is 45% to 55%), open for 0 min, urgent, waiting for bo (alarm B)
    Warning: earlier calls about paper couldn't be canceled (alarm A)

    """
}

test "a danger limit can be the end of the range, and says nothing of the other side" {
  (percent, time, is_urgent) = each((44.9, 0s, true), (99.0, 4s, false))
  age_seconds = each(0, 100_000)
  _ = output_after(brisk(RoomEntry { ..paper, delay_seconds: 4.0, danger_low: 45.0 }), timeline => {
    Peers.set_sensor("paper", reading(percent, age_seconds))
    timeline.wait_until(5s)
    timeline.expect_calls([("ann", time)])
  })

  expect urgencies() == [is_urgent] and Peers.alarms_heard_of.size == 1
}

test "an ordinary call's acknowledgment that's on its way back doesn't quiet the urgent ones" {
  _ = output_after(brisk(RoomEntry { ..paper, danger_high: 65.0 }), timeline => {
    timeline.read_from(0s, 60.0)
    timeline.acknowledge_at(1s, "ann")
    Peers.delay_checks(3s)
    timeline.read_from(2s, 70.0)
    Peers.delay_checks(0s)
    timeline.wait_until(13s)
    timeline.expect_calls([("ann", 0s), ("ann", 2s), ("bo", 12s)])
  })
}

test "an urgent call doesn't wait for an ordinary one that's still on its way, which never rings" {
  _ = output_after(brisk(RoomEntry { ..paper, danger_high: 65.0 }), timeline => {
    set_peer("pager", :slow(5s))
    timeline.read_from(0s, 60.0)
    timeline.read_from(2s, 70.0)
    set_peer("pager", :ok)
    timeline.wait_until(9s)
    timeline.expect_calls([("ann", 2s)])
  })

  expect urgencies() == [true] and Peers.tries.size == 2 and Peers.alarms_heard_of.size == 2
}

test "whatever fails, danger gets past an ordinary call's hold, and the old id is canceled" {
  set_time_limit(120s)
  config = two_rooms(RoomEntry { ..paper, hold_seconds: 3600.0, danger_high: 65.0 })
  with_services(() => {
    var worker = start_worker(config)
    set_humidity("paper", 60.0)
    wait(6s)
    Peers.acknowledge("ann")

    simulate(() => {
      wait(6s)
      set_humidity("paper", 85.0)
      wait(12s)
    })

    // A run that's been killed leaves its calls as they were, and the next starts from the top.
    has_ended = worker.exit_code() is not none
    if has_ended { worker = start_worker(config) }
    wait(90s)

    // Three failures end ann's turn, though one of those calls may have reached her.
    is_passed_over = worker.stderr().count("the call to ann failed") == 3
    if is_passed_over {
      has_reached_ann = Peers.tries.any(call => call.to == "ann" and call.is_urgent)
      expect Peers.ringing() == if has_reached_ann { "ann bo cy" } else { "bo cy" }
      expect Peers.rings.all(ring => ring.is_urgent == (not Peers.is_canceled(ring)))
    } else if not has_ended {
      expect Peers.ringing() == "ann bo" and urgencies() == [false, true, true]
    }

    expect stop(worker).contains("urgent, waiting for {if is_passed_over { "cy" } else { "bo" }}")
  })
}

// ## Damp and dry

test "an answer about damp air doesn't hide dangerously dry air, while settling or held" {
  (room, canceled_at) = each(
    (RoomEntry { ..paper_with_danger, settle_seconds: 5.0 }, 4s),
    (RoomEntry { ..paper_with_danger, hold_seconds: 30.0 }, 3s),
  )
  output = output_after(brisk(room), timeline => {
    timeline.read_from(0s, 70.0)
    timeline.acknowledge_at(1s, "ann")
    timeline.read_from(3s, 50.0)
    timeline.read_from(4s, 10.0)
    timeline.acknowledge_at(5s, "ann")
    timeline.wait_until(25s)
    timeline.expect_calls([("ann", 0s), ("ann", 4s)])
    timeline.expect_cancels(ring: 0, [canceled_at])
    timeline.expect_cancels(ring: 1, [])
  })

  expect urgencies() == [true, true] and percents_rung() == [70.0, 10.0] and ids_rung() == "A B"
  expect output.log.count("dangerous on a side that wasn't acknowledged") == 1
}

test "an answer about damp air is dropped if the room is already dangerously dry" {
  output = output_after(brisk(paper_with_danger), timeline => {
    timeline.read_from(0s, 70.0)
    timeline.read_from(2s, 10.0)
    timeline.wait_until(3s)
    if each(false, true) { Peers.set_sensor("paper", FakeResponse { status: 404 }) }
    timeline.acknowledge_at(5s, "ann")
    timeline.wait_until(17s)
    timeline.expect_calls([("ann", 0s), ("ann", 5s), ("bo", 15s)])
    timeline.expect_cancels(ring: 0, [5s])
  })

  expect urgencies() == [true, true, true] and percents_rung() == [70.0, 10.0, 10.0]
  expect ids_rung() == "A B B"
  expect output.log.count("dangerous on a side that wasn't acknowledged") == 1
}

test "an answer covers neither side if a call that was refused was about the other" {
  Peers.refuse_calls_to("ann")
  _ = output_after(brisk(paper_with_danger), timeline => {
    timeline.read_from(0s, 70.0)
    timeline.read_from(1s, 10.0)
    Peers.accept_all_calls()
    timeline.acknowledge_at(4s, "ann")
    timeline.wait_until(5s)
    timeline.expect_tries("ann", [0s, 2s, 4s])
    timeline.expect_calls([("ann", 2s), ("ann", 4s)])
    timeline.expect_cancels(ring: 0, [4s])
  })

  expect Peers.tries.map(call => call.percent) == [70.0, 10.0, 10.0]
  expect urgencies() == [true, true] and ids_rung() == "A B"
}

test "an answer is judged by the last bad reading alone, and dropped when the danger comes back" {
  _ = output_after(brisk(paper_with_danger), timeline => {
    timeline.read_from(0s, 70.0)
    timeline.read_from(2s, 10.0)
    timeline.read_from(3s, 40.0)
    timeline.acknowledge_at(5s, "ann")
    timeline.read_from(8s, 10.0)
    timeline.wait_until(9s)
    timeline.expect_calls([("ann", 0s), ("ann", 8s)])
    timeline.expect_cancels(ring: 0, [8s])
  })

  expect urgencies() == [true, true] and percents_rung() == [70.0, 10.0] and ids_rung() == "A B"
}

test "an answer about damp air covers damper air, and dry air that isn't dangerous" {
  _ = output_after(brisk(paper_with_danger), timeline => {
    timeline.read_from(0s, 70.0)
    timeline.read_from(2s, each(99.0, 40.0))
    timeline.acknowledge_at(5s, "ann")
    timeline.wait_until(17s)
    timeline.expect_calls([("ann", 0s)])
    timeline.expect_cancels(ring: 0, [])
  })
}

test "a room that swings between both dangers is called about in order, under one id" {
  _ = output_after(brisk(paper_with_danger), timeline => {
    for second in 0..=22 {
      timeline.read_from(1s * second, if second % 2 == 0 { 70.0 } else { 10.0 })
    }

    timeline.expect_calls([("ann", 0s), ("bo", 10s), ("cy", 20s)])
    timeline.expect_cancels(ring: 0, [])
  })

  expect urgencies() == [true, true, true] and ids_rung() == "A A A"
}

data Swing { level: Level, acknowledges: Bool, outlasts_turn: Bool }
type Swings = List<Swing> where it.size <= 10
data SwingingRoom { has_hold: Bool, settles: Bool, refuses_bo: Bool }

test "however a room swings, its danger is being called about, or was answered for that side" (
  room: SwingingRoom,
  swings: Swings,
) {
  set_time_limit(120s)
  entry = RoomEntry {
    ..paper_with_danger,
    hold_seconds: if room.has_hold { 30.0 } else { none },
    settle_seconds: if room.settles { 5.0 } else { none },
  }

  if room.refuses_bo { Peers.refuse_calls_to("bo") }

  _ = output_after(brisk(entry, poll_seconds: 1.0), _ => {
    wait(1s)  // The worker is ready for a signal by now.
    for swing in swings {
      set_humidity("paper", swing.level.percent)
      wait(if swing.outlasts_turn { 11.5s } else { 1.5s })
      if swing.acknowledges and Peers.rings.last() is some(ring) { Peers.acknowledge(ring.to) }
      wait(1.5s)
      if not swing.level.is_dangerous() { continue }

      latest = Peers.tries.last() else panic("nobody was called")
      expect latest.is_urgent
      if Peers.is_acknowledged(latest) {
        for call in Peers.tries.filter(call => call.alarm == latest.alarm) {
          expect (call.percent > 55.0) == (swing.level is :too_damp)
        }
      } else {
        expect not Peers.is_canceled(latest)
      }
    }
  })
}

// ## Urgent calls that fail

test "a refused number gets three urgent attempts" {
  Peers.refuse_calls_to("ann", status: 422)
  _ = output_after(brisk(paper_with_danger), timeline => {
    timeline.read_from(0s, 90.0)
    timeline.wait_until(15s)
    timeline.expect_tries("ann", [0s, 2s, 6s])
    timeline.expect_calls([("bo", 14s)])
  })
}

test "danger gives a refused number three more attempts, under a new id" {
  Peers.refuse_calls_to("ann", status: 422)
  _ = output_after(brisk(paper_with_danger), timeline => {
    timeline.read_from(0s, 60.0)
    timeline.read_from(10s, 90.0)
    timeline.wait_until(25s)
    timeline.expect_tries("ann", [0s, 2s, 6s, 10s, 12s, 16s])
    timeline.expect_calls([("bo", 24s)])
  })

  expect Peers.tries.chunks_by(call => call.alarm).map(calls => calls.size) == [3, 4]
}

test "a refused number keeps its eight attempts in a room that isn't in danger" {
  Peers.refuse_calls_to("ann", status: 422)
  _ = output_after(brisk(paper_with_danger, poll_seconds: 5.0), timeline => {
    timeline.read_from(0s, 60.0)
    timeline.wait_until(243s)
    timeline.expect_tries("ann", [0s, 2s, 6s, 14s, 30s, 62s, 122s, 182s])
    timeline.expect_calls([("bo", 242s)])
  })
}

test "urgent calls that stall get three attempts too" {
  Peers.stall_calls("paper")
  _ = output_after(brisk(paper_with_danger), timeline => {
    timeline.read_from(0s, 90.0)
    timeline.wait_until(45s)
    timeline.expect_tries("ann", [0s, 12s, 26s])
    timeline.expect_tries("bo", [44s])
  })
}
