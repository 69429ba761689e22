// Canceling the calls about a room that has recovered, and those under an id that was replaced.
import server/scenarios { FakeResponse, PeerResponse, Peers, checkpoint, set_peer, wait }
import ../config_files { RoomEntry, brisk, oil, paper, two_rooms }
import ../services { CancelReply, Services }
import ./timeline { ids_rung, letter, output_after, stop }

with scenarios, Peers = Services()

// ## At a recovery

test "a recovery cancels that room's calls, and no other's" {
  _ = output_after(two_rooms(), timeline => {
    timeline.read_from(1s, 70.0)
    timeline.read_from(1s, 70.0, room: oil.name)
    timeline.read_from(71s, 50.0)
    timeline.wait_until(77s)
    expect Peers.ringing() == "di ed"
    timeline.wait_until(197s)
    expect Peers.called("paper") == "ann bo"
  })
}

test "a recovery ends the retries, during an attempt or between two" {
  _ = output_after(two_rooms(), timeline => {
    set_peer("pager", each(:stall, :status(503)))
    timeline.read_from(1s, 70.0)
    timeline.read_from(18s, 50.0)
    timeline.wait_until(21s)
    since = checkpoint()
    set_peer("pager", :ok)
    timeline.wait_until(141s)
    expect since.outgoing_calls("PUT").is_empty() and Peers.rings.is_empty()
  })
}

test "a call that reaches the service after the recovery doesn't ring" {
  _ = output_after(two_rooms(), timeline => {
    set_peer("pager", :slow(8s))
    timeline.read_from(1s, 70.0)
    timeline.wait_until(7s)
    set_peer("pager", :ok)
    timeline.read_from(7s, 50.0)
    timeline.wait_until(37s)
    expect Peers.tries.size == 1 and Peers.rings.is_empty()
  })
}

test "a cancellation is retried until it gets through" {
  _ = output_after(two_rooms(), timeline => {
    timeline.read_from(1s, 70.0)
    timeline.wait_until(11s)
    set_peer("pager", each(:down, :stall))
    timeline.read_from(11s, 50.0)
    timeline.wait_until(71s)
    expect Peers.ringing() == "ann"
    set_peer("pager", :ok)
    timeline.wait_until(87s)
    expect Peers.ringing() == ""
  })
}

test "a cancellation that's refused is tried every 5 seconds" {
  _ = output_after(two_rooms(), timeline => {
    Peers.refuse_to_cancel([0])
    timeline.read_from(1s, 70.0)
    timeline.wait_until(11s)
    since = checkpoint()
    timeline.read_from(11s, 50.0)
    timeline.wait_until(41s)
    expect since.outgoing_calls("DELETE").size == 6
  })
}

// ## Several at once

test "all the alarms that closed during an outage are canceled, and the open one isn't" {
  output = output_after(two_rooms(), timeline => {
    Peers.refuse_to_cancel([0, 1, 2])
    timeline.hover(from: 1s, damp_for: 5s, safe_for: 5s, spells: 3)
    timeline.read_from(31s, 70.0)
    timeline.wait_until(41s)
    expect Peers.ringing() == "ann ann ann ann"

    Peers.refuse_to_cancel([])
    timeline.wait_until(47s)
    expect Peers.ringing() == "ann" and not Peers.is_canceled(Peers.rings[3])
  })

  expect not output.report.contains("Warning")
}

test "a cancellation that keeps failing doesn't leave the room's other calls ringing" {
  stuck = each(0..3)
  _ = output_after(two_rooms(), timeline => {
    Peers.refuse_to_cancel([0, 1, 2])
    timeline.hover(from: 1s, damp_for: 5s, safe_for: 5s, spells: 3)
    Peers.refuse_to_cancel([stuck])
    timeline.wait_until(47s)
    expect Peers.ringing() == "ann" and not Peers.is_canceled(Peers.rings[stuck])

    Peers.refuse_to_cancel([])
    timeline.wait_until(53s)
    expect Peers.ringing() == ""
  })
}

test "a recovery is canceled at once, while the pager stalls on an earlier one or refuses it" {
  Peers.set_cancel_reply(0, FakeResponse { status: 500, delay_ms: each(60_000, 0) })
  output = output_after(brisk(), timeline => {
    timeline.spell(0s, 1s)
    timeline.spell(2s, 3s)
    timeline.wait_until(10s)
    expect Peers.rings.map(ring => Peers.is_canceled(ring)) == [false, true]
    expect timeline.is_near(Peers.cancel_times(Peers.rings[1])[0], 3s)

    Peers.refuse_to_cancel([])
    timeline.wait_until(20s)
    expect Peers.ringing() == ""
    timeline.wait_until(21s)
  })

  expect output.report == "Open alarms: 0\n"
}

test "an earlier cancellation gets its retry while a room keeps adding ones that fail" {
  Peers.refuse_to_cancel(List.filled_by(15, at => at))
  _ = output_after(brisk(), timeline => {
    timeline.hover(from: 0s, damp_for: 1s, safe_for: 1s, spells: 3)
    Peers.set_cancel_reply(0, FakeResponse { status: 204 })
    timeline.hover(from: 6s, damp_for: 1s, safe_for: 1s, spells: 12)
    expect Peers.is_canceled(Peers.rings[0])
  })
}

test "replaced and recovered ids hold up no call, and are reported in order of age" {
  for ring in 0..4 { Peers.set_cancel_reply(ring, CancelReply.stalls.response()) }
  output = output_after(brisk(RoomEntry { ..paper, hold_seconds: 1.0 }), timeline => {
    for start in [0s, 4s] {
      timeline.read_from(start, 60.0)
      timeline.acknowledge_at(start + 1s, "ann")
      timeline.read_from(start + 3s, 50.0)
    }

    timeline.wait_until(40s)
    timeline.expect_calls([("ann", 0s), ("ann", 2s), ("ann", 4s), ("ann", 6s)])
    for ring, time in [2s, 3s, 6s, 7s] {
      expect timeline.is_near(Peers.cancel_times(Peers.rings[ring])[0], time)
    }
  })

  expect ids_rung() == "A B C D"
  expect output.report == """
    Open alarms: 0
    Warning: earlier calls about paper couldn't be canceled (alarm A)
    Warning: paper recovered, but its calls couldn't be canceled (alarm B)
    Warning: earlier calls about paper couldn't be canceled (alarm C)
    Warning: paper recovered, but its calls couldn't be canceled (alarm D)

    """
}

type SafeSeconds = Int where 1 <= it <= 7
data Spell { reply: CancelReply, safe_seconds: SafeSeconds }
type Spells = List<Spell> where 1 <= it.size <= 5

test "a recovery is canceled and retried on time, whatever becomes of earlier ones" (
  spells: Spells,
) {
  set_time_limit(120s)
  _ = output_after(brisk(), timeline => {
    var time = 0s
    for at, spell in spells {
      Peers.set_cancel_reply(at, spell.reply.response())
      recovery = time + 1s
      timeline.spell(time, recovery)
      time = recovery + if at == spells.size - 1 { 16s } else { 1s * spell.safe_seconds }
      timeline.wait_until(time)

      tries = Peers.cancel_times(Peers.rings[at])
      expect tries.size >= 1 and timeline.is_near(tries[0], recovery)

      retry = recovery + min(1ms * spell.reply.delay_ms, 10s) + 5s
      if spell.reply.status == 204 {
        expect tries.size == 1
      } else if retry < time {
        expect tries.size >= 2 and timeline.is_near(tries[1], retry)
      }
    }

    // None was dropped to make way for a later one.
    Peers.refuse_to_cancel([])
    wait(16s)
    expect Peers.ringing() == ""
  })
}

// ## At a shutdown

test "a shutdown makes a last try at canceling, and reports it if that fails" {
  warning = "Warning: paper recovered, but its calls couldn't be canceled (alarm A)\n"
  (pager_at_end, ringing, ending) =
    each((PeerResponse.ok, "", ""), (PeerResponse.stall, "ann", warning))
  output = output_after(two_rooms(), timeline => {
    timeline.read_from(1s, 70.0)
    timeline.wait_until(11s)
    set_peer("pager", :stall)
    timeline.read_from(11s, 50.0)
    timeline.wait_until(17s)
    set_peer("pager", pager_at_end)
    _ = stop(timeline.worker)
    expect Peers.ringing() == ringing
  })

  expect output.report == "Open alarms: 0\n{ending}"
}

test "a cancellation that's refused at shutdown doesn't leave the room's other calls ringing" {
  stuck = each(0..3)
  _ = output_after(two_rooms(), timeline => {
    Peers.refuse_to_cancel([0, 1, 2])
    timeline.hover(from: 1s, damp_for: 5s, safe_for: 5s, spells: 3)
    Peers.refuse_to_cancel([stuck])
    _ = stop(timeline.worker)
    expect Peers.ringing() == "ann" and not Peers.is_canceled(Peers.rings[stuck])
  })
}

type CancelReplies = List<CancelReply> where it.size <= 6
type Pause = Int where 0 <= it <= 12

test "a shutdown cancels all that the pager will, whatever it does about the rest" (
  replies: CancelReplies,
  seconds_to_shutdown: Pause,
) {
  set_time_limit(120s)
  output = output_after(two_rooms(), timeline => {
    Peers.refuse_to_cancel(List.filled_by(replies.size, at => at))
    timeline.hover(from: 1s, damp_for: 5s, safe_for: 5s, spells: replies.size)
    for at, reply in replies { Peers.set_cancel_reply(at, reply.response()) }

    wait(1s * seconds_to_shutdown)
    timeline.worker.signal(:term)
    expect timeline.worker.wait_for_exit(2100ms) == 0
    expect Peers.rings.map(ring => Peers.is_canceled(ring))
      == replies.map(reply => reply.status == 204)
  })

  var expected = "Open alarms: 0\n"
  for at, reply in replies {
    if reply.status == 204 { continue }
    expected.add(
      "Warning: paper recovered, but its calls couldn't be canceled (alarm {letter(at)})\n"
    )
  }

  expect output.report == expected
}
