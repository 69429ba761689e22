// Where the calls pick up when a room goes out of range again.
import server/scenarios { Peers, checkpoint }
import ../config_files { ConfigFile, brisk, paper, two_rooms }
import ../services { Services }
import ./timeline { output_after }

with scenarios, Peers = Services()

test "a quick relapse resumes at the step reached, and a later one starts from the top" {
  (safe_for, called) = each((110s, "ann bo bo cy"), (130s, "ann bo ann"))
  _ = output_after(two_rooms(), timeline => {
    timeline.read_from(1s, 70.0)
    timeline.read_from(91s, 50.0)
    timeline.read_from(91s + safe_for, 70.0)
    timeline.wait_until(136s + safe_for)
    expect Peers.called("paper") == called
  })
}

test "a resumed call with little time left gets a fifth of the time to acknowledge" {
  _ = output_after(brisk(), timeline => {
    timeline.spell(0s, 9.5s)
    timeline.read_from(11s, 60.0)
    timeline.wait_until(25s)
    timeline.expect_calls([("ann", 0s), ("ann", 11s), ("bo", 13s), ("cy", 23s)])
  })
}

test "an acknowledgment in a resumed call's extra wait stops the calls" {
  _ = output_after(brisk(), timeline => {
    timeline.spell(0s, 9.5s)
    timeline.read_from(11s, 60.0)
    timeline.wait_until(12.5s)
    Peers.acknowledge("ann")
    timeline.wait_until(25s)
    timeline.expect_calls([("ann", 0s), ("ann", 11s)])
  })
}

test "a resumed call with over a fifth of its time left gets just that" {
  _ = output_after(brisk(), timeline => {
    timeline.spell(0s, 4s)
    timeline.read_from(6s, 60.0)
    timeline.wait_until(15s)
    timeline.expect_calls([("ann", 0s), ("ann", 6s), ("bo", 12s)])
  })
}

test "a recovery doesn't carry over the extra wait" {
  _ = output_after(brisk(), timeline => {
    timeline.spell(0s, 8.5s)
    timeline.spell(10s, 11s)
    timeline.spell(12s, 13s)
    timeline.read_from(14s, 60.0)
    timeline.wait_until(25s)
    timeline.expect_calls([("ann", 0s), ("ann", 10s), ("ann", 12s), ("bo", 14s), ("cy", 24s)])
  })
}

// ## A room that hovers at its limit

test "a room that's damp for 45 seconds of each minute gets past a number that's refused" {
  Peers.refuse_calls_to("ann")
  _ = output_after(ConfigFile { rooms: [paper] }, timeline => {
    timeline.hover(from: 1s, damp_for: 45s, safe_for: 15s, spells: 4)
    expect Peers.called("paper") == "" and Peers.tries.size == 8

    timeline.hover(from: 241s, damp_for: 45s, safe_for: 15s, spells: 1)
    expect Peers.called("paper") == "bo" and Peers.tries.size == 9
  })
}

test "a hovering room moves on when its turn's last check is still unanswered at each recovery" {
  _ = output_after(two_rooms(), timeline => {
    Peers.delay_checks(1m)
    timeline.read_from(1s, 70.0)
    timeline.read_from(66s, 50.0)
    timeline.hover(from: 71s, damp_for: 5s, safe_for: 5s, spells: 2)
    expect Peers.called("paper") == "ann bo bo"
  })
}

test "a hovering room moves on when each spell ends before its stalled call times out" {
  _ = output_after(two_rooms(), timeline => {
    Peers.stall_calls("paper")
    since = checkpoint()
    timeline.hover(from: 1s, damp_for: 5s, safe_for: 5s, spells: 9)
    calls = since.outgoing_calls("PUT")
    expect calls.size == 9 and calls.count(call => call.contains(`"to":"ann"`)) == 8
    expect calls[8].contains(`"to":"bo"`)
  })
}
