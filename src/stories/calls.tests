// Calling a room's conservators in order, until one acknowledges.
import server/scenarios {
  Behavior, PeerResponse, Peers, checkpoint, set_peer, set_peer_behavior, wait,
}
import ../config_files { ConfigFile, RoomEntry, oil, paper, two_rooms }
import ../services { Services, reading }
import ./timeline { output_after, set_humidity, start_worker, stop, with_services }

with scenarios, Peers = Services()

// ## Taking turns

test "conservators are called in order, a minute apart, and then from the top again" {
  _ = output_after(two_rooms(), timeline => {
    timeline.wait_until(31s)
    expect Peers.tries.size == 0

    since = checkpoint()
    timeline.read_from(31s, each(30.5, 70.5))
    timeline.wait_until(231s)
    expect Peers.called("paper") == "ann bo cy ann" and Peers.tries.size == 4
    for i in 1..4 {
      expect 60s <= Peers.rings[i].at - Peers.rings[i - 1].at < 61s
    }

    expect since.outgoing_calls("PUT")[0].contains(`0.5,"low":45,"high":55}`)
  })
}

test "each room is judged by its own range" {
  (percent, called) = each((39.0, "ann di"), (42.0, "ann"), (58.0, "ann"), (61.0, "ann di"))
  _ = output_after(two_rooms(), timeline => {
    timeline.read_from(1s, percent)
    timeline.read_from(6s, percent, room: oil.name)
    timeline.wait_until(11s)
    expect Peers.ringing() == called
  })
}

test "a room's name reaches both services as it's written" {
  name = each("..", "a/b?c=d#e", "50%20+", "dépôt 2", " padded ")
  set_humidity(name, 70.0)
  _ = output_after(ConfigFile { rooms: [RoomEntry { ..paper, name }] }, timeline => {
    timeline.wait_until(1s)
    expect Peers.called(name) == "ann"
  })
}

// ## Acknowledgments

test "an acknowledgment stops the calls, even at the last moment or after one's turn" {
  (time, called) = each((11s, "ann"), (64s, "ann"), (91s, "ann bo"))
  _ = output_after(two_rooms(), timeline => {
    timeline.read_from(1s, 70.0)  // The next poll is at 5 s.
    timeline.acknowledge_at(time, "ann")
    timeline.wait_until(time + 3m)
    expect Peers.called("paper") == called
  })
}

test "a last-moment acknowledgment isn't missed while a slow check is on its way back" {
  (acknowledges, called) = each((true, "ann"), (false, "ann bo"))
  _ = output_after(two_rooms(), timeline => {
    Peers.delay_checks(8s)
    timeline.read_from(1s, 70.0)

    // Ann is called at 5 s. Checks go out 5, 18, 31, 44 and 57 s into her minute, so the last of
    // those has found nothing when she answers, and comes back after her time is up.
    timeline.wait_until(64s)
    if acknowledges { Peers.acknowledge("ann") }
    timeline.wait_until(94s)
    expect Peers.called("paper") == called
  })
}

test "an acknowledgment that names nobody doesn't stop the calls, or hide a real one" {
  nobody = each("", " ", "\t\n", "\u{a0}\u{200b}")
  output = output_after(two_rooms(), timeline => {
    timeline.read_from(1s, 70.0)
    timeline.wait_until(11s)
    Peers.acknowledge_as("ann", nobody)
    timeline.wait_until(71s)
    expect Peers.called("paper") == "ann bo"

    timeline.acknowledge_at(71s, "bo")
    timeline.wait_until(191s)
    expect Peers.called("paper") == "ann bo"
  })

  expect output.report.contains(`acknowledged by "bo"`)
}

test "the calls go on if acknowledgments can't be read" {
  _ = output_after(two_rooms(), timeline => {
    set_peer_behavior("pager", Behavior { body: "<html>" })
    since = checkpoint()
    timeline.read_from(1s, 70.0)
    timeline.wait_until(131s)
    expect since.outgoing_calls("PUT").size == 3
  })
}

// ## Calls that stall

test "a stalled call is retried, and doesn't hold up another room" {
  _ = output_after(two_rooms(), timeline => {
    Peers.stall_calls("paper")
    timeline.read_from(1s, 70.0)
    timeline.read_from(1s, 70.0, room: oil.name)
    timeline.wait_until(67s)
    expect Peers.called("oil & wood") == "di ed"
    expect Peers.called("paper") == "" and Peers.tries.size == 2 + 4
  })
}

test "a stalled call is given up at the configured timeout, and retried 2 seconds later" {
  Peers.stall_calls("paper")
  set_humidity("paper", 70.0)
  _ = output_after(ConfigFile { rooms: [paper], timeout_seconds: 3.0 }, timeline => {
    timeline.wait_until(4.9s)
    expect Peers.tries.size == 1
    timeline.wait_until(5.1s)
    expect Peers.tries.size == 2
  })
}

test "a call whose reply is lost is retried without ringing twice" {
  _ = output_after(two_rooms(), timeline => {
    set_peer("pager", :late(1s))
    timeline.read_from(1s, 70.0)
    timeline.wait_until(16s)
    set_peer("pager", :ok)
    timeline.wait_until(46s)
    expect Peers.called("paper") == "ann" and Peers.tries.size == 4
  })
}

// ## Whatever the air and the pager do

type Happening =
  | damp
  | dry
  | safe
  | silent
  | acknowledgment
  | pager_up
  | pager_stalls
  | pager_refuses

data Chapter { happening: Happening, is_long: Bool }
type Story = List<Chapter> where it.size <= 12

// What anyone could know about the paper room, without seeing the worker's state.
type Facts {
  is_open: Bool = false,
  is_acknowledged: Bool = false,
  is_pager_up: Bool = true,
  earlier_rings: Size = 0,  // how many rings there were before this spell
}

fn Facts.make_happen(edit self, happening: Happening) {
  match happening {
    :damp | :dry => {
      set_humidity("paper", if happening is :damp { 70.0 } else { 30.0 })
      if not @is_open { @earlier_rings = Peers.rings.size }
      @is_open = true
    }
    :safe => {
      set_humidity("paper", 50.0)
      self = Facts { is_pager_up: @is_pager_up }
    }
    :silent => Peers.set_sensor("paper", reading(50.0, age_seconds: 121))
    :acknowledgment => if @is_open and Peers.rings[@earlier_rings..].last() is some(ring) {
      Peers.acknowledge(ring.to)
      @is_acknowledged = true
    }
    :pager_up => @set_pager(:ok)
    :pager_stalls => @set_pager(:stall)
    :pager_refuses => @set_pager(:status(503))
  }
}

fn Facts.set_pager(edit self, response: PeerResponse) {
  set_peer("pager", response)
  @is_pager_up = response is :ok
}

fn Facts.check_after(self, is_long: Bool) {
  wait(6s)  // The worker has polled by now.
  if not is_long { return }

  since_poll = checkpoint()
  wait(5s)  // Any request that had stalled has timed out by now.
  rings_before = Peers.rings.size
  wait(125s)
  if not @is_open { expect since_poll.outgoing_calls("PUT").is_empty() }
  if not @is_pager_up { return }

  expect (Peers.rings.size > rings_before) == (@is_open and not @is_acknowledged)
  for at, ring in Peers.rings {
    expect Peers.is_canceled(ring) == (not @is_open or at < @earlier_rings)
  }
}

test "whatever the air and the pager do, the calls and the report keep the rules" (story: Story) {
  set_time_limit(120s)
  var facts = Facts {}
  output = output_after(two_rooms(), timeline => {
    timeline.wait_until(1s)
    for chapter in story + [Chapter { happening: :pager_up, is_long: true }] {
      facts.make_happen(chapter.happening)
      facts.check_after(chapter.is_long)
    }

    rings = Peers.rings
    for at, ring in rings {
      expect ring.room == "paper" and ring.to == ["ann", "bo", "cy"][ring.step % 3]
      if at == 0 or rings[at - 1].alarm != ring.alarm { continue }
      expect ring.step > rings[at - 1].step

      // Only an alarm's first call can be a resumed one, with less than the whole minute.
      was_first = at < 2 or rings[at - 2].alarm != ring.alarm
      expect ring.at - rings[at - 1].at >= if was_first { 12s } else { 60s }
    }
  })

  expect output.report.starts_with(
    if facts.is_open { "Open alarms: 1\n- paper" } else { "Open alarms: 0\n" }
  )
  expect output.report.contains("acknowledged by") == facts.is_acknowledged
  expect not output.report.contains("couldn't be canceled")
}

test "whatever fails, recovered rooms go quiet and the rest are called in order" {
  set_time_limit(120s)
  with_services(() => {
    var worker = start_worker(two_rooms())
    wait(1s)
    set_humidity("paper", 70.0)
    set_humidity("oil & wood", 70.0)

    simulate(() => {
      wait(12s)
      set_humidity("paper", 50.0)
      wait(12s)
    })

    // The faults include SIGKILL and SIGTERM. Nothing is saved, so the next run starts from the
    // top.
    if worker.exit_code() is some(code) {
      match code {
        137 => {}
        3 => expect worker.stderr().contains("the report was lost")
        else => expect code == 0 and worker.stdout().starts_with("Open alarms: ")
      }

      wait(1m)
      (paper_calls, oil_calls) = (Peers.called("paper"), Peers.called("oil & wood"))
      worker = start_worker(two_rooms())
      wait(100s)
      expect Peers.called("paper") == paper_calls
      expect Peers.called("oil & wood") == "{oil_calls} di ed".trim()
    } else {
      wait(90s)
      expect Peers.called("paper") is "" | "ann"
      expect Peers.called("oil & wood") == "di ed" and Peers.ringing() == "di ed"
    }

    expect stop(worker).starts_with("Open alarms: 1\n- oil & wood")
  })
}
