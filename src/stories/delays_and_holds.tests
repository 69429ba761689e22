// The settings that keep calls back: `delay_seconds` and `hold_seconds`.
import server/scenarios { FakeResponse, Peers, wait }
import ../config_files { ConfigFile, RoomEntry, brisk, delayed_and_held, paper_with_danger }
import ../services { Services }
import ./timeline { Level, ids_rung, output_after, set_humidity, urgencies }

with scenarios, Peers = Services()

test "the pager hears nothing of a delayed alarm, and a new episode has a whole delay" {
  output = output_after(brisk(delayed_and_held), timeline => {
    timeline.spell(0s, 3s)
    timeline.read_from(25s, 60.0)
    timeline.wait_until(28s)
  })

  expect Peers.alarms_heard_of.is_empty()
  (opening, some(ending)) = output.report.cut_text(" (alarm ") else panic("there's no id")
  expect ending.lines().size == 1 and ending.ends_with("-2)\n")
  expect opening == """
    Open alarms: 1
    - paper: 60% (safe is 45% to 55%), open for 0 min, nobody called yet
    """
  expect output.log == """
    rooms to watch: 1
    "paper": 60%, out of range, but calls are delayed
    "paper": 50%, back in range, with no calls to cancel
    "paper": 60%, out of range, but calls are delayed

    """
}

test "an episode's spells add up to its delay, and later calls aren't delayed" {
  _ = output_after(brisk(delayed_and_held), timeline => {
    timeline.spell(0s, 3s)
    timeline.spell(5s, 8s)
    timeline.read_from(10s, 60.0)
    timeline.wait_until(19s)
    timeline.expect_calls([("ann", 6s), ("ann", 10s), ("bo", 18s)])
  })

  expect Peers.alarms_heard_of.size == 2
}

test "a delay ends on time between two polls" {
  config = ConfigFile { ..brisk(delayed_and_held), poll_seconds: 15.0, grace_seconds: 30.0 }
  _ = output_after(config, timeline => {
    timeline.read_from(1s, 60.0)
    timeline.wait_until(20s)
    timeline.expect_calls([("ann", 19s)])
  })
}

test "a delay and a hold both end while the sensor is silent" {
  output = output_after(brisk(delayed_and_held), timeline => {
    timeline.read_from(0s, 60.0)
    timeline.wait_until(1s)
    Peers.set_sensor("paper", FakeResponse { delay_ms: 60_000 })
    timeline.acknowledge_at(15s, "bo")
    timeline.wait_until(61s)
    timeline.expect_calls([("ann", 4s), ("bo", 14s), ("bo", 45s), ("cy", 55s)])
    timeline.expect_cancels(ring: 0, [45s])
  })

  expect ids_rung() == "A A B B" and Peers.ringing() == "bo cy"
  expect output.log.count(`"paper": the hold has lapsed, so calls start again`) == 1
  expect output.report.contains("open for 1 min, waiting for cy (alarm B)\n")
}

test "a hold's reminder goes to the step reached, and not to whoever answered" {
  _ = output_after(brisk(RoomEntry { ..paper_with_danger, hold_seconds: 5.0 }), timeline => {
    timeline.read_from(0s, 60.0)
    timeline.acknowledge_at(12s, "ann")
    timeline.wait_until(18s)
    timeline.expect_calls([("ann", 0s), ("bo", 10s), ("bo", 17s)])
    timeline.expect_cancels(ring: 0, [17s])
  })

  expect ids_rung() == "A A B"
}

test "relapses are held without stretching the hold, and the next one after it calls" {
  output = output_after(brisk(delayed_and_held), timeline => {
    timeline.read_from(0s, 60.0)
    timeline.acknowledge_at(6s, "ann")
    timeline.read_from(8s, 50.0)
    timeline.spell(10s, 20s)
    timeline.spell(25s, 33s)
    timeline.read_from(38s, 60.0)
    timeline.wait_until(49s)
    timeline.expect_calls([("ann", 4s), ("ann", 38s), ("bo", 48s)])
    timeline.expect_cancels(ring: 0, [8s])
    timeline.expect_cancels(ring: 1, [])
  })

  expect Peers.alarms_heard_of.size == 2
  expect output.log.count(`"paper": 60%, out of range again, but held by the acknowledgment`) == 2
  expect not output.log.contains("lapsed")
}

test "a held relapse is reported as acknowledged, and leaves a cancellation's retries alone" {
  Peers.refuse_to_cancel([0])
  output = output_after(brisk(delayed_and_held), timeline => {
    timeline.read_from(0s, 60.0)
    timeline.acknowledge_at(6s, "ann")
    timeline.read_from(8s, 50.0)
    timeline.spell(9s, 10s)
    timeline.read_from(11s, 60.0)
    timeline.wait_until(19s)
    timeline.expect_cancels(ring: 0, [8s, 13s, 18s])
  })

  expect output.report.contains(`open for 0 min, acknowledged by "ann" (alarm `)
}

data Scene { level: Level, acknowledges: Bool, is_long: Bool }
type Scenes = List<Scene> where it.size <= 10

test "with every setting, danger is heard, no alarm is forgotten and no old id rings on" (
  scenes: Scenes,
) {
  set_time_limit(120s)
  _ = output_after(brisk(delayed_and_held, poll_seconds: 1.0), _ => {
    for scene in scenes {
      set_humidity("paper", scene.level.percent)
      wait(1.5s)
      if scene.level.is_dangerous() { expect urgencies().last() == true }

      rings_before = Peers.rings.size
      if scene.acknowledges and Peers.rings.last() is some(ring) { Peers.acknowledge(ring.to) }
      wait(if scene.is_long { 32s } else { 1.5s })
      if scene.level is :safe {
        expect Peers.rings.size == rings_before and Peers.ringing() == ""
      } else if scene.is_long {
        expect Peers.rings.size > rings_before
      }
    }

    set_humidity("paper", 50.0)
    wait(1.5s)
  })

  expect Peers.ringing() == ""
  expect Peers.alarms_heard_of == Set.of(Peers.rings.map(ring => ring.alarm))
  for ring in Peers.rings {
    expect Peers.rings.all(other => other.alarm != ring.alarm or other.is_urgent == ring.is_urgent)
  }
}
