// These tests run the real main on simulated machines, with a simulated network and clocks.
import tasks
import server/scenarios {
  checkpoint, heal_network, host, partition, run_command, send_sigterm, udp_connect_to,
  udp_listen_at, wait, write_bytes,
}
import ./machines {
  ask_status, command_line, cut_power, expect_no_overlap, openings, start, stop, valve_events,
  wait_for_opening, with_north, with_ring,
}
import ./ring_json { file_of, lone_ring, trio }
import ./status

with scenarios

fn with_lone_controller(scene: fn()) {
  with_north(lone_ring, () => {
    udp_connect_to("grower", 8090)
    scene()
  })
}

// Sends a datagram to the lone controller, and returns its reply, which is empty if none came.
fn send(datagram: [u8]) -> Text { write_bytes("grower", datagram, 100ms).bytes().utf8_lossy() }

test "a controller answers a status request" {
  with_lone_controller(() => {
    wait(20s)
    expect send([1; 100]) == ""
    [block, lease, valve, token, pump, ignored, paused] =
      send(status.request()).lines()[..] else panic("a report has seven lines")
    expect block == "block: north (1 of 1)" and lease == "lease: 10s"
    expect valve.starts_with("valve: open for 7.") and token == "token: turn 1, held by north"
    expect pump.starts_with("pump: promised to north for up to 13.")
    expect ignored == "ignored: 1 without the key, 0 from another ring file"
    expect paused == "paused: ring no, this block no, other blocks 0"
    expect send("status".pad_end(512)).lines().last() == paused
  })
}

test "a short status request, or anything else, gets no reply" {
  with_lone_controller(() => {
    expect send("status") == ""
    expect send("status".pad_end(511)) == ""
    expect send("water".pad_end(512)) == ""
    expect send([0]) == ""
  })
}

test "SIGTERM stops a controller at once" {
  with_lone_controller(() => {
    since = checkpoint()
    send_sigterm()
    expect since.exit_codes() == [0] and checkpoint().at - since.at < 1000
  })
}

test "three controllers take turns" {
  with_ring(trio, since => {
    start("abc", state: none)
    wait(12500ms)
    expect valve_events(since) == [
      "a: valve open, turn 1",
      "a: valve shut, turn 1",
      "b: valve open, turn 2",
      "b: valve shut, turn 2",
      "c: valve open, turn 3",
      "c: valve shut, turn 3",
      "a: valve open, turn 4",
    ]
  })
}

test "after a holder loses power, its lease and the margin are waited out, whatever the date does" {
  with_ring(trio, _ => {
    start("abc", state: none)
    wait_for_opening("b")
    since = checkpoint()
    cut_power("b")
    host("c").move_clock(24h)
    wait(4s)
    expect openings(since).is_empty()
    wait(5s)
    expect openings(since) == "cac"
  })
}

test "after the network has been down, the next block waters within three timeouts" {
  with_ring(trio, _ => {
    start("abc", state: none)
    wait_for_opening("b")
    since = checkpoint()
    wait(1s)
    for name in ["b", "c"] { partition([host(name)]) }
    wait(each(3s, 60s))
    expect openings(since).is_empty()
    heal_network()
    wait(1500ms)
    expect openings(since).starts_with("c")
  })
}

test "SIGTERM shuts the valve and hands the token on" {
  with_ring(trio, _ => {
    start("abc", state: none)
    wait_for_opening("b")
    since = checkpoint()
    stop("b")
    wait(300ms)
    expect valve_events(since) == ["b: valve shut, turn 2", "c: valve open, turn 3"]
    expect since.exit_codes() == [0]
  })
}

test "so does Ctrl-C" {
  with_ring(file_of("abc", lease: "5"), _ => {
    start("ac")
    holder = host("b").start_command(command_line("--block b --state state"))
    wait_for_opening("b")
    wait(1s)
    since = checkpoint()
    holder.signal(:int)
    wait(100ms)
    expect valve_events(since) == ["b: valve shut, turn 2", "c: valve open, turn 3"]
    expect holder.exit_code() == 0
  })
}

test "a controller with the wrong key or another ring file gets no water, and is skipped" {
  with_ring(trio, since => {
    start("a", state: none)
    other_files = [
      trio.with_lease("b", "30"),
      trio.with_margin("0.1"),
      trio.with_timeout("0.6"),
      trio.with_name("c", "x"),
      trio.with_address("c", "10.0.0.9:7400"),
    ]

    if other_files.get(each(0..=other_files.size)) is some(file) {
      start("b", file, state: none)
    } else {
      start("b", state: none, ring_key: "not-the-key-of-this-ring")
    }

    start("c", state: none)
    wait(60s)
    expect openings(since).size > 20 and not openings(since).contains("b")
  })
}

test "the grower can ask any controller for its status, and is told if it's dead" {
  with_ring(trio, _ => {
    start("abc", state: none)
    wait_for_opening("b")
    for name in ["a", "b", "c"] {
      outcome = ask_status(name)
      expect outcome.exit_code == 0 and outcome.stdout.starts_with("block: {name} ")
      expect outcome.stdout.contains("\ntoken: turn 2, held by b\n")
      expect outcome.stdout.contains("\nvalve: open") == (name == "b")
    }

    cut_power("c")
    outcome = ask_status("c")
    expect outcome.exit_code == 1 and outcome.stderr.contains("the controller didn't answer")
  })
}

test "a status is asked for five times, and a reply can't control the terminal" {
  scenarios.run(main, autostart: false, files: [("ring.json", lone_ring.json())], () => {
    udp_listen_at("impostor", 8090)
    requests = each(5, 6)
    (outcome, heard) = tasks.all(
      () => run_command("--ring ring.json --block north --status"),
      () => {
        replies = List.filled_by(requests, _ => write_bytes("impostor", [], 2s).bytes())
        _ = write_bytes("impostor", "valve: \u{1b}[2Jshut", 1ms)
        replies.count(reply => status.is_request(reply))
      },
    )

    // Waiting for a sixth request makes the reply too late.
    expect heard == 5 and outcome.exit_code == if requests == 5 { 0 } else { 1 }
    expect outcome.stdout.contains("shut") == (requests == 5)
    expect not outcome.stdout.contains("\u{1b}")
  })
}

test "a status request that's lost is sent again" {
  with_ring(trio, _ => {
    start("abc", state: none)
    partition([host("office")])
    (outcome, _) = tasks.all(
      () => ask_status("a"),
      () => {
        wait(1200ms)
        heal_network()
      },
    )

    expect outcome.exit_code == 0
  })
}

test "whatever fails, no two valves are open at once, and then every block gets water" {
  set_time_limit(120s)
  with_ring(trio, began => {
    start("abc", state: none)

    // Cheaper runs let the simulation try more faults.
    interval = 400ms
    wait_for_opening("a", interval)

    // The check reads dates from the output. Another test moves the date.
    simulate(except: [:clock_jump], () => wait(6s))
    for name in ["a", "b", "c"] { wait_for_opening(name, interval) }
    expect_no_overlap(began, trio)
  })
}
