// These tests run the real main on a simulated network and clock, so a wait takes no time and a
// race can be repeated. Those on what the instrument does are in scenes/.
import server/scenarios { checkpoint, send_sigterm, wait, write_bytes }
import ./scenes/client { ask, ask_as, field, number, refusal_of, rows, start_run, status, tell }

// At a speed of 0, only ADVANCE moves the instrument, so its replies are exact. An option that's
// left out has main's own default.
pub fn with_server(speed: Int = 0, delay: Int? = none, seed: Int? = none, scene: fn()) {
  var options: List<Text> = ["--listen", "127.0.0.1:8090", "--speed", "{speed}"]
  if delay is some(microliters) { options += ["--delay", "{microliters}"] }
  if seed is some(chosen) { options += ["--seed", "{chosen}"] }
  scenarios.run(main, settings: options.map(option => option[..]), scene)
}

// ## Connections

test "clients share one instrument" with scenarios {
  with_server(() => {
    expect status("state") == "off"
    expect ask_as("b", "FLOW 2.5\r\nPUMP ON") == "OK\nOK"
    expect status("state") == "settling"
    expect field(ask("METHOD"), "flow") == "2.5"
  })
}

test "a bad argument is refused, and the connection stays open" with scenarios {
  with_server(() => {
    expect ask("FLOW 10.1") == "ERR range a number is out of range"
    expect refusal_of("FLOW fast") == "syntax"
    expect field(ask("METHOD"), "flow") == "5.0"
  })
}

test "a line that isn't a command closes the connection" with scenarios {
  with_server(() => {
    reply = write_bytes("b", "HELO there\nPUMP ON\n", 1s)
    expect reply.bytes() == "ERR unknown that isn't a command\n"
    expect reply.is_closed()
    expect status("state") == "off"
  })
}

test "a line that's too long closes the connection" with scenarios {
  with_server(() => {
    reply = write_bytes("b", "FLOW {"1".repeat(2_000)}\n", 1s)
    expect reply.bytes() == "ERR too_long the line is over 1024 bytes\n"
    expect reply.is_closed()
  })
}

test "a shutdown doesn't wait for an idle client" with scenarios {
  with_server(speed: each(0, 1), () => {
    tell(["PUMP ON"])
    since = checkpoint()
    send_sigterm()
    expect since.exit_codes() == [0]
    elapsed_ms = checkpoint().at - since.at
    expect elapsed_ms < 1000
  })
}

// ## Options and settings

test "a new server has no results, and nothing to stop or reset" with scenarios {
  with_server(seed: 2, () => {
    expect ask("DETECTOR") == "OK clock=0.00 signal=39.960"
    for listing in ["PEAKS", "TUBES"] {
      expect ask(listing) == "ERR no_run nothing has been injected yet"
    }

    tell(["STOP", "RESET"])
    expect ask("GRADIENT 1:10 2:20")
      == "ERR gradient a gradient needs two or more points, with times that rise from 0"
    expect ask("STATUS") == "OK state=off clock=0.00 blend=10.0 pressure=0.0 to_settle=24.000"
  })
}

test "the method can be read back" with scenarios {
  with_server(() => {
    tell(["LIMIT 250", "THRESHOLD 2.5", "RACK 12 1.5"])
    expect ask("METHOD")
      == "OK flow=5.0 limit=250.0 gradient=0.00:10.0,20.00:90.0 threshold=2.500 tubes=12 "
        + "capacity=1.500 delay=1.500"
  })
}

test "the line's delay is a setting" with scenarios {
  with_server(delay: 330, () => {
    start_run(["GRADIENT 0:50 10:50"], "100:50")
    tell(["ADVANCE 3.2"])
    expect rows("PEAKS")[0].ends_with("collected=1.170 waste=0.000 pending=0.330")
  })
}

test "the instrument keeps time by itself, at its speed" with scenarios {
  speed = each(0, 1, 60)
  with_server(speed: speed, () => {
    before = number(ask("STATUS"), "clock")
    wait(59_900ms)  // With the 100 ms that a reply is waited for, that's a minute.
    elapsed = number(ask("STATUS"), "clock") - before

    // The instrument is moved every 20 ms, and only by whole ticks.
    expect (elapsed - F64(speed)).abs() <= 0.011 + F64(speed) * 0.02 / 60.0
  })
}
