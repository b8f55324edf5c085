// A scene runs the real main on a simulated network and clock, so a wait takes no time and a race
// can be repeated. This file starts the server, and tests its options. The other scenes are in
// scenes/, with a file for each subject.
import server/scenarios { checkpoint }
import ./scenes/clients { send, watch }
import ./scenes/setups { build_to_an_oasis }

pub fn with_server(scenario: fn()) { with_options("", scenario) }

pub fn with_options(options: Str, scenario: fn()) {
  arguments = "--listen 127.0.0.1:8090 {options}"
  scenarios.run(main, settings: arguments.words().list(), scenario)
}

test "the options set the time for a move, and the pace of a collapse" with scenarios {
  with_options("--move-time 20s --tick 2s", () => {
    build_to_an_oasis()
    since = checkpoint()
    _ = send("ann", "push I6 E\n")
    expect watch("ann").starts_with("Time is up for blue.\n")
    elapsed_ms = checkpoint().at - since.at
    expect 19_000 + 15 * 2000 <= elapsed_ms < 22_000 + 15 * 2000
  })
}

test "the server doesn't start without room for a game" with scenarios {
  scenarios.run(main, autostart: false, () => {
    result = scenarios.run_command("--listen 127.0.0.1:8090 --max-games {each(0, -1)}")
    expect result.exit_code == 2 and result.stderr.contains("has to be at least 1")
  })
}

test "the server doesn't start without an address, or with a bad time" with scenarios {
  scenarios.run(main, autostart: false, () => {
    arguments =
      each("", "--listen 127.0.0.1:8090 --tick fast", "--listen 127.0.0.1:8090 --move-time 999ms")
    expect scenarios.run_command(arguments).exit_code == 2
  })
}

test "a second server on the same port gives up, and the first carries on" with scenarios {
  with_server(() => {
    _ = send("ann", "new 2 1 3\n")
    expect scenarios.run_command("--listen 127.0.0.1:8090").exit_code == 1
    expect send("bo", "join 1\n").ends_with("\nTurn 1 of 1: red may stand 3 pieces.\n")
  })
}
