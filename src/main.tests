// These tests run the real main on a simulated network, disk and clock.
import server/scenarios { checkpoint, send_sigterm, udp_connect_to, write_bytes }
import ./sample { request }

with scenarios

fn with_server(scenario: fn()) {
  scenarios.run(
    main,
    settings: ["--listen", "127.0.0.1:8090", "--plan", "plan.json"],
    files: [("plan.json", sample.plan_json)],
    scenario,
  )
}

// Sends a datagram from the named screen. Returns the reply, which is empty if there wasn't one.
fn send(screen: Str, datagram: [u8]) -> Text {
  udp_connect_to(screen, 8090)
  write_bytes(screen, datagram, 1s).bytes().utf8_lossy()
}

test "a request is answered, and anything else is ignored" {
  with_server(() => {
    for noise in ["hello", "[]", `{"reply_to":1}`] { expect send("screen", noise) == "" }

    expect send("screen", request("AF12", "14", "20:00", "21:00"))
      == `{"reply_to":1,"fits":true,"conflicts":[],"swaps":[]}`
  })
}

test "the server stops promptly when it's told to" {
  with_server(() => {
    since = checkpoint()
    send_sigterm()
    expect since.exit_codes() == [0] and checkpoint().at - since.at < 1000
  })
}
