// These tests run the real main on a simulated network, disk and clock.
import json
import server/scenarios {
  checkpoint, remove_file, send_sigterm, udp_connect_to, wait, write_bytes, write_file,
}
import ./sample { changed, changed_plan, request, with_member, zz1 }

with scenarios

fn with_server(scenario: fn()) {
  scenarios.run(
    main,
    settings: ["--listen", "127.0.0.1:8090", "--plan", "plan.json"],
    files: [("plan.json", sample.plan_json)],
    scenario,
  )
}

// Sends a datagram from the named screen. Returns the reply, which is empty if there wasn't one.
fn send(screen: Str, datagram: [u8]) -> Text {
  udp_connect_to(screen, 8090)
  write_bytes(screen, datagram, 1s).bytes().utf8_lossy()
}

// Sends a request as a screen does the first time: once for a token, and again with it.
fn ask(screen: Str, request: Str) -> Text {
  send(screen, with_token(request, send(screen, request)))
}

fn conflicts_of(request: Str) -> List<Text> {
  reply = json.parse(ask("screen", request))
  reply.at("conflicts").items().map(it => "{it.at("rule").text()} {it.at("flight").text()}")
}

fn with_token(request: Str, challenge: Str) -> Text {
  with_member(request, "token", token_json(challenge))
}

fn token_json(challenge: Str) -> Text { json.quote(json.parse(challenge).at("token").text()) }

test "a sender without a token learns nothing, and needs a new one after a restart" {
  with_server(() => {
    first = request("AF12", "10L", "08:00", "09:00")
    challenge = send("screen", first)
    expect challenge.starts_with(`{"reply_to":1,"error":"token_needed","token":"`)
    expect challenge.size <= first.size and send("screen", `{"id":1}`) == ""
    expect send("screen", with_token(first, challenge)).contains("EK29")

    send_sigterm()
    scenarios.start([])
    expect send("screen", with_token(first, challenge)).contains("token_needed")
  })
}

test "a request is answered, and anything else is ignored" {
  with_server(() => {
    for noise in ["hello", "[]", `{"reply_to":1}`] { expect send("screen", noise) == "" }

    expect ask("screen", request("AF12", "14", "20:00", "21:00"))
      == `{"reply_to":1,"stale_plan":false,"fits":true,"conflicts":[],"swaps":[]}`
  })
}

// KL07 has stand 14 until 07:40 in the example plan, and until 20:40 in this one.
fn delayed_plan() -> Text { changed_plan("T07:40", "T20:40") }

// Asks for stand 14 in the evening, and returns what the reply says of the plan and the fit.
fn ask_for_14(screen: Str) -> Text {
  reply = json.parse(ask(screen, request("AF12", "14", "20:00", "21:00")))
  age = if reply.at("stale_plan").bool() { "stale" } else { "current" }
  "{age} {if reply.at("fits").bool() { "fits" } else { "conflict" }}"
}

test "a new plan is taken up, and answers are marked as stale until it is" {
  with_server(() => {
    expect ask_for_14("screen") == "current fits"
    write_file("plan.json", delayed_plan())
    expect ask_for_14("screen") == "stale fits"
    wait(3s)
    expect ask_for_14("screen") == "current conflict"
  })
}

test "an answer with conflicts is marked as stale too, until the new plan is taken up" {
  with_server(() => {
    write_file("plan.json", delayed_plan())
    wait(3s)
    expect ask_for_14("screen") == "current conflict"
    write_file("plan.json", sample.plan_json)
    expect ask_for_14("screen") == "stale conflict"
    wait(3s)
    expect ask_for_14("screen") == "current fits"
  })
}

test "while the file is broken, empty or missing, answers are marked as stale" {
  damage = each("broken", "empty", "missing")
  with_server(() => {
    match damage {
      "broken" => write_file("plan.json", delayed_plan()[..500])
      "empty" => write_file("plan.json", "")
      else => remove_file("plan.json")
    }

    wait(10s)
    expect ask_for_14("screen") == "stale fits"
    expect ask("screen", request("AF12", "13", "20:00", "21:00")).contains(`"stale_plan":true`)

    write_file("plan.json", delayed_plan())
    wait(3s)
    expect ask_for_14("screen") == "current conflict"
  })
}

test "screens that ask at once while the plan changes never take the old one for current" {
  with_server(() => {
    write_file("plan.json", delayed_plan())
    replies = simulate(only: [], () => tasks.map_index(6, i => {
      wait(1s * (i / 2))
      ask_for_14("screen-{i}")
    }))

    expect replies.all(reply => reply == "stale fits" or reply == "current conflict")
    expect replies.has("stale fits") and replies.has("current conflict")
  })
}

test "the server doesn't start with a plan that it can't read" {
  scenarios.run(main, autostart: false, files: [("plan.json", "\{}")], () => {
    name = each("plan.json", "missing.json")
    server = scenarios.start_command("--listen 127.0.0.1:8090 --plan {name}")
    expect server.wait_for_exit(5s) == 2
  })
}

test "the server starts with a plan that has conflicts, and reports only the proposed flight's" {
  plan = changed_plan(`"stand": "14"`, `"stand": "10L"`)
  settings: List<Text> = ["--listen", "127.0.0.1:8090", "--plan", "plan.json"]
  scenarios.run(main, settings: settings, files: [("plan.json", plan)], () => {
    expect conflicts_of(request("AF12", "10L", "06:30", "07:30")) == ["same_stand KL07"]
    expect conflicts_of(request("KL07", "10L", "06:00", "07:40")) == ["same_stand AF12"]
    expect ask("screen", request("BA85", "11", "12:00", "14:00")).contains(`"fits":true`)
  })
}

test "the server exits with 2 for a bad option, and with 1 if its port is taken" {
  with_server(() => {
    (options, code) = each(
      ("--listen 127.0.0.1:8091", 2),
      ("--listen 127.0.0.1:8091 --plan plan.json --fast", 2),
      ("--listen 127.0.0.1:8090 --plan plan.json", 1),
    )
    expect scenarios.start_command(options).wait_for_exit(5s) == code
  })
}

test "a new plan that makes no sense isn't taken up, and the log says why" {
  with_server(() => {
    since = checkpoint()
    write_file("plan.json", changed(delayed_plan(), `"stand": "10L"`, `"stand": "13"`))
    wait(3s)
    expect ask_for_14("screen") == "stale fits" and since.was_logged("there's no stand 13")
  })
}

// A flight that isn't in the plan asks for stand 10R, while EK29 is on stand 10.
fn request_for_10r() -> Text { changed(zz1("10R", "08:30", "09:30"), `"id":1`, `"id":7`) }

const answer_for_10r = `{"reply_to":7,"stale_plan":false,"fits":false,`
  + `"conflicts":[{"rule":"overlapping_stand","flight":"EK29","stand":"10",`
  + `"arrival":"2027-01-07T08:00:00Z","departure":"2027-01-07T10:00:00Z"}],`
  + `"earlier":{"arrival":"2027-01-07T06:45:00Z","departure":"2027-01-07T07:45:00Z"},`
  + `"later":{"arrival":"2027-01-07T10:15:00Z","departure":"2027-01-07T11:15:00Z"},"swaps":[]}`

test "the server doesn't start if a list names a stand twice, and says where" {
  (before, after, reason) = each(
    (`["10L", "10R"]`, `["10L", "10L"]`, "stand 10 combines 10L twice"),
    (`["10L", "10R"]`, `["10L", "10R", "10L"]`, "stand 10 combines 10L twice"),
    (`["12", "14"]`, `["12", "12"]`, "lane east lists stand 12 twice"),
    (`["12", "14"]`, `["12", "14", "12"]`, "lane east lists stand 12 twice"),
  )
  plan = changed_plan(before, after)
  scenarios.run(main, autostart: false, files: [("plan.json", plan)], () => {
    server = scenarios.start_command("--listen 127.0.0.1:8090 --plan plan.json")
    expect server.wait_for_exit(5s) == 2
    expect server.stderr().contains(reason)
  })
}

test "the server gives one reason for a plan with several mistakes" {
  (east_lane, reason) = each(
    (`["12", "12", "41"]`, "there's no stand 41"),
    (`["12", "12", "14"]`, "lane east lists stand 12 twice"),
  )
  plan = changed(
    changed_plan(`"domestic", "stand": "12"`, `"domestic", "stand": "99"`),
    `["12", "14"]`,
    east_lane,
  )
  scenarios.run(main, autostart: false, files: [("plan.json", plan)], () => {
    server = scenarios.start_command("--listen 127.0.0.1:8090 --plan plan.json")
    expect server.wait_for_exit(5s) == 2
    expect server.stderr().contains(reason)
  })
}

test "a new plan with a stand twice in a list isn't taken up, and the log says why" {
  with_server(() => {
    since = checkpoint()
    write_file("plan.json", changed_plan(`["10L", "10R"]`, `["10L", "10L"]`))
    wait(5s)
    expect ask("screen", request_for_10r())
      == changed(answer_for_10r, `"stale_plan":false`, `"stale_plan":true`)
    expect since.was_logged("stand 10 combines 10L twice")

    write_file("plan.json", sample.plan_json)
    expect ask("screen", request_for_10r()) == answer_for_10r
  })
}

const bad_minutes: List<Text> = ["-1", "1441", "1.5", `"3"`]

test "the server doesn't start with a bad `taxi_in_minutes`, and names the field" {
  plan = sample.with_taxi_in(each(bad_minutes))
  scenarios.run(main, autostart: false, files: [("plan.json", plan)], () => {
    server = scenarios.start_command("--listen 127.0.0.1:8090 --plan plan.json")
    expect server.wait_for_exit(5s) == 2
    expect server.stderr().contains("taxi_in_minutes")
  })
}

test "a new plan with a bad `taxi_in_minutes` isn't taken up" {
  plan = changed(sample.with_taxi_in(each(bad_minutes)), "T07:40", "T20:40")
  with_server(() => {
    since = checkpoint()
    write_file("plan.json", plan)
    wait(5s)
    expect ask_for_14("screen") == "stale fits" and since.was_logged("taxi_in_minutes")
  })
}

test "a stand may combine just one other, and a stand may be in two lanes" {
  with_server(() => {
    plan = changed(changed_plan(`["10L", "10R"]`, `["10L"]`), `"11"]`, `"11", "12"]`)
    write_file("plan.json", plan)
    wait(5s)
    expect ask("screen", request_for_10r())
      == `{"reply_to":7,"stale_plan":false,"fits":true,"conflicts":[],"swaps":[]}`
  })
}

const challenge_start = `{"reply_to":7,"error":"token_needed","token":"`

test "a request may begin with a byte-order mark" {
  with_server(() => {
    challenge = send("screen", concat([sample.byte_order_mark, request_for_10r()]))
    expect challenge.starts_with(challenge_start)

    signed = with_token(request_for_10r(), challenge)
    expect send("screen", signed) == answer_for_10r
    expect send("screen", concat([sample.byte_order_mark, signed])) == answer_for_10r
  })
}

test "a token that isn't text counts as no token" {
  with_server(() => {
    good = token_json(send("screen", request_for_10r()))
    for value in ["0", "false", "null", "[]", "\{}", "[{good}]"] {
      challenge = send("screen", with_member(request_for_10r(), "token", value))
      expect challenge.starts_with(challenge_start)
      expect send("screen", with_token(request_for_10r(), challenge)) == answer_for_10r
    }
  })
}

test "there's no reply without room for a challenge, with an unusable id, or with two tokens" {
  with_server(() => {
    challenge = send("screen", request_for_10r())
    signed = with_token(request_for_10r(), challenge)
    expect send("screen", `{"id":7,"token":0}`) == ""
    expect send("screen", changed(request_for_10r(), `"id":7`, `"id":"7"`)) == ""
    expect send("screen", changed(signed, `"id":7`, `"id":"7"`)) == ""
    expect send("screen", with_token(signed, challenge)) == ""
  })
}

test "a challenge is sent just if it's no larger than the datagram, counting any byte-order mark" {
  start = each("", "\u{feff}") + each(`{"id":7}`, `{"id":7,"token":0}`)
  with_server(() => {
    challenge = send("screen", request_for_10r())
    expect send("screen", start + " ".repeat(challenge.size - start.size)) == challenge
    expect send("screen", start + " ".repeat(challenge.size - start.size - 1)) == ""
  })
}

test "SIGHUP takes a new plan up at once" {
  with_server(() => {
    since = checkpoint()
    scenarios.reload_config([("plan.json", delayed_plan())])
    expect ask_for_14("screen") == "current conflict" and checkpoint().at - since.at < 500
  })
}

test "a reload that keeps failing in one way is logged once" {
  with_server(() => {
    for _ in 0..2 {
      before = checkpoint()
      remove_file("plan.json")
      wait(3s)
      after = checkpoint()
      wait(10s)
      expect before.was_logged("reload: failed") and not after.was_logged("reload: failed")

      write_file("plan.json", sample.plan_json)
      wait(3s)
    }
  })
}

test "the server stops promptly when it's told to" {
  with_server(() => {
    since = checkpoint()
    send_sigterm()
    expect since.exit_codes() == [0] and checkpoint().at - since.at < 1000
  })
}
