// Runs the built server on real sockets, with a month's plan for a large hub. Tests of behavior go
// in src/.
import exec
import io
import json
import net
import settings
import tasks

const stand_count = 300
const flights_per_stand = 120  // One every six hours.

fn at(minute: Int) -> Moment { Moment.from_seconds(1_800_000_000) + 1m * minute }

fn times(from: Int, to: Int) -> Text { "\"arrival\":\"{at(from)}\",\"departure\":\"{at(to)}\"" }

// The stands are in a row. Each limits the next, and every three share a lane.
fn hub_plan(flights_on_each: Int) -> Text {
  stands = List.filled_by(stand_count, i => {
    "\{\"name\":\"S{i}\",\"max_size\":\"E\",\"arrival_routes\":[\"domestic\"]}"
  })

  limits = List.filled_by(stand_count - 1, i => {
    "\{\"stand\":\"S{i}\",\"from_size\":\"E\",\"neighbor\":\"S{i + 1}\"}"
  })

  lanes = List.filled_by(stand_count / 3, i => {
    "\{\"name\":\"L{i}\",\"stands\":[\"S{3 * i}\",\"S{3 * i + 1}\",\"S{3 * i + 2}\"]}"
  })

  flights = List.filled_by(stand_count * flights_on_each, i => {
    stand = i / flights_on_each
    arrival = i % flights_on_each * 360 + stand % 3 * 10
    "\{\"name\":\"F{i}\",\"size\":\"C\",\"arrival_route\":\"domestic\",\"stand\":\"S{stand}\","
      + "{times(arrival, arrival + 240)}}"
  })

  "\{\"buffer_minutes\":15,\"pushback_minutes\":5,\"stands\":[{stands.join(",")}],"
    + "\"neighbor_limits\":[{limits.join(",")}],\"pushback_lanes\":[{lanes.join(",")}],"
    + "\"flights\":[{flights.join(",")}]}"
}

fn exchange(port: net.Port, datagram: Str) -> json.Doc {
  :ok(socket) = Udp.connect("127.0.0.1", port) else panic("there's no socket")
  if Udp.write(socket, datagram) is not :sent { panic("the request wasn't sent") }
  var reply = List<u8>()
  received = tasks.limit_waits(60s, () => Udp.receive(socket, edit reply, 65_507))
  if received is not :ok(_, _) { panic("there was no reply") }
  json.parse(reply)
}

// Asks about flight F0, in a datagram that's padded to at least `size` bytes. `more` has any
// further members, each after a comma.
fn ask(port: net.Port, stand: Str, from: Int, to: Int, size: Size = 0, more: Str = "") -> json.Doc {
  members = "\"id\":1,\"flight\":\"F0\",\"stand\":\"{stand}\",{times(from, to)}{more}"
  token = exchange(port, "\{{members}}").at("token").text()
  exchange(port, "\{\"token\":\"{token}\",{members}}".pad_end(size))
}

// Returns the first answer that isn't marked as stale.
fn replace_plan(port: net.Port, plan: Str) -> json.Doc {
  io.save("plan.json", plan)
  for _ in 0..=100 {
    reply = ask(port, "S0", 150, 390)
    if not reply.at("stale_plan").bool() { return reply }
    _ = tasks.sleep(200ms)
  }

  panic("the new plan wasn't read")
}

fn timed<E>(label: Str, work: fn() fails E) {
  start = Clock.monotonic()
  work()
  Console.line("{label}: {Clock.monotonic() - start}")
}

fn main() {
  program = Env.get("PROGRAM") else panic("PROGRAM isn't set")
  port = settings.port("PORT") else panic("PORT isn't set")
  io.save("plan.json", hub_plan(flights_per_stand))
  command = exec.any_program(program, ["--listen", "127.0.0.1:{port}", "--plan", "plan.json"])
  :started(server) = exec.start(command, exec.Start { output: :pipe, error: :inherit })
    else panic("the server didn't start")
  if Exec.stream(server, :output)?.next() is none { panic("the server didn't start") }

  timed("the largest datagram", () => {
    if not ask(port, "S0", 0, 240, size: 65_507).at("fits").bool() { panic("F0 should fit") }
  })

  timed("the largest datagram, with a byte-order mark and the deepest token", () => {
    token = "[".repeat(32_743) + "]".repeat(32_743)
    reply = exchange(port, "\u{feff}\{\"id\":10,\"token\":{token}}")
    if reply.at("error").text() != "token_needed" { panic("a list isn't a token") }
  })

  timed("50 screens at once", () => {
    _ = tasks.map_index(50, _ => {
      reply = ask(port, "S0", 150, 390)
      if reply.at("conflicts").item(0).at("flight").text() != "F1" { panic("F1 is in the way") }
      if reply.at("earlier").at("arrival").decode<Moment>() != at(105) { panic("wrong time") }
    })
  })

  // This overlaps every flight in the plan, and its stand's flights are the last in the file.
  timed("a stay of the whole month", () => {
    reply = ask(port, "S299", 0, flights_per_stand * 360)
    if reply.at("conflicts").items().count() != flights_per_stand { panic("wrong conflicts") }
  })

  longest_search = `,"max_delay_minutes":1440`
  timed("the longest search", () => {
    reply = ask(port, "S299", 20_200, 20_260, more: longest_search)
    first = reply.at("options").item(0)
    if first.at("arrival").decode<Moment>() != at(20_435) { panic("wrong first option") }
    if reply.at("options_left_out").int() != stand_count - 20 { panic("every stand has a gap") }
  })

  timed("the longest search, for a stay of the whole month", () => {
    reply = ask(port, "S299", 0, flights_per_stand * 360, more: longest_search)
    if reply.at("options").items().count() != 0 { panic("no stand is free for a month") }
  })

  timed("the longest search, for a flight that has been parked all month", () => {
    end = flights_per_stand * 360
    reply = ask(port, "S299", 0, end, more: "{longest_search},\"now\":\"{at(end - 1)}\"")
    if reply.at("options").items().count() != 1 { panic("every conflict is over") }
  })

  // A day's taxiing meets a pushback until a day after the lane's last one, on its third stand.
  _ = replace_plan(port, `{"taxi_in_minutes":1440,` + hub_plan(flights_per_stand)[1..])
  timed("the longest search, with the longest taxi in", () => {
    last_pushback_end = (flights_per_stand - 1) * 360 + 20 + 240 + 5
    reply = ask(port, "S299", last_pushback_end, last_pushback_end + 60, more: longest_search)
    if reply.at("conflicts").item(0).at("rule").text() != "taxi_lane" { panic("wrong conflict") }
    first = reply.at("options").item(0)
    if first.at("arrival").decode<Moment>() != at(last_pushback_end + 1440) { panic("wrong wait") }
    if reply.at("options_left_out").int() != stand_count - 20 { panic("every lane clears") }
  })

  reply = replace_plan(port, hub_plan(1))
  if not reply.at("fits").bool() { panic("the old plan was taken for the current one") }

  if exec.stop(server, :term, 10s) is not :exited(0) { panic("the server didn't stop cleanly") }
}
