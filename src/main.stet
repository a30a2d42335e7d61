// standfit --listen HOST:PORT --plan FILE
//
// A UDP server that says whether a flight can use a parking stand. A request changes nothing, so
// it doesn't matter if one is lost, repeated or overtaken.

// A request that panicked would get no reply, however often it was sent.
must only panic explicitly

import cli
import io
import net
import serving
import tasks
import ./current_plan { Current, Loaded }
import ./protocol
import ./requests
import ./tokens

data Options is cli.Cli {
  listen: net.Address,  // where planners' screens send their requests
  plan: cli.File,       // the JSON file with the stands and the current plan
}

// The claims on handle_datagram cover all that the server sends.
claim never uses Udp except [net.listen_udp, next_datagram, handle_datagram]

// Requests share one core, and each holds a copy of the plan's file. So more at once would only use
// memory, and hold up a reload or a stop. The others wait in the system's buffer, which drops them
// once it's full.
const max_requests_at_once = 1

data Datagram { sender: net.Peer, bytes: List<u8> }

fn next_datagram(socket: net.Socket) -> tasks.Next<Datagram> {
  var bytes = List<u8>()
  match Udp.receive(socket, edit bytes, protocol.max_datagram_size) {
    :ok(_, sender) => :ok(Datagram { sender, bytes })
    :refused | :timed_out => :not_yet
    :closed | :canceled | :malformed => :done
  }
}

fn handle_datagram(socket: net.Socket, issuer: tokens.Issuer, plan_path: Path, datagram: Datagram) {
  // **Stale plans.** A reply is worked out from the plan that was compared with the file for this
  // request, and is given the outcome.
  claim before protocol.respond(plan, stale_plan, header, bytes) {
    bytes == datagram.bytes
      and requests.read_header(bytes) == header
      and plan.is_consistent()
      and any Loaded.is_stale(loaded, path) returned is_stale {
        identical(loaded.plan, plan) and path == plan_path and is_stale == stale_plan
      }
  }

  // **Forged senders.** One datagram at most goes back to the sender. It's the reply if the
  // sender's token was accepted, and otherwise a challenge that's no larger than the request.
  claim never uses Udp except [Udp.reply]
  claim Udp.reply.calls.size <= 1
  claim before Udp.reply(_, to, bytes) {
    to == datagram.sender and any tokens.Issuer.judge(_, address, header, _) returned verdict {
      address == to.endpoint()?.address
        and requests.read_header(datagram.bytes) == header
        and match verdict {
          :answer => any protocol.respond(_, _, _, _) returned text { bytes == text.bytes }
          :challenge(text) => bytes == text.bytes and bytes.size <= datagram.bytes.size
          :ignore => false
        }
    }
  }

  // Every request gets something back, unless it's too short for a challenge.
  claim if requests.read_header(datagram.bytes) is not none
      and datagram.sender.endpoint() is not none {
    Udp.reply called or tokens.Issuer.judge returned :ignore
  }

  header = requests.read_header(datagram.bytes) else return
  sender = datagram.sender.endpoint() else return  // Only a Unix socket's sender has no address.
  reply = match issuer.judge(sender.address, header, datagram.bytes.size) {
    :ignore => return
    :challenge(challenge) => challenge
    :answer => {
      loaded = Current.get()
      protocol.respond(loaded.plan, loaded.is_stale(plan_path), header, datagram.bytes)
    }
  }

  // A screen asks again if it gets no reply.
  _ = Udp.reply(socket, datagram.sender, reply)
}

// Returns true if it was canceled, and false if the socket failed.
fn serve(socket: net.Socket, plan_path: Path) -> Bool {
  issuer = tokens.Issuer()
  tasks.workers<Datagram>(
    max_tasks: max_requests_at_once,
    limits: tasks.request_limits,
    () => next_datagram(socket),
    datagram => handle_datagram(socket, issuer, plan_path, datagram),
  )
  tasks.is_canceled()
}

// The exit code is 2 for a bad option or plan, and 1 if the socket fails.
fn main() -> u8 {
  Options { listen: address, plan: file } = cli.read<Options>("standfit") catch e {
    return cli.report(e)
  }

  plan_path = file.path()
  loaded = current_plan.load(plan_path) catch e { return io.report(2, "standfit: {e}") }
  _serving = serving.begin()
  socket = net.listen_udp(address.host, address.port) catch e {
    return io.report(1, "standfit: {e}")
  }

  port = LocalPort.of_socket(socket) else panic("a socket that's listening has a port")
  Console.line("listening on {address.line_with_port(port)}")
  with Current = loaded {
    was_told_to_stop = tasks.cancel_when(
      () => tasks.cancel_when(() => serve(socket, plan_path), () => current_plan.follow(plan_path)),
      () => { _ = Signal.wait_for_term() },
    )
    if was_told_to_stop { 0 } else { io.report(1, "standfit: the socket failed") }
  }
}
