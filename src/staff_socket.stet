// Both ends of the staff's Unix socket.
import error
import json
import net
import sockets
import streams
import system
import tasks
import ./protocol { Refusal, Reply, Request, refusal }

// These keep a stuck or broken client from using up the recorder's memory or its connections.
const max_request_bytes = 1 << 16
const max_clients = 64
const client_patience = 10s

// Only this user and the staff's group may connect. The mode is set before the socket listens, so
// there's no moment when others could.
pub fn listen(path: Path, staff_group: Int?) -> net.Conn {
  listener = match Sockets.open(:local) {
    :ok(opened) => opened
    :failed(cause) => fail cannot_listen(path, cause)
  }

  if Sockets.bind(listener, net.socket_at(path), 0) is :failed(cause) {
    fail cannot_listen(path, cause)
  }

  mode = if staff_group is none { 0o600 } else { 0o660 }
  if Sockets.set_permissions(listener, mode, none, staff_group) is :failed(cause) {
    fail error.other("can't set who may use {path.display()}: {cause}")
  }

  if Sockets.listen(listener, max_clients) is :failed(cause) { fail cannot_listen(path, cause) }
  listener
}

fn cannot_listen(path: Path, cause: sockets.SocketError) -> error.Error {
  error.other("can't listen at {path.display()}: {cause}")
}

// Runs until the task is canceled. `respond` is given the caller's user id, from the kernel.
pub fn serve(listener: net.Conn, respond: concurrent fn(Request, Int) -> Reply) {
  tasks.workers(
    max_tasks: max_clients,
    () => listener.next_client(),
    client => {
      serve_client(client, respond) catch e { Log.line("dropped a client: {e}") }
    },
  )
}

fn serve_client(client: net.Conn, respond: fn(Request, Int) -> Reply) {
  :known(peer) = Sockets.peer_credentials(client) else fail error.other("its user is unknown")
  reply = {
    request = tasks.limit_waits(client_patience, () => read_request(client)) else return
    respond(request, peer.user)
  } catch Refusal(refused) {
    Reply.error(refused.reason)
  }

  tasks.limit_waits(client_patience, () => client.add("{json.encode(reply)}\n"))
}

// Returns none if the client sends nothing. A line that's too long is read to its end, so that a
// client that's still writing isn't cut off before it can read the reply.
fn read_request(client: net.Conn) -> Request? {
  var lines = streams.LineReader.new(max_request_bytes)
  has_line = lines.next(() => client.next() catch error.Error { cause: :timed_out, .. } {
    none
  }) catch streams.LineTooLong(_) {
    fail refusal("the request is over {max_request_bytes} bytes")
  }

  if not has_line { return none }
  if not lines.line_with_ending().ends_with("\n") {
    fail refusal("the request ended without its newline")
  }

  json.decode_strict<Request>(lines.line()) catch e { fail refusal("the request is invalid: {e}") }
}

pub fn ask(path: Path, request: Request) -> Reply {
  line = "{json.encode(request)}\n"
  if line.size > max_request_bytes {
    fail error.other("the request is over {max_request_bytes} bytes")
  }

  connection = net.connect_at(path) catch e {
    fail error.other("can't connect to the recorder: {e}")
  }

  exchange(connection, line) catch e {
    fail error.other("no reply came, so the request may or may not have been carried out: {e}")
  }
}

fn exchange(connection: net.Conn, line: Str) -> Reply {
  connection.add(line)
  var lines = streams.LineReader.new(system.no_limit)
  if not connection.next_line(edit lines) { fail error.other("the recorder hung up") }
  json.decode<Reply>(lines.line())
}
