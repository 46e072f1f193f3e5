// The Unix socket by which other commands reach a running patrol. Each connection carries one
// request and one reply, each a line of JSON.
import error
import json { Json }
import net
import streams
import system
import tasks
import ./dispatch { Reply, Request }

const client_timeout = 10s
const reply_timeout = 1m

// Answers requests until it's canceled.
pub fn serve(listener: net.Conn) {
  tasks.workers(
    () => listener.next_client(),
    // A caller that gets no reply reports that itself.
    caller => answer(caller) catch _ {},
  )
}

fn answer(caller: net.Conn) {
  request = tasks.limit_waits(client_timeout, () => receive<Request>(caller))
  reply = dispatch.handle(request)
  tasks.limit_waits(client_timeout, () => caller.add("{json.encode(reply)}\n"))
}

pub fn ask(socket: Path, request: Request) -> Reply {
  connection = net.connect_at(socket) catch e {
    fail error.other("can't reach a running patrol: {e}")
  }

  // A discard takes as long as its pictures need, and there may be millions.
  timeout = if request is :discard(_) { forever } else { reply_timeout }
  tasks.limit_waits(timeout, () => {
    connection.add("{json.encode(request)}\n")
    receive<Reply>(connection)
  }) catch e {
    fail error.other("the patrol didn't answer, so run this command again: {e}")
  }
}

fn receive<T: Json + Owned>(connection: net.Conn) -> T {
  var lines = streams.LineReader.new(system.no_limit)
  if not connection.next_line(edit lines) { fail error.other("the connection was closed") }
  json.decode<T>(lines.line())
}
