// What dispatchers can ask of a running patrol.
import json { Json }
import ./live { Live }

pub type Request = | status
pub Request is Json

pub type Reply = done(output: Text) | failed(reason: Text)
pub Reply is Json

pub fn handle(request: Request) -> Reply {
  match request {
    :status => :done(Live.report(Clock.monotonic()).worst_first().tables(Clock.now()))
  }
}
