// What dispatchers can ask of a running patrol.
import io
import json { Json }
import tasks
import ./custody { HeldByOther }
import ./danger { Danger }
import ./discards { Discard }
import ./live { Live }
import ./saver { DiskStalled }
import ./site { Name, UnknownName }

const handover_poll_interval = 50ms

pub type Request =
  | status
  | hold(camera: Name, dispatcher: Name)
  | release(camera: Name, dispatcher: Name)
  | danger(level: Danger, cells: List<Text>)
  | discard(Discard)

pub Request is Json

test "a discard crosses the socket in the form that earlier versions use" {
  folder = each(`{"device":65024,"inode":99}`, "null")
  line = `{"discard":[FOLDER,"north",{"first":"1","last":"20"}]}`.replace("FOLDER", folder)
  request = json.decode<Request>(line)
  expect request is :discard(discard) and discard.camera == "north" and discard.range.has(20)
  expect json.encode(request) == line
}

pub type Reply = done(output: Text) | failed(reason: Text)
pub Reply is Json

data HoldEnded {}
data NotDiscarded { reason: Text }

pub fn handle(request: Request) -> Reply {
  claim (result is :done(_)) == carry_out(request) returned _

  output = carry_out(request) catch e {
    return :failed(match e {
      UnknownName(unknown) => unknown.message()
      HeldByOther(held) => "that camera is held by {held.holder}"
      io.Error(cause) => not_saved("{cause}")
      DiskStalled(_) => not_saved("the disk isn't answering")
      NoAnswer(_) => "the patrol is stopping"
      HoldEnded(_) => "the hold was released before the camera could be handed over"
      NotDiscarded(problem) => problem.reason
    })
  }

  :done(output)
}

fn not_saved(reason: Str) -> Text {
  "that has taken effect, but a restart may undo it, so try again: {reason}"
}

fn carry_out(request: Request) -> Text {
  claim if succeeds and request is not :status | :discard(_) { saver.save_orders returned _ }

  // It gives the order that was asked for, and no other.
  claim before Live.hold(camera, dispatcher) { request == :hold(camera, dispatcher) }
  claim before Live.release(camera, dispatcher) { request == :release(camera, dispatcher) }
  claim before Live.set_danger(level, cells) {
    request is :danger(asked, named) and level == asked and cells == named
  }

  claim if succeeds and request is not :status | :discard(_) {
    Live.hold returned _ or Live.release returned _ or Live.set_danger returned _
  }

  // It discards just what was asked for, and succeeds only if that did.
  claim before discards.ask(discard) { request == :discard(discard) }
  claim if succeeds and request is :discard(_) { discards.ask returned :discarded(_) }

  // It succeeds only once the orders have been saved, after this one.
  claim if succeeds {
    (after Live.hold(_, _) returned _ { saver.save_orders returned _ })
      and (after Live.release(_, _) returned _ { saver.save_orders returned _ })
      and (after Live.set_danger(_, _) returned _ { saver.save_orders returned _ })
  }

  claim if succeeds {
    after Live.hold(camera, dispatcher) returned _ {
      wait_for_handover(camera, dispatcher) returned _
    }
  }

  match request {
    :status => Live.report(Clock.monotonic()).worst_first().tables()
    :hold(camera, dispatcher) => {
      Live.hold(camera, dispatcher)
      saver.save_orders()
      wait_for_handover(camera, dispatcher)
      "{camera} is held by {dispatcher}\n"
    }
    :release(camera, dispatcher) => {
      Live.release(camera, dispatcher)
      live.camera_released.wake_all()
      saver.save_orders()
      "{camera} is released\n"
    }
    :danger(level, cells) => {
      Live.set_danger(level, cells)
      saver.save_orders()
      "danger is {level.name} in {cells.size.with_noun("cell", "cells")}\n"
    }
    :discard(discard) => match discards.ask(discard) {
      :discarded(count) => "discarded {count.with_noun("picture")}\n"
      :failed(reason) => fail NotDiscarded { reason }
      :stopped => fail NoAnswer {}
    }
  }
}

// Waits until no move that the patrol has sent can still start.
fn wait_for_handover(camera: Str, dispatcher: Str) {
  claim if succeeds {
    last Live.custody_of(camera) returned current
      and current.holder == dispatcher
      and last Clock.monotonic returned now
      and now >= current.quiet_at()
  }

  loop {
    current = Live.custody_of(camera)
    if current.holder != dispatcher { fail HoldEnded {} }
    if Clock.monotonic() >= current.quiet_at() { return }
    if tasks.sleep(handover_poll_interval) is not :woke { fail NoAnswer {} }
  }
}
