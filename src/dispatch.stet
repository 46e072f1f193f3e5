// What dispatchers can ask of a running patrol.
import io
import json { Json }
import semaphore
import tasks
import ./archive { Archive }
import ./custody { HeldByOther }
import ./danger { Danger }
import ./keeper
import ./live { Live }
import ./patrol { UnknownName }
import ./picture_number { NumberRange }
import ./site { Name }

const handover_poll_interval = 50ms

pub type Request =
  | status
  | hold(camera: Name, dispatcher: Name)
  | release(camera: Name, dispatcher: Name)
  | danger(level: Danger, cells: List<Text>)
  | discard(camera: Name, range: NumberRange)

pub Request is Json

pub type Reply = done(output: Text) | failed(reason: Text)
pub Reply is Json

data HoldEnded {}
data NotDiscarded { cause: io.Error }

// Saves take turns, so that older orders can't overwrite newer ones.
pub shared port SaveTurns = semaphore.Semaphore

pub fn handle(request: Request, orders_file: Path, archive: Archive) -> Reply {
  claim (result is :done(_)) == carry_out(request, orders_file, archive) returned _

  output = carry_out(request, orders_file, archive) catch e {
    return :failed(match e {
      UnknownName(:camera(name)) => "there's no camera named {name}"
      UnknownName(:cell(name)) => "there's no cell named {name}"
      HeldByOther(held) => "that camera is held by {held.holder}"
      io.Error(cause) => "that has taken effect, but a restart may undo it, so try again: {cause}"
      NoAnswer(_) | tasks.CancelReason(_) => "the patrol is stopping"
      HoldEnded(_) => "the hold was released before the camera could be handed over"
      NotDiscarded(problem) => "some of those pictures may be left, so try again: {problem.cause}"
    })
  }

  :done(output)
}

fn carry_out(request: Request, orders_file: Path, archive: Archive) -> Text {
  claim if succeeds and request is not :status | :discard(_, _) { io.save returned _ }

  // It gives the order that was asked for, and no other.
  claim before Live.hold(camera, dispatcher) { request == :hold(camera, dispatcher) }
  claim before Live.release(camera, dispatcher) { request == :release(camera, dispatcher) }
  claim before Live.set_danger(level, cells) {
    request is :danger(asked, named) and level == asked and cells == named
  }

  claim if succeeds and request is not :status | :discard(_, _) {
    Live.hold returned _ or Live.release returned _ or Live.set_danger returned _
  }

  // It discards just what was asked for, and succeeds only if that did.
  claim before keeper.discard(from, camera, range) {
    from == archive and request is :discard(named, asked) and camera == named and range == asked
  }

  claim if succeeds and request is :discard(_, _) { keeper.discard returned _ }

  // It succeeds only once the orders have been read again, after this one, and saved.
  claim if succeeds {
    (after Live.hold(_, _) returned _ { has_saved_orders(orders_file) })
      and (after Live.release(_, _) returned _ { has_saved_orders(orders_file) })
      and (after Live.set_danger(_, _) returned _ { has_saved_orders(orders_file) })
  }

  claim if succeeds {
    after Live.hold(camera, dispatcher) returned _ {
      wait_for_handover(camera, dispatcher) returned _
    }
  }

  match request {
    :status => Live.report(Clock.monotonic()).worst_first().tables()
    :hold(camera, dispatcher) => {
      Live.hold(camera, dispatcher)
      save_orders(orders_file)
      wait_for_handover(camera, dispatcher)
      "{camera} is held by {dispatcher}\n"
    }
    :release(camera, dispatcher) => {
      Live.release(camera, dispatcher)
      live.camera_released.wake_all()
      save_orders(orders_file)
      "{camera} is released\n"
    }
    :danger(level, cells) => {
      Live.set_danger(level, cells)
      save_orders(orders_file)
      "danger is {level.name} in {cells.size.with_noun("cell", "cells")}\n"
    }
    :discard(camera, range) => {
      _ = Live.find_camera(camera)
      count = keeper.discard(archive, camera, range) catch io.Error(cause) {
        fail NotDiscarded { cause }
      }

      "discarded {count.with_noun("picture")}\n"
    }
  }
}

spec fn has_saved_orders(file: Path) -> Bool {
  any Live.orders() returned current {
    any io.save(path, contents, durable) returned _ {
      path == file and durable and json.spells(contents, current)
    }
  }
}

fn save_orders(file: Path) {
  semaphore.with_permit(SaveTurns, () => Live.orders().save(file))
}

// Waits until no move that the patrol has sent can still start.
fn wait_for_handover(camera: Str, dispatcher: Str) {
  claim if succeeds {
    last Live.custody_of(camera) returned current
      and current.holder == dispatcher
      and last Clock.monotonic returned now
      and now >= current.quiet_at()
  }

  loop {
    current = Live.custody_of(camera)
    if current.holder != dispatcher { fail HoldEnded {} }
    if Clock.monotonic() >= current.quiet_at() { return }
    if tasks.sleep(handover_poll_interval) is not :woke { fail NoAnswer {} }
  }
}
