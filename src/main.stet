// patrol COMMAND
//
// Keeps mountaintop cameras sweeping fire-prone land. README.md describes the commands.
import cli
import client
import error
import io
import net
import settings
import system
import tasks
import web
import server/mailbox
import ./archive { Archive }
import ./camera_api { CameraApi }
import ./control
import ./danger { Danger }
import ./discards { Discard, Discards }
import ./disk_threads { Duties }
import ./dispatch { Request }
import ./live { Live }
import ./lookup
import ./numbering
import ./orders { Orders }
import ./patrol { Patrol }
import ./picture_number { Number, NumberRange }
import ./picture_writer
import ./saver { Saves }
import ./screen
import ./site { Name, Site, UnknownName }
import ./stocktaking
import ./sweep { Sweeper }
import ./trays { Trays }

// Every move goes through the one function that asks for a permit, and notes the answer.
claim never uses CameraApi.move except [Sweeper.send_move]
claim never uses Live.note_move_answered except [Sweeper.send_move]

// Only a dispatcher's request releases a camera, and only one function saves the orders. The other
// saves the record of the pictures' numbers.
claim never uses Live.release except [dispatch.carry_out]
claim never uses io.save except [saver.save_latest, numbering.Reservation.save]

// Only a visit's accepted picture is kept.
claim never uses Trays.offer except [Sweeper.attempt]
claim never uses picture_writer.keep except [picture_writer.keep_offers]
claim never uses Trays.deliver except [picture_writer.keep_offers]

// No file is removed unless it's named as a picture or a draft, and no rename replaces one.
claim before io.remove(file, _) {
  any pictures: Archive, number: Int {
    file == pictures.file(number)
      or (Size.of(number) is some(camera) and file == pictures.draft(camera))
  }
}

claim never uses files except [
  files.read,
  io.make_folders,
  io.lock,
  io.save,
  io.create_new,
  io.File.write_at,
  io.File.write_at_yielding,
  io.File.sync,
  io.rename_new,
  io.remove,
  io.sync,
]

// Only a request discards pictures.
claim never uses discards.ask except [dispatch.carry_out]
claim never uses discards.discard except [discards.serve]
claim never uses Live.forget_pictures except [discards.discard]

// What's saved was read for that save, so older orders can't overwrite newer ones.
claim never uses Saves.note_saved except [saver.save_latest]

claim before Orders.save(saved, _) inside saver.save_latest {
  any Patrol.orders(_) returned current { identical(current, saved) }
}

// Keeps mountaintop cameras sweeping fire-prone land.
data Options {
  data: cli.File?,    // where run keeps its state and pictures (default: data)
  socket: cli.File?,  // where the running patrol takes commands (default: patrol.sock)
  command: Command,
}

type Command =
  | check(site: cli.File)                    // check a site file, without calling any camera
  | run(site: cli.File)                      // patrol until stopped
  | status                                   // print when each cell was last seen
  | hold(camera: Name, Dispatcher)           // borrow a camera
  | release(camera: Name, Dispatcher)        // give it back
  | danger(level: Danger, cells: CellNames)  // set the fire danger of cells
  | pictures(cell: Text?, Listing)           // list the kept pictures, or those of one cell
  | picture(number: Number)                  // write a kept picture to standard output
  | latest(cell: Text)                       // write a cell's latest picture to standard output
  | discard(camera: Name, NumberRange)       // remove a camera's pictures from FIRST to LAST

type CellNames = List<Text> where it.size > 0

data Dispatcher {
  name: Name,  // who is asking
}

Dispatcher is cli.Cli { name as "--by NAME" }

data Listing {
  after: Number?,  // list only those with a higher number
}

Listing is cli.Cli { after as "--after NUMBER" }

Options is cli.Cli {
  data as "--data FOLDER", socket as "--socket PATH", command as "COMMAND"
}

fn load_site() -> Site {
  settings.load(() => match cli.given<Options>().command {
    :check(file) | :run(file) => site.read(file.path())
    else => panic("only check and run load a site")
  })
}

fn check() {
  Site { cells, cameras, .. } = load_site()
  views = cameras.sum(camera => camera.views.size)
  Console.print("cameras: {cameras.size}, views: {views}, cells: {cells.size}")
}

fn sweep_all(layout: Site, stall_reason: Str) {
  with Http = client.new_pool(quiet: true) {
    tasks.each_index(layout.cameras.size, camera => {
      api = CameraApi(layout.cameras[camera].address)
      Sweeper { camera, api, tuning: layout.tuning, stall_reason }.run()
    })
  }
}

// Returns whether the site file overrode any of them.
fn restore_orders(edit state: Patrol, orders_file: Path) -> Bool {
  claim if succeeds {
    last orders.load(orders_file) returned saved and every camera, dispatcher in saved.holds {
      any station in state.stations {
        station.name == camera and station.custody.holder == dispatcher
      }
    }
  }

  state.restore(orders.load(orders_file)) catch UnknownName(:camera(name)) {
    fail error.other("camera {name} is held, so put it back in the site file until it's released")
  }
}

fn run(folder: Path, socket: Path) {
  layout = load_site()
  io.make_folders(folder)

  // The slash says that it's a folder. Without it, a folder that had just gone would be replaced by
  // an empty file to lock.
  _lock = io.lock("{folder}/", 0s) catch io.Error { reason: :busy, .. } {
    fail error.other("another patrol is using {folder.display()}")
  }

  orders_file: Path = "{folder}/orders.json"
  var state = Patrol(layout, Clock.monotonic())
  has_overridden_orders = restore_orders(edit state, orders_file)

  // Listening comes first, so that a command waits while a large archive is read, and doesn't fail.
  listener = net.listen_at(socket)
  pictures = Archive { data_folder: folder }
  highest_number = stocktaking.take_stock(pictures, edit state)
  camera_count = layout.cameras.size
  with Live = state,
      Trays = trays.new(camera_count),
      Saves = saver.new(),
      Discards = mailbox.new() {
    if has_overridden_orders { saver.save_at_start(orders_file) }
    duties = Duties { archive: pictures, orders_file, camera_count, highest_number }
    stall_reason = pictures.complaint(:busy)
    with_disk_and_display(duties, () => {
      _ = tasks.all(() => control.serve(listener), () => sweep_all(layout, stall_reason))
    })
  }
}

// Runs `work` beside the disk's thread, and shows the live table or else writes the log.
fn with_disk_and_display(duties: Duties, work: concurrent fn()) {
  // Any other output, here or in `work`, would stop every camera while its reader is stalled.
  claim never uses Log except [web.Http, disk_threads.write_log]  // Http's pool is quiet.
  claim never uses Stdout except [disk_threads.write_log, screen.show_during]

  // So would any call on a file, while its disk is stalled, unless the disk's thread makes it.
  claim never uses files except [disk_threads.use_disk]

  if screen.is_possible() {
    screen.show_during(() => tasks.cancel_when(() => disk_threads.run([:disk], duties), work))
  } else {
    tasks.cancel_when(() => disk_threads.run([:disk, :log], duties), work)
  }
}

fn ask(socket: Path, request: Request) {
  match control.ask(socket, request) {
    :done(output) => io.write_stdout(output)
    :failed(reason) => fail error.other("{system.unquoted_line(reason)}")
  }
}

fn perform(options: Options) {
  socket = options.socket?.path() else "patrol.sock"
  folder = options.data?.path() else "data"
  match options.command {
    :check(_) => check()
    :run(_) => run(folder, socket)
    :status => ask(socket, :status)
    :hold(camera, dispatcher) => ask(socket, :hold(camera, dispatcher.name))
    :release(camera, dispatcher) => ask(socket, :release(camera, dispatcher.name))
    :danger(level, cells) => ask(socket, :danger(level, cells))
    :pictures(cell, listing) => lookup.list(lookup.open(folder), cell, listing.after)
    :picture(number) => io.write_stdout(lookup.picture(lookup.open(folder), number))
    :latest(cell) => io.write_stdout(lookup.latest(lookup.open(folder), cell))
    :discard(camera, range) => {
      // The patrol refuses a folder that can't be identified, and names its own.
      id = Archive { data_folder: folder }.id() catch _ { none }
      ask(socket, :discard(Discard { folder: id, camera, range }))
    }
  }
}

pub fn main() -> u8 {
  options = cli.read<Options>("patrol") catch e { return cli.report(e) }
  perform(options) catch e {
    return io.report(if e is settings.Invalid(_) { 2 } else { 1 }, "patrol: {e}")
  }

  0
}
