// patrol COMMAND
//
// Keeps mountaintop cameras sweeping fire-prone land. README.md describes the commands.
import cli
import client
import io
import settings
import tasks
import ./camera_api { CameraApi }
import ./change_log
import ./live { Live }
import ./patrol { Patrol }
import ./site { Site }
import ./sweep { Sweeper }

// Keeps mountaintop cameras sweeping fire-prone land.
data Options { command: Command }

type Command =
  | check(site: cli.File)  // check a site file, without calling any camera
  | run(site: cli.File)    // patrol until stopped

Options is cli.Cli { command as "COMMAND" }

fn load_site() -> Site {
  settings.load(() => match cli.given<Options>().command {
    :check(file) | :run(file) => site.read(file.path())
  })
}

fn check() {
  Site { cells, cameras, .. } = load_site()
  views = cameras.sum(camera => camera.views.size)
  Console.print("cameras: {cameras.size}, views: {views}, cells: {cells.size}")
}

fn sweep_all(layout: Site) {
  with Http = client.new_pool(quiet: true) {
    tasks.each_index(layout.cameras.size, camera => {
      api = CameraApi(layout.cameras[camera].address)
      Sweeper { camera, api, tuning: layout.tuning }.run()
    })
  }
}

fn run() {
  layout = load_site()
  with Live = Patrol(layout, Clock.monotonic()) {
    tasks.cancel_when(change_log.run, () => sweep_all(layout))
  }
}

fn perform(options: Options) {
  match options.command {
    :check(_) => check()
    :run(_) => run()
  }
}

pub fn main() -> u8 {
  options = cli.read<Options>("patrol") catch e { return cli.report(e) }
  perform(options) catch e {
    return io.report(if e is settings.Invalid(_) { 2 } else { 1 }, "patrol: {e}")
  }

  0
}
