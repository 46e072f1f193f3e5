// patrol COMMAND
//
// Keeps mountaintop cameras sweeping fire-prone land. README.md describes the commands.
import cli
import io
import settings
import ./site { Site }

// Keeps mountaintop cameras sweeping fire-prone land.
data Options { command: Command }

type Command =
  | check(site: cli.File)  // check a site file, without calling any camera

Options is cli.Cli { command as "COMMAND" }

fn load_site() -> Site {
  settings.load(() => {
    :check(file) = cli.given<Options>().command
    site.read(file.path())
  })
}

fn check() {
  Site { cells, cameras, .. } = load_site()
  views = cameras.sum(camera => camera.views.size)
  Console.print("cameras: {cameras.size}, views: {views}, cells: {cells.size}")
}

pub fn main() -> u8 {
  _ = cli.read<Options>("patrol") catch e { return cli.report(e) }
  check() catch e { return io.report(2, "patrol: {e}") }
  0
}
