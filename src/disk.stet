// What the code that uses the data folder, or waits for it, has in common.
import io

// How long a camera or a command waits for the disk.
pub const disk_timeout = 30s

// Returns whether the file has gone.
pub fn try_remove(file: Path) -> Bool {
  remove(file) catch _ { return false }
  true
}

// A power cut may bring the file back, until its folder is synced.
pub fn remove(file: Path) { io.remove(file, durable: false) }
