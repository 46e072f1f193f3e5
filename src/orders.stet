// What dispatchers have ordered, which is saved so that a restart doesn't undo it.
import error
import io
import json { Json }
import ./danger { Danger }
import ./site { Name }

// A `danger` command, as it applies to one cell.
pub data DangerOrder {
  level: Danger,
  site_level_then: Danger,  // what the site file had for the cell when the command was given
}

// Whether the site file has overridden the command, by being raised above it since.
pub fn DangerOrder.yields_to(self, site_level: Danger) -> Bool {
  site_level.is_above(@level) and site_level.is_above(@site_level_then)
}

// The file has each DangerOrder in two parts, since older programs saved only the first.
pub data Orders {
  holds: Map<Text, Name>,     // the dispatcher of each camera that's held
  danger: Map<Text, Danger>,  // the level of each cell that was set by a command
  site_danger_when_ordered: Map<Text, Danger> = Map(),
}

Orders is Json {
  is_saved = true
  site_danger_when_ordered as "site_danger"
}

// If that wasn't saved, the site file wins whenever it's above the command.
pub fn Orders.site_level_when_ordered(self, cell: Str) -> Danger {
  @site_danger_when_ordered.get(cell) else :low
}

pub fn load(file: Path) -> Orders {
  // What was saved reads back the same.
  claim every saved: Orders {
    every io.read(path, _) returned contents {
      path == file and (not json.spells(contents, saved) or (succeeds and result == saved))
    }
  }

  // Only a missing file is taken to mean that nothing is held.
  claim if succeeds {
    io.read returned _ or io.read failed io.Error { reason: :missing, .. }
  }

  saved = io.read(file) catch io.Error { reason: :missing, .. } {
    return Orders { holds: Map(), danger: Map() }
  }

  json.decode<Orders>(saved) catch e { fail error.other("{file.display()} is damaged: {e}") }
}

pub fn Orders.save(self, file: Path) { io.save(file, json.encode(self)) }
