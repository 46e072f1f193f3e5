// The site's cells, and the fire danger of each. That's the site file's level, unless a `danger`
// command has set another.
import ./danger { Danger }
import ./orders { DangerOrder, Orders }
import ./site { Cell, UnknownName }

pub type Terrain {
  pub readonly cells: List<Cell>,                       // each with the danger that's in force
  pub readonly site_levels: List<Danger>,               // as the site file had them at this start
  pub readonly orders: Map<Text, DangerOrder> = Map(),  // that stand, by the cell's name
  pub readonly positions: Map<Text, Size>,
}
  claim @site_levels.size == @cells.size
  claim every name, at in @positions { at < @cells.size and @cells[at].name == name }
  claim every cell in @cells { @positions.has(cell.name) }
  // The danger that's saved for a cell is the one in force.
  claim every name, order in @orders {
    @positions.get(name) is some(at) and @cells[at].danger == order.level
  }
  // No command holds down a cell that the site file now rates higher than it did then.
  claim every name, at in @positions {
    Int(@cells[at].danger) >= Int(@site_levels[at])
      or (@orders.get(name) is some(order) and Int(order.site_level_then) >= Int(@site_levels[at]))
  }

pub fn Terrain.new(cells: [Cell]) -> Terrain {
  claim result.cells == cells and result.site_levels == cells.map(cell => cell.danger)

  var positions = Map<Text, Size>()
  for at, cell in cells { positions[cell.name] = at }
  Terrain { cells, site_levels: cells.map(cell => cell.danger), positions }
}

// Changes nothing unless every name is known.
pub fn Terrain.set_danger(edit self, level: Danger, names: [Text]) fails UnknownName {
  claim succeeds == has_cells(old self, names)
  claim if succeeds { obeys(old self, self, level, names) } else { identical(self, old self) }

  found = names.map(name => @positions.get(name) else fail UnknownName.cell(name))
  for at, name in names {
    @enforce(name, found[at], DangerOrder { level, site_level_then: @site_levels[found[at]] })
  }
}

pub spec fn has_cells(terrain: Terrain, names: [Text]) -> Bool {
  every name in names {
    any cell in terrain.cells { cell.name == name }
  }
}

// Each named cell has the order on record, with the site file's level, and no other cell changes.
pub spec fn obeys(was: Terrain, terrain: Terrain, level: Danger, names: [Text]) -> Bool {
  (every name in names {
    terrain.orders.get(name) is some(order)
      and order.level == level
      and terrain.positions.get(name) is some(at)
      and order.site_level_then == terrain.site_levels[at]
  })
    and (every name: Text {
      names.has(name) or terrain.orders.get(name) == was.orders.get(name)
    })
    and every at, cell in was.cells { names.has(cell.name) or terrain.cells.get(at) == cell }
}

// Puts an earlier run's orders back in force. Returns whether the site file overrode any, which are
// forgotten. Those for cells that have left the site are dropped too.
pub fn Terrain.restore(edit self, saved: Orders) -> Bool {
  claim restores(old self, self, saved, result)

  var has_overridden = false
  for name, level in saved.danger {
    invariant identical(@positions, old @positions) and @site_levels == old @site_levels
    invariant every each, saved_level in saved.danger {
      if _rest.has(each) {
        @orders.get(each) == (old @orders).get(each)
      } else {
        restores_cell(old self, self, saved, each, saved_level, has_overridden)
      }
    }

    at = @positions.get(name) else continue
    order = DangerOrder { level, site_level_then: saved.site_level_when_ordered(name) }
    if order.yields_to(@site_levels[at]) {
      has_overridden = true
    } else {
      @enforce(name, at, order)
    }
  }

  has_overridden
}

pub spec fn restores(was: Terrain, terrain: Terrain, saved: Orders, has_overridden: Bool) -> Bool {
  every name, level in saved.danger {
    restores_cell(was, terrain, saved, name, level, has_overridden)
  }
}

// A saved level stands unless the site file is above both it and what the file had then.
spec fn restores_cell(
  was: Terrain,
  terrain: Terrain,
  saved: Orders,
  name: Text,
  level: Danger,
  has_overridden: Bool,
) -> Bool {
  at = terrain.positions.get(name) else return true
  then = saved.site_danger_when_ordered.get(name) else :low
  if Int(terrain.site_levels[at]) > max(Int(level), Int(then)) {
    has_overridden and terrain.orders.get(name) == was.orders.get(name)
  } else {
    terrain.orders.get(name) is some(order)
      and order.level == level
      and order.site_level_then == then
  }
}

fn Terrain.enforce(edit self, name: Str, at: Size, order: DangerOrder) {
  proved require @positions.get(name) == at
  proved require not order.yields_to(@site_levels[at])

  @cells[at].danger = order.level
  @orders[name] = order
}
