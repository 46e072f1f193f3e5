// These tests draw whole sites, and run the Patrol on them from the start, with no network. Each
// camera keeps its own pace, and what counts is how long each cell goes between pictures.
import random { Rng }
import ./danger { Danger, Intervals }
import ./patrol { Patrol, Visit }
import ./samples { camera_with, draw_views, end_with_picture, patrol_of }

// A camera has the time if it could visit each view as often as its cells need in this share of it.
const busy_percent = 50
const slowest_visit = 10s
const stuck_visit = 61s
const run_time = 40m

type Mishap = lost | borrowed | fog | jam
data Spell { mishap: Mishap, from: Duration, until: Duration }

data Runner {
  views: List<List<Size>>,
  visit_time: Duration,
  spell: Spell? = none,
  visit: Visit? = none,
  busy_until: Duration = 0s,
  pictures: List<Picture> = [],
  failed_views: List<Size> = [],
}

data Picture { view: Size, at: Duration }

fn interval(level: Danger) -> Duration { Intervals {}.at(level) }

fn visits_per_hour(views: [List<Size>], dangers: [Danger]) -> Int {
  views.sum(cells => cells.map(cell => 1h / interval(dangers[cell])).max() else 0)
}

// The longest that a visit may take, if this many cameras are to have the time for these views.
fn time_per_visit(views: [List<Size>], dangers: [Danger], cameras: Int = 1) -> Duration {
  min(1h * cameras * busy_percent / 100 / visits_per_hour(views, dangers), slowest_visit)
}

// Most cells of a site have one danger, so that they tend to fall due together.
fn draw_dangers(edit rng: Rng, count: Size) -> List<Danger> {
  usual = Danger.all[rng.below(5)]
  List.filled_by(count, _ => if rng.below(3) == 0 { Danger.all[rng.below(5)] } else { usual })
}

fn draw_spell(edit rng: Rng) -> Spell {
  from = 1s * rng.below(if rng.below(3) == 0 { 60 } else { 1200 })
  Spell { mishap: Mishap.all[rng.below(4)], from, until: from + 1s * rng.below(1200) }
}

// Ends the camera's visit, if it has one, and begins the next. Returns the cells that it saw.
fn Runner.step(edit self, edit patrol: Patrol, camera: Size, start: MonotonicTime) -> List<Size> {
  now = start + @busy_until
  mishap: Mishap? = if @spell is some(spell) and spell.from <= @busy_until < spell.until {
    spell.mishap
  } else {
    none
  }

  var seen = List<Size>()
  if @visit is some(visit) {
    if mishap is some(:lost | :fog | :jam) { @failed_views.push_unique(visit.view) }
    match mishap {
      none => {
        patrol.note_move(camera, visit.preset)
        patrol.note_position(camera, visit.preset)
        end_with_picture(edit patrol, visit, now)
        seen = @views[visit.view]
        @pictures.push(Picture { view: visit.view, at: @busy_until })
      }
      some(:lost) => patrol.end_visit(visit, :failed(:no_answer), now)
      some(:borrowed) => patrol.end_visit(visit, :interrupted, now)
      some(:fog) => patrol.end_visit(visit, :failed(:unclear), now)
      some(:jam) => patrol.end_visit(visit, :failed(:stuck), now)
    }
  }

  patrol.set_link(camera, if mishap == :lost { :lost("down") } else { :online })
  if mishap == :borrowed {
    patrol.hold("{camera}", "Ann")
  } else {
    patrol.release("{camera}", "Ann")
  }

  patrol.excuse_brief_absence(camera, now)
  @visit = patrol.begin_visit(camera, now)
  @busy_until += if mishap == :jam { stuck_visit } else { @visit_time }
  seen
}

// Returns the times at which each cell was seen.
fn run(
  dangers: [Danger],
  edit runners: [Runner],
  end: Duration = run_time,
) -> List<List<Duration>> {
  start = Clock.monotonic()
  cameras = List.filled_by(runners.size, at => camera_with("{at}", runners[at].views))
  var patrol = patrol_of(dangers, cameras, start)
  var sightings = List.filled(dangers.size, List<Duration>())
  while runners.find_min_by(runner => runner.busy_until) is some(camera)
      and runners[camera].busy_until < end {
    at = runners[camera].busy_until
    for cell in runners[camera].step(edit patrol, camera, start) { sightings[cell].push(at) }
  }

  sightings
}

// When it had visited each of its views. What fell behind meanwhile may take another sweep.
fn Runner.caught_up_at(self) -> Duration {
  firsts = List.filled_by(
    @views.size,
    view => @pictures.first_where(picture => picture.view == view)?.at else run_time,
  )
  firsts.max() else panic("it has views")
}

// `sweep` is how long it takes to visit every view once. Waits are judged once they begin at
// `from`.
fn expect_on_time(times: [Duration], level: Danger, sweep: Duration, from: Duration) {
  expect times.first() is some(first) and first <= sweep * 4
  for at, seen in times {
    expect seen < from or (times.get(at + 1) else run_time) - seen <= interval(level)
  }
}

test "a camera that has the time keeps up with all its cells, whatever becomes of the others" (
  seed: u32,
) {
  var rng = random.new(seed)
  dangers = draw_dangers(edit rng, 1 + rng.below(48))
  var runners = List.filled_by(1 + rng.below(4), camera => {
    views = draw_views(edit rng, 1 + rng.below(32), dangers.size)
    spell: Spell? = if camera == 0 or rng.below(4) == 0 { none } else { draw_spell(edit rng) }
    Runner { views, visit_time: time_per_visit(views, dangers), spell }
  })

  sightings = run(dangers, edit runners)
  for runner in runners.filter(runner => runner.spell is none) {
    // One that needs more than three eighths of its time may fall behind while it catches up.
    sweep = runner.visit_time * runner.views.size
    is_busy = runner.visit_time * visits_per_hour(runner.views, dangers) > 1h * 3 / 8
    for cell in runner.views.flat_map(cells => cells) {
      expect_on_time(
        sightings[cell],
        dangers[cell],
        sweep,
        if is_busy { runner.caught_up_at() + sweep } else { 0s },
      )
    }
  }
}

test "the cameras that are left share out more views than any one of them has the time for" (
  seed: u32,
) {
  check_sharing(seed)
}

test "cameras that share their views don't all turn to one cell because it's getting late" {
  check_sharing(1453439214)
}

fn check_sharing(seed: u32) {
  var rng = random.new(seed)
  dangers = draw_dangers(edit rng, 40 + rng.below(60))
  views = draw_views(edit rng, 30 + rng.below(30), dangers.size)
  left = 2 + rng.below(3)
  visit_time = time_per_visit(views, dangers, left)
  var runners = List.filled(left, Runner { views, visit_time })
  for _ in 0..1 + rng.below(2) {
    runners.push(Runner { views, visit_time, spell: draw_spell(edit rng) })
  }

  rng.shuffle(edit runners)
  sightings = run(dangers, edit runners)
  caught_up = runners.filter(runner => runner.spell is none).map(runner => runner.caught_up_at())
  sweep = visit_time * views.size.ceil_div(left)
  from = (caught_up.max() else panic("some are left")) + sweep
  for cell in views.flat_map(cells => cells) {
    expect_on_time(sightings[cell], dangers[cell], sweep, from)
  }
}

test "a camera that has the time keeps up with each cell that it has seen since a fog" (seed: u32) {
  var rng = random.new(seed)
  dangers = draw_dangers(edit rng, 1 + rng.below(48))
  views = draw_views(edit rng, 1 + rng.below(48), dangers.size)
  visit_time = time_per_visit(views, dangers) * 3 / 4  // Rechecks may take a quarter of its time.

  // It lasts until every view has failed.
  from = 1s * rng.below(600)
  until = from + visit_time * views.size * 2 + 1s * rng.below(300)
  var runners = [Runner { views, visit_time, spell: Spell { mishap: :fog, from, until } }]
  sightings = run(dangers, edit runners)
  for cell in views.flat_map(cells => cells) {
    times = sightings[cell].filter(seen => seen >= until)
    expect times.first() is some(first) and first <= until + 30s + visit_time * 4 * (views.size + 1)
    for at, seen in times {
      expect (times.get(at + 1) else run_time) - seen <= interval(dangers[cell])
    }
  }
}

// The longest time between two sightings, of those that end after `from`.
fn longest_wait(times: [Duration], from: Duration, end: Duration) -> Duration {
  var previous = 0s, longest = 0s
  for seen in times + [end] {
    if seen > from { longest = max(longest, seen - previous) }
    previous = seen
  }

  longest
}

// A few cells in great danger among many in less, since those are what a backlog can hold up.
fn draw_uneven_dangers(edit rng: Rng) -> List<Danger> {
  var dangers = draw_dangers(edit rng, 1 + rng.below(2 << rng.below(6)))
  for _ in 0..rng.below(3) { dangers.push(Danger.all[3 + rng.below(2)]) }
  dangers
}

// Runs a camera that needs this many eighths of its time, from a start and through any mishap. It
// may have a neighbor, which has troubles of its own.
fn check_catching_up(seed: u32, mishap: Mishap?, eighths: Int) {
  var rng = random.new(seed)
  dangers = draw_uneven_dangers(edit rng)
  views = if rng.below(3) == 0 {
    draw_views(edit rng, 1 + rng.below(dangers.size), dangers.size)
  } else {
    List<List<Size>>.filled_by(dangers.size, cell => [cell])
  }

  visit_time = 1h * eighths / 8 / visits_per_hour(views, dangers)
  from = 1s * rng.below(2000 >> rng.below(6))
  back = if mishap is none { 0s } else { from + visit_time + 1s * rng.below(8000 >> rng.below(8)) }
  spell = mishap.map(kind => Spell { mishap: kind, from, until: back })
  var runners: List<Runner> = [Runner { views, visit_time, spell }]
  four_sweeps = visit_time * views.size * 4
  if rng.below(2) == 0 {
    begins = back + four_sweeps * rng.below(50) / 100
    runners.push(Runner {
      views: draw_views(edit rng, 1 + rng.below(8), dangers.size),
      visit_time: 5s,
      spell: Spell { ..draw_spell(edit rng), from: begins, until: begins + 1s * rng.below(600) },
    })
  }

  end = back + four_sweeps + visit_time * 4 + 10m
  sightings = run(dangers, edit runners, end)
  pictures = runners[0].pictures.filter(picture => picture.at >= back)
  for view, cells in views {
    first = pictures.first_where(picture => picture.view == view)?.at else end
    is_excused = back - from <= visit_time * 2 + 5s
      and cells.all(cell => longest_wait(sightings[cell], from, end) <= interval(dangers[cell]))
    expect first <= back + four_sweeps
      or mishap == :fog
      or runners[0].failed_views.has(view)
      or is_excused
    if eighths > 3 { continue }
    for cell in cells {
      for at, seen in sightings[cell] {
        expect seen < first
          or (sightings[cell].get(at + 1) else end) - seen <= interval(dangers[cell])
      }
    }
  }
}

test "a camera with time to spare keeps up with what it has seen again, and visits every view" (
  seed: u32,
) {
  for mishap in [none, some(Mishap.lost), :borrowed, :fog] { check_catching_up(seed, mishap, 3) }
}

test "a camera with time to spare keeps up though its neighbor jams, or its catch-up is interrupted" {
  seed = each<u32>(234881280, 3289852749, 423947764)
  for mishap in [none, some(Mishap.lost), :borrowed, :fog] { check_catching_up(seed, mishap, 3) }
}

test "a camera needn't catch up on a view that stays on time through a brief absence" {
  for mishap in [Mishap.lost, :borrowed] { check_catching_up(1349651287, mishap, 3) }
}

// Runs one camera until `end`, with a hold between two visits. Returns when each cell was seen.
fn run_with_hold(
  dangers: [Danger],
  visit_time: Duration,
  at: Duration,
  length: Duration,
  end: Duration,
) -> List<List<Duration>> {
  start = Clock.monotonic()
  views = List<List<Size>>.filled_by(dangers.size, cell => [cell])
  var patrol = patrol_of(dangers, [camera_with("north", views)], start)
  var sightings = List.filled(dangers.size, List<Duration>()), time = 0s, has_held = length == 0s
  while time < end {
    if not has_held and time >= at {
      has_held = true
      patrol.hold("north", "Ann")
      time += length
      patrol.release("north", "Ann")
    }

    patrol.excuse_brief_absence(0, start + time)
    visit = patrol.begin_visit(0, start + time) else panic("the camera is free")
    time += visit_time
    end_with_picture(edit patrol, visit, start + time)
    sightings[visit.view].push(time)
  }

  sightings
}

test "a brief hold sets back no camera that's keeping up, however busy it is" (seed: u32) {
  var rng = random.new(seed)
  dangers = draw_uneven_dangers(edit rng)
  views = List<List<Size>>.filled_by(dangers.size, cell => [cell])
  visit_time = 1h * (30 + rng.below(60)) / 100 / visits_per_hour(views, dangers)
  (at, length) = (1h + 1s * rng.below(1800), 1s + 1ms * rng.below(4001))
  end = at + 40m
  undisturbed = run_with_hold(dangers, visit_time, at, 0s, end)
  for cell, level in dangers {
    if longest_wait(undisturbed[cell], at - 30m, end) > interval(level) { return }
  }

  // The hold shifts its visits, so a cell may be late by that and by one visit.
  for cell, times in run_with_hold(dangers, visit_time, at, length, end) {
    expect longest_wait(times, at, end) <= interval(dangers[cell]) + length + visit_time
  }
}

test "a camera with no time to spare still visits every view as it catches up" (seed: u32) {
  for mishap in [none, some(Mishap.lost), :borrowed] {
    check_catching_up(seed, mishap, 4 + seed % 20)
  }
}

test "of the views that stay in fog, those in more danger are tried more often, and all are tried" (
  seed: u32,
) {
  var rng = random.new(seed)
  dangers = draw_dangers(edit rng, 16 + rng.below(24))
  clear_views = rng.below(4)
  var now = Clock.monotonic()
  var patrol =
    patrol_of(dangers, [camera_with("north", List.filled_by(dangers.size, cell => [cell]))], now)
  var tries = List.filled(dangers.size, 0)
  for _ in 0..4000 {
    visit = patrol.begin_visit(0, now)
    now += 5s
    if visit is some(made) {
      tries[made.view] += 1
      if made.view < clear_views {
        end_with_picture(edit patrol, made, now)
      } else {
        patrol.end_visit(made, :failed(:unclear), now)
      }
    }
  }

  // Rechecks get about a quarter of the visits, and no view under a sixth of an equal share.
  for view in clear_views..dangers.size {
    expect tries[view] >= 4000 / 4 / 6 / dangers.size

    // A view rests for 30 seconds after each try, so it can't be tried much more often than this.
    if tries[view] >= 4000 / 9 { continue }
    for other in clear_views..dangers.size {
      expect Int(dangers[view]) <= Int(dangers[other]) or tries[view] > tries[other]
    }
  }
}
