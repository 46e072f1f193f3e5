// Runs the real main on drawn sites, through a drawn mix of faults, holds and restarts, and
// compares the table with what the fake cameras really did.
import random
import time
import server/scenarios {
  Behavior, HostProcess, Peers, power_loss, run_command, set_peer, set_peer_behavior, wait,
}
import /src/danger { Danger }
import /src/samples { draw_views }
import ./fake_cameras { FakeCamera, Mountains, Peak }
import ./harness { bytes_of, restart, with_site }
import ./readouts { Row, Table }
import ./site_files { Settings, camera_entry, revisit_seconds, site_file }

with scenarios
with Peers = Mountains {}

// These are closer together than the defaults, so that every view is tried within a few minutes.
table revisit_time(level: Danger) -> Duration {
  :low       => 5m
  :moderate  => 4m
  :high      => 3m
  :very_high => 150s
  :extreme   => 2m
}

type Condition =
  | sound
  | fog
  | old_pictures
  | bumped
  | no_pictures
  | down
  | silent
  | flaky
  | late_moves
  | jammed
  | jammed_between_presets
  | bad_preset

type Event =
  | become(Peak, Condition)
  | hold(Peak)
  | release(Peak)
  | take_controls(Peak)
  | danger(Danger)
  | crash
  | power_cut

// What's true of a camera, beside what its fake records.
data Camera {
  views: List<List<Size>>,  // the cells of presets 1, 2 and so on
  condition: Condition = :sound,
  disturbed: Moment,
}

data World {
  rng: random.Rng,
  dangers: List<Danger>,
  cameras: List<Camera>,
  shown: List<Moment?>,  // when the last table said that each cell was seen
  listed: List<Listed> = [],
  restarts: List<Moment> = [],
}

data Listed { number: Int, time: Moment?, cells: List<Text> }

fn drawn_site(dangers: [Danger], cameras: [Camera]) -> Text {
  cells = List.filled_by(dangers.size, at => ("c{at}", dangers[at]))
  entries = Peak.all.map(peak => {
    camera_entry(peak.name, cameras[Int(peak)].views.map(view => view.map(cell => "c{cell}")))
  })

  tuning = Settings { keep_megabytes: 1, revisit_seconds: revisit_seconds(revisit_time) }
  site_file(cells, entries, tuning)
}

fn World.draw(seed: u32) -> World {
  var rng = random.new(seed)
  dangers = List.filled_by(4 + rng.below(8), _ => Danger.all[rng.below(5)])
  cameras = Peak.all.map(_ => {
    Camera { views: draw_views(edit rng, 1 + rng.below(5), dangers.size), disturbed: Clock.now() }
  })

  World { rng, dangers, cameras, shown: dangers.map(_ => none) }
}

fn World.draw_preset(edit self, peak: Peak) -> Int {
  1 + @rng.below(@cameras[Int(peak)].views.size)
}

table network_of(condition: Condition) -> Behavior {
  :no_pictures => Behavior { path: "/picture", response: :status(500) }
  :down        => Behavior { response: :down }
  :silent      => Behavior { response: :stall }
  :flaky       => Behavior { response: :flaky(25) }
  :late_moves  => Behavior { path: "/move", response: :late(8s) }
  else         => Behavior {}
}

fn World.set_condition(edit self, peak: Peak, condition: Condition) {
  at = Int(peak)
  @cameras[at].condition = condition
  set_peer(peak.name, :ok, optional: true)  // A behavior for one path would leave the others.
  set_peer_behavior(peak.name, network_of(condition), optional: true)
  bad_preset = @draw_preset(peak)
  fake = Peers.cameras[at]
  Peers.cameras[at] = FakeCamera {
    ..fake,
    is_foggy: condition is :fog,
    picture_lag_ms: if condition is :old_pictures { 3000 } else { 0 },
    is_bumped_by_pictures: condition is :bumped,
    jams_at: if condition is :jammed { fake.preset } else { none },
    jams_between_presets: condition is :jammed_between_presets,
    bad_presets: if condition is :bad_preset { [bad_preset] } else { [] },
  }
}

fn World.steer(edit self, peak: Peak) {
  preset = @draw_preset(peak)
  Peers.cameras[Int(peak)].steer(preset, Clock.now())
}

// A picture takes a moment to be confirmed and kept.
fn World.was_cut_off(self, taken: Moment) -> Bool { @restarts.any(at => taken <= at < taken + 1s) }

fn World.apply(edit self, event: Event, edit process: HostProcess) {
  match event {
    :become(peak, condition) => @set_condition(peak, condition)
    :hold(peak) => {
      expect run_command("hold {peak.name} --by Ann").exit_code == 0
      Peers.cameras[Int(peak)].is_borrowed = true  // From now on, a move fails the test.
      @steer(peak)
    }
    :take_controls(peak) => {
      Peers.cameras[Int(peak)].is_held_at_controls = true
      @steer(peak)
    }
    :release(peak) => {
      Peers.cameras[Int(peak)].is_borrowed = false
      Peers.cameras[Int(peak)].is_held_at_controls = false
      expect run_command("release {peak.name} --by Ann").exit_code == 0
    }
    :danger(level) => {
      cell = @rng.below(@dangers.size)
      expect run_command("danger {level.name} c{cell}").exit_code == 0
      @dangers[cell] = level
    }
    :crash | :power_cut => {
      if event is :power_cut { power_loss() }
      restart(edit process)
      @restarts.push(Clock.now())
    }
  }

  if event is :become(peak, _) | :hold(peak) | :take_controls(peak) | :release(peak) {
    @cameras[Int(peak)].disturbed = Clock.now()
  }
}

// The table gives times in whole seconds, rounded down, or "not yet".
fn parse_time(text: Str) -> Moment? { time.parse("{text.replace(" ", "T")}Z") }

fn row_of(shown: Table, cell: Size) -> Row { shown.row("c{cell}") }

fn is_overdue(row: Row) -> Bool { row.state.contains("OVERDUE") }

fn is_uncovered(row: Row) -> Bool { row.state.contains("UNCOVERED") }

// Returns when a camera has taken good pictures of a cell.
fn World.photos_of(self, cell: Size, peak: Peak) -> List<Moment> {
  views = @cameras[Int(peak)].views
  photos = Peers.cameras[Int(peak)].good_photos
  photos.filter(photo => views[photo.preset - 1].has(cell)).map(photo => photo.at)
}

fn World.follow_pictures(edit self) {
  after = @listed.last()?.number else 0
  for line in run_command("pictures --after {after}").stdout.lines() {
    fields = line.split('\t').map(field => Text(field))
    number = fields[0].to_int() else panic("each line starts with a number")
    @listed.push(Listed { number, time: parse_time(fields[1]), cells: fields[4..] })
  }
}

// These rules hold at every moment.
fn World.check_sightings(edit self, shown: Table) {
  @follow_pictures()
  for cell, level in @dangers {
    row = row_of(shown, cell)
    expect row.danger == level.name

    if parse_time(row.time) is some(seen) {
      // It's never shown as seen more lately than it was.
      expect Peak.all.any(peak => @photos_of(cell, peak).any(taken => taken >= seen))
      expect seen >= (@shown[cell] else seen)  // even after a restart
      behind = @listed.last_where(picture => picture.time == seen and picture.cells.has("c{cell}"))
      expect behind is some(picture) and bytes_of("picture {picture.number}") == FakeCamera {}.scene
      expect if is_overdue(row) {
        shown.at - seen > revisit_time(level)
      } else {
        shown.at - seen <= revisit_time(level) + 1s
      }
    } else {
      expect @shown[cell] is none and is_overdue(row)
    }

    // A good picture counts, unless a lost call, a crash or a dispatcher may have spoiled its
    // visit. It's dated from before the settling wait.
    for peak in Peak.all {
      camera = @cameras[Int(peak)]
      if camera.condition is not :flaky
          and @photos_of(cell, peak).last_where(at => not @was_cut_off(at)) is some(taken)
          and camera.disturbed + 1m < taken < shown.at - 1s {
        expect parse_time(row.time) is some(seen) and seen >= taken - 4s
      }
    }
  }

  @shown = List.filled_by(@dangers.size, cell => parse_time(row_of(shown, cell).time))
}

// Whether a camera would bring back a good picture of a preset, if the patrol sent it there now.
fn World.can_photograph(self, peak: Peak, preset: Int) -> Bool {
  fake = Peers.cameras[Int(peak)]
  if fake.is_borrowed or fake.is_held_at_controls { return false }
  is_there = fake.preset == preset and fake.is_resting(Clock.now())
  match @cameras[Int(peak)].condition {
    :sound | :flaky | :late_moves => true
    :fog | :old_pictures | :bumped | :no_pictures | :down | :silent => false
    :jammed | :jammed_between_presets => is_there
    :bad_preset => is_there or not fake.bad_presets.has(preset)
  }
}

fn World.usable_presets(self, peak: Peak) -> List<Int> {
  presets = List.filled_by(@cameras[Int(peak)].views.size, at => at + 1)
  presets.filter(preset => @can_photograph(peak, preset))
}

fn World.can_see(self, peak: Peak, cell: Size) -> Bool {
  @usable_presets(peak).any(preset => @cameras[Int(peak)].views[preset - 1].has(cell))
}

// A camera with just one preset left covers its cells until it's known to be jammed, and the patrol
// may have no cause to find that out.
fn World.is_known_jammed(self, peak: Peak, shown: Table) -> Bool {
  @cameras[Int(peak)].condition is :jammed | :jammed_between_presets | :bad_preset
    and @usable_presets(peak).size == 1
    and shown.condition(peak.name) == "failed: stuck"
}

// Gives the patrol time to notice every fault and every repair. Then its table has to be exact.
fn World.settle_and_check(edit self, edit process: HostProcess) {
  for peak in Peak.all {
    if @cameras[Int(peak)].condition is :flaky { @apply(:become(peak, :sound), edit process) }
  }

  // A camera that jams as it leaves a preset may do so at the very end of the wait.
  loop {
    usable = Peak.all.map(peak => @usable_presets(peak))
    wait(8m)
    if Peak.all.map(peak => @usable_presets(peak)) == usable { break }
  }

  shown = Table.read()
  @check_sightings(shown)
  for cell in 0..@dangers.size {
    watchers = Peak.all.filter(peak => @can_see(peak, cell))
    row = row_of(shown, cell)
    expect is_uncovered(row) == watchers.all(peak => @is_known_jammed(peak, shown))
    expect is_overdue(row) == watchers.is_empty()
  }
}

// A hold needs no time to be noticed.
fn World.check_holds(self, shown: Table) {
  for peak in Peak.all {
    expect (shown.condition(peak.name) == "held by Ann") == Peers.cameras[Int(peak)].is_borrowed
  }

  free = Peak.all.filter(peak => not Peers.cameras[Int(peak)].is_borrowed)
  for cell in 0..@dangers.size {
    expect is_uncovered(row_of(shown, cell))
      or free.any(peak => @cameras[Int(peak)].views.any(cells => cells.has(cell)))
  }
}

fn World.draw_event(edit self) -> Event {
  peak = Peak.all[@rng.below(3)]
  match @rng.below(16) {
    0 | 1 => :hold(peak)
    2 => :take_controls(peak)
    3 | 4 | 5 => :release(peak)
    6 => :danger(Danger.all[@rng.below(5)])
    7 => :crash
    8 => :power_cut
    9 => :become(peak, :sound)
    else => :become(peak, Condition.all[@rng.below(Condition.all.size)])
  }
}

test "the table agrees with what the cameras did, through any mix of faults, holds and restarts" (
  seed: u32,
) {
  set_time_limit(120s)
  check_story(seed)
}

test "the table agrees with a camera that jams seconds before it would be read" {
  check_story(3811814452)
}

fn check_story(seed: u32) {
  for at in 0..3 { Peers.cameras[at].turn_ms = 1000 }
  var world = World.draw(seed)
  with_site(drawn_site(world.dangers, world.cameras), process => {
    wait(1s)
    for _ in 0..3 {
      for _ in 0..4 {
        world.apply(world.draw_event(), edit process)
        wait(100ms + 100ms * world.rng.below(if world.rng.below(2) == 0 { 50 } else { 1200 }))
        shown = Table.read()
        world.check_sightings(shown)
        world.check_holds(shown)
      }

      world.settle_and_check(edit process)
    }
  })
}
