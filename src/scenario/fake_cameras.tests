// Cameras for the scenario tests.
import json
import server/scenarios { FakeResponse, PeerRequest, Peers }
import /src/sample_pictures
import /src/sighting { Rest, Status }

const settle_ms = 2000
const ridge_picture = sample_pictures.ridge()
const fog_picture = sample_pictures.fog()

// A picture that was clear, up to date and taken while the camera was settled at a preset.
pub data GoodPhoto { preset: Int, at: Moment }

pub data FakeCamera {
  scene: List<u8> = ridge_picture,  // what it sends unless there's fog
  is_foggy: Bool = false,
  foggy_presets: List<Int> = [],
  is_borrowed: Bool = false,  // a dispatcher has been told that it's theirs
  is_held_at_controls: Bool = false,
  is_bumped_by_pictures: Bool = false,  // it turns away and back as each picture is taken
  picture_lag_ms: Int = 0,
  status_delay_ms: Int = 0,  // how long a status takes to come back
  moves_to_ignore: Int = 0,
  bad_presets: List<Int> = [],         // it ignores every move to these
  jams_at: Int? = none,                // once it's at this preset, it ignores every move
  jams_between_presets: Bool = false,  // it starts a turn and never arrives
  turn_ms: Int = 2000,
  preset: Int = 0,
  arrives_ms: Int = 0,
  shaky_photos: Int = 0,
  moves: List<Int> = [],   // the preset of each move that reached it in time
  photos: List<Int> = [],  // and of each picture
  good_photos: List<GoodPhoto> = [],
}

pub shared type FakeCameras {
  pub north: FakeCamera = FakeCamera {},
  pub south: FakeCamera = FakeCamera {},
}

pub FakeCameras is Peers {
  fn respond(edit self, request: PeerRequest) -> FakeResponse {
    if request.peer == "north" { @north.respond(request) } else { @south.respond(request) }
  }
}

pub type Peak = north | south | east

// Three cameras, for the tests that choose among them as they run. Each is at its Peak's position.
pub shared type Mountains { pub cameras: List<FakeCamera> = List.filled(3, FakeCamera {}) }

pub Mountains is Peers {
  fn respond(edit self, request: PeerRequest) -> FakeResponse {
    peak = Peak.from_name(request.peer) else panic("every peer is a camera")
    @cameras[Int(peak)].respond(request)
  }
}

// A camera's clock needn't agree with the patrol's.
fn camera_time(at: Moment) -> Int { (at - 7h).ms() }

fn FakeCamera.respond(edit self, request: PeerRequest) -> FakeResponse {
  clock_ms = camera_time(request.at)
  match request.route {
    ["GET", "status"] => FakeResponse {
      body: json.encode(@status(clock_ms)),
      delay_ms: @status_delay_ms,
    }
    ["POST", "move"] if clock_ms > request.int_at("expires_ms") => FakeResponse { status: 409 }
    ["POST", "move"] => @move(request.int_at("preset"), clock_ms)
    ["GET", "picture"] => @picture(request.at)
    else => FakeResponse { status: 404 }
  }
}

fn FakeCamera.status(self, clock_ms: Int) -> Status {
  Status {
    clock_ms,
    resting: if clock_ms >= @arrives_ms {
      Rest { preset: @preset, since_ms: @arrives_ms }
    } else {
      none
    },
    held: @is_held_at_controls,
  }
}

fn FakeCamera.move(edit self, preset: Int, clock_ms: Int) -> FakeResponse {
  expect not @is_borrowed  // The patrol never moves a camera that a dispatcher holds.
  @moves.push(preset)
  if @is_held_at_controls { return FakeResponse { status: 409 } }
  @turn(preset, clock_ms)
  FakeResponse {}
}

pub fn FakeCamera.is_resting(self, at: Moment) -> Bool { camera_time(at) >= @arrives_ms }

// A dispatcher turns it.
pub fn FakeCamera.steer(edit self, preset: Int, at: Moment) { @turn(preset, camera_time(at)) }

fn FakeCamera.turn(edit self, preset: Int, clock_ms: Int) {
  if @moves_to_ignore > 0 {
    @moves_to_ignore -= 1
  } else if @jams_between_presets {
    @arrives_ms = Int.max_value()
  } else if @jams_at != @preset and not @bad_presets.has(preset) {
    @preset = preset
    @arrives_ms = clock_ms + @turn_ms
  }
}

fn FakeCamera.picture(edit self, at: Moment) -> FakeResponse {
  clock_ms = camera_time(at)
  is_foggy = @is_foggy or @foggy_presets.has(@preset)
  if clock_ms - settle_ms < @arrives_ms {
    @shaky_photos += 1
  } else if not is_foggy and not @is_bumped_by_pictures and @picture_lag_ms == 0 {
    @good_photos.push(GoodPhoto { preset: @preset, at })
  }

  @photos.push(@preset)
  if @is_bumped_by_pictures { @arrives_ms = clock_ms }
  FakeResponse {
    headers: [("Taken-Ms", "{clock_ms - @picture_lag_ms}")],
    binary_body: if is_foggy { fog_picture } else { @scene },
  }
}
