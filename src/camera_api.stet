// The three calls that a camera answers. README.md describes them.
import cores
import error
import json { Json }
import web
import ./custody
import ./picture
import ./sighting { CameraTime, Photo, Status }

const call_timeout = 5s
const picture_timeout = 30s  // A mountaintop's radio link may be slow.

// This is twice an 8K picture, and keeps a camera that has gone wrong from using up the memory.
const max_picture_bytes = 64 << 20

pub type CameraApi { client: web.Client }

data Move is Json { preset: Int, expires_ms: Int }

pub fn CameraApi.new(address: web.Site) -> CameraApi {
  retry = web.Retry { max_attempts: 2, respect_retry_after: false }
  CameraApi { client: web.Client { site: address, timeout: call_timeout, retry } }
}

pub fn CameraApi.status(self, may_retry: Bool = true) -> Status {
  if may_retry { return @client.get_json<Status>("/status") }
  web.Client { ..@client, retry: web.Retry { max_attempts: 1 } }.get_json<Status>("/status")
}

// Returns true if the camera has started the move. After false it still may, until the move
// expires.
pub fn CameraApi.move(self, preset: Int, latest: Status) -> Bool {
  body = json.encode(Move { preset, expires_ms: latest.clock_ms + custody.move_lifetime.ms() })

  // With `status_only`, the client never sends the call a second time.
  result =
    @client.send("/move", web.Request { method: "POST", body: :json(body), status_only: true })
  result.status() is some(200 | 204)
}

pub fn CameraApi.photo(self) -> Photo {
  call = web.Request { timeout: picture_timeout, max_body: max_picture_bytes, decompress: true }
  response = @client.request("/picture", call)
  taken_ms = time_taken(response) else fail error.other("the picture has no valid Taken-Ms header")

  // A large picture would hold up the other cameras if it were judged on this core.
  file = response.full_body()
  judged = cores.compute(() => judge(file)) else fail error.other("the patrol is stopping")
  (clarity, brightness) = judged else fail error.other("the picture can't be read")
  Photo { file: Frozen.of(take response.body), taken_ms, clarity, brightness }
}

fn judge(file: [u8]) -> (picture.Clarity, Int)? {
  (try picture.clarity(file), try picture.brightness(file))
}

fn time_taken(response: web.Response) -> CameraTime? {
  header = try response.header("taken-ms")
  CameraTime.of(try header.to_int())
}
