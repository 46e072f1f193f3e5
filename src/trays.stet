// How a picture gets from a camera's task to the thread that writes it, and the verdict gets back.
// Each camera has a tray, and stops waiting in time however long the disk takes.
import tasks
import ./archive { Kept, Label }
import ./disk { disk_timeout }

const changed = tasks.Notify.new()
const picture_recorded = tasks.Notify.new()

pub data Offer { label: Label, picture: Frozen<List<u8>>, deadline: MonotonicTime }
pub type Verdict = kept(Kept) | unkept(reason: Text)

type Tray =
  | empty
  | offered(Offer)
  | taken
  | decided(Verdict)
  | abandoned  // its camera has stopped waiting, and the writer hasn't come back since

type TrayRack { trays: List<Tray>, has_new_pictures: Bool = false }

pub locked port Trays = TrayRack {
  offer,
  take_offer,
  deliver,
  is_decided,
  collect,
  clear,
  is_in_transit,
  take_news,
}

pub fn new(camera_count: Size) -> TrayRack { TrayRack { trays: List.filled(camera_count, :empty) } }

fn TrayRack.put(edit self, camera: Size, take tray: Tray) {
  @trays[camera] = tray
  changed.derive(camera).wake_all()
}

// Returns false while the disk is still stuck on an earlier picture.
fn TrayRack.offer(edit self, camera: Size, take offer: Offer) -> Bool {
  claim @trays[camera] == if result { :offered(old offer) } else { (old @trays)[camera] }

  if @trays[camera] is not :empty { return false }
  @put(camera, :offered(offer))
  true
}

// The writer calls this whenever it has nothing to do.
fn TrayRack.take_offer(edit self, camera: Size) -> Offer? {
  claim if result is some(offer) { (old @trays)[camera] == :offered(offer) }
  claim (@trays[camera] is :taken) == (result is not none or (old @trays)[camera] is :taken)

  if @trays[camera] is :abandoned { @put(camera, :empty) }
  :offered(offer) = copy @trays[camera] else return none
  @put(camera, :taken)
  offer
}

// Returns false if the camera has stopped waiting for the picture that was taken.
fn TrayRack.deliver(edit self, camera: Size, take verdict: Verdict) -> Bool {
  claim result == ((old @trays)[camera] is :taken)
  claim @trays[camera] == if result { :decided(old verdict) } else { (old @trays)[camera] }

  if @trays[camera] is not :taken { return false }
  @put(camera, :decided(verdict))
  true
}

fn TrayRack.is_decided(self, camera: Size) -> Bool { @trays[camera] is :decided(_) }

// If there's no verdict yet, this abandons the picture.
fn TrayRack.collect(edit self, camera: Size) -> Verdict? {
  claim if result is some(verdict) {
    (old @trays)[camera] == :decided(verdict)
  } else {
    @trays[camera] is :abandoned
  }

  if @trays[camera] is :decided(verdict) { return verdict }
  @put(camera, :abandoned)
  none
}

// Call this once the patrol has recorded how the visit ended.
fn TrayRack.clear(edit self, camera: Size) {
  if @trays[camera] is not :decided(_) { return }
  if @trays[camera] is :decided(:kept(_)) {
    @has_new_pictures = true
    picture_recorded.wake_all()
  }

  @put(camera, :empty)
}

fn TrayRack.is_in_transit(self, camera: Size) -> Bool { @trays[camera] is :taken | :decided(_) }

fn TrayRack.take_news(edit self) -> Bool { replace(edit @has_new_pictures, false) }

// Returns none if the disk takes too long over this picture or the one before, or the task was
// canceled.
pub fn hand_in(camera: Size, label: Label, picture: Frozen<List<u8>>) -> Verdict? {
  claim before Trays.offer(tray, offer) {
    tray == camera and offer.label == label and offer.picture == picture
  }

  claim result is none or (Trays.offer returned true and Trays.collect(camera) returned result)

  deadline = Clock.monotonic() + disk_timeout
  if not Trays.offer(camera, Offer { label, picture, deadline }) { return none }
  _ = changed.derive(camera).wait_until(disk_timeout, () => Trays.is_decided(camera))
  Trays.collect(camera)
}

pub fn next_offer(camera: Size) -> tasks.Next<Offer> {
  changed.derive(camera).wait_for_item(() => Trays.take_offer(camera))
}

// Waits until the patrol has recorded, or given up on, each picture of this camera that has a file.
pub fn wait_until_recorded(camera: Size) {
  if not changed.derive(camera).wait_until(forever, () => not Trays.is_in_transit(camera)) {
    fail NoAnswer {}
  }
}

// Returns false if the task is canceled first.
pub fn wait_for_new_pictures() -> Bool {
  picture_recorded.wait_until(forever, () => Trays.take_news())
}
