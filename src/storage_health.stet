// Whether pictures are being kept, and why not.

pub type StorageHealth {
  pub readonly is_failing: Bool = false,
  reason: Text = "",  // of the latest failure
  spells: Int = 0,    // of failures for one reason, so that the log can't miss a short one
}

pub fn StorageHealth.new() -> StorageHealth { StorageHealth {} }

pub fn StorageHealth.note_success(edit self) { @is_failing = false }

pub fn StorageHealth.note_failure(edit self, reason: Str) {
  if not @is_failing or reason != @reason { @spells += 1 }
  @is_failing = true
  @reason = reason
}

// The line under the table's summary, if there is one.
pub fn StorageHealth.warning(self) -> Text? {
  if @is_failing { @complaint() } else { none }
}

fn StorageHealth.complaint(self) -> Text { "Pictures can't be kept: {@reason}" }

// What the log has to say of the time since `earlier`.
pub fn StorageHealth.news_since(self, earlier: StorageHealth) -> List<Text> {
  var lines = List<Text>()
  has_failed = @spells != earlier.spells
  if has_failed { lines.push(@complaint()) }
  if not @is_failing and (has_failed or earlier.is_failing) {
    lines.push("Pictures are being kept again")
  }

  lines
}

test "a failure is logged once, even if it's over before the log looks" {
  var storage = StorageHealth()
  storage.note_failure("full")
  first = copy storage
  expect first.news_since(StorageHealth()) == ["Pictures can't be kept: full"]

  storage.note_failure("full")
  expect storage.news_since(first).is_empty()

  storage.note_success()
  expect storage.warning() is none
  expect storage.news_since(StorageHealth())
    == ["Pictures can't be kept: full", "Pictures are being kept again"]
}
