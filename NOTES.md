# Notes

## Open questions
None.

## Rules that must always hold
1. A cell counts as seen only after a fresh, clear picture that isn't too dark, from a confirmed
   position, has been safely kept. Whenever the table says that a cell was seen, that picture can be
   fetched whole, even after a crash or a power cut.
2. The patrol never moves a camera that a dispatcher holds, jammed or not, even after a restart.
3. Every cell that no available camera can see is listed as uncovered, and no other cell is.
4. A camera that has no working view, or is known to be jammed, never counts as available. A jammed
   one covers no cell until it has turned again, wherever it stopped and whatever the dangers are.
5. A cell that has waited longer than its fire danger allows is shown as overdue.
6. Higher fire danger never makes a cell less urgent.
7. A camera that fails, fogs over or is borrowed doesn't stop the others, which take over its cells.
8. A camera with time to spare, which is one that needs at most three eighths of its time, never
   lets a cell that it has seen again fall overdue while it catches up on others.
9. A `danger` command never holds down a cell that the site file now rates higher than it did then.
10. A data folder that stops answering never stops the running patrol's cameras or its table.
11. No number ever stands for two different pictures.
12. `discard` removes only that camera's pictures, in its range, from the folder that it was given.
    No file among the pictures is ever removed or overwritten unless its name is reserved.
13. Once `discard` has succeeded, no picture that it discarded comes back, even after a crash or a
    power cut.

## Other rules

### Choosing moves
- Cameras sweep without pause, even when nothing is due. Danger sets each cell's share of the
  visits.
- A cell that another camera is turning to counts for half, until it's half due and that visit has
  outlasted the camera's last good one by the settling time.
- A cell is pressing if it will be half due by the end of a visit as long as the camera's last good
  one.

### Catching up
- A camera catches up even on views that other cameras are covering. Pressing cells go first
  meanwhile, starting with those in most danger, but get at most three repeat visits in a row. A
  hold or an outage counts as one of those. So a camera without time to spare can fall behind.
- Time to spare is reckoned in ordinary visits. A stuck move or a slow picture can still make a cell
  late.
- A camera is keeping up if it has caught up, and no cell of its working views was overdue when its
  latest visit began. Its absence is brief if it's back within five seconds of that visit's end, or
  after a restart, within two visits and five seconds of the time of its last picture. It then owes
  a visit only to views that weren't on time. A cell with less time in hand than the absence still
  reads "OVERDUE" for a moment.
- After a discard, every camera catches up on its views of the cells that were set back, even if it
  was keeping up.
- While a camera's pictures can't be kept, it takes its views in rotation, and they count as
  working. It catches up once one of its pictures is kept.

### Faults
- A camera is lost when it gives no valid status, in at most two tries of 5 seconds. After a picture
  that failed it gets one try. It's asked again every 2 seconds, or at first every half second if
  that cut a visit short. Each try at a picture has 30 seconds.
- A stuck move is tried three times in all. So is a visit during which the camera was moved, or
  stopped answering and was back within five seconds. A recheck gets a single attempt.
- A view is taken to work until a visit to it fails, and then not until one gets a good picture. A
  camera has failed once two working views have, with no success in between, or none is left. It
  recovers when any view works. It's available while it answers, and isn't held, failed or jammed.
- A camera that has failed reads "failed: " and the fault of its latest failed visit, unless it's
  held, lost or jammed. Darkness is treated as fog is.
- Noise is gauged from the smoothest quarter of a picture's rows, so a tiny picture of rough ground
  with no sky is taken for static.
- Rechecks that fail take at most about a quarter of the time of a camera that still has working
  views. While a cell of those is pressing, a recheck waits for up to three visits to such cells,
  even if it would succeed. By default, an extreme view is rechecked about five times as often as a
  low one.
- While a camera is catching up, a view that had failed before it came back takes its turn among the
  others, and one that has failed since goes ahead only of views in less danger.

### Jams
- A camera is jammed once two presets have become stuck with no completed turn in between. A preset
  becomes stuck when a visit to it ends stuck, even a recheck, and its last uninterrupted visit
  didn't. A camera with three or more presets is also jammed once, since its last turn, a visit has
  ended stuck at each but the one where it rests. So one stuck preset of two is never a known jam.
- A jammed camera reads "failed: stuck", even in fog, until it completes a turn. It does so when it
  answers, isn't held, and reports resting at a new preset that the patrol last sent it to, however
  late, unless it has been held since that move. Nothing else ends a jam, not even a good picture.
- Meanwhile it tries its other presets in rotation, starting with those that haven't failed. Before
  each try it photographs the view that it faces, if that view works. Those pictures count as seen,
  though the cells stay uncovered, and by default an extreme cell there isn't left to fall overdue.

### Holds and danger
- A hold stops new moves at once, but `hold` may take 11 seconds to succeed: it waits out any move
  that went unanswered, including one that may have been sent just before a restart. It doesn't halt
  a turn that has started, so a camera can still be moving after `hold` succeeds.
- A hold never expires. Anyone else's hold or release is refused, and names aren't verified.
  Repeating a hold, or releasing a camera that nobody holds, succeeds.
- The patrol tries again every five seconds to save an order that it couldn't.
- A start forgets a cell's `danger` command, for good, if the site file's level is above both the
  command's and the one that the patrol had read from the file when it was given. A level that was
  saved before the patrol kept track of this gives way whenever the file's is higher.
- A start that forgets a `danger` command saves that at once. If it can't, it starts all the same
  and keeps trying, and until then a restart with a lower level in the file brings the command back.

### Starting and stopping
- The site file is read once, at the start. Two cameras can't share a URL, even with different
  slashes, escapes or capitals in the host.
- The patrol won't start if its saved orders are damaged, or hold a camera that has left the site
  file.
- After a start, each cell was last seen at the time of its latest picture. A picture that's
  missing, cut short or unreadable is passed over, and doesn't stop the start.
- Ctrl-C doesn't wait for the disk, so it may leave a draft for the next start to clear away.

### Pictures
- A sighting is dated from just before the settling wait, so it's never newer than its picture.
- A cell's latest picture has the latest time that isn't in the future. Times are compared in whole
  seconds, as they're shown, and the higher number breaks a tie.
- A picture that's sent compressed is kept, and counted, as the PGM that it unpacks to.
- A picture can't be kept while `picture_numbers.json` is damaged. After any failure, the log says
  "Pictures are being kept again" once one is.
- A picture that took too long to keep may be listed until the disk lets the patrol remove it. While
  the disk is still stuck on it, that camera's later pictures are dropped without a wait.
- The table shows the time of the picture behind each row, which stays as it is if the clock is set.
  If that puts the picture in the future, it stays until the cell is seen again or it's discarded,
  even beyond `keep_megabytes`.
- `latest` fails for a cell whose pictures are all in the future, though `pictures` lists those. The
  commands that look at pictures fail at a file that they can't read, so that nobody misses it.
- A picture that someone removes or damages while the patrol runs still counts toward the room, and
  for the table, until it's replaced or the patrol restarts.
- A file that can't be removed is tried again after the next picture. Only `discard` reports it.

### Discards
- `discard` covers whatever `pictures` would list. Discards take turns, so no picture is counted
  twice, and the count has commas, as in "discarded 1,200 pictures".
- A row whose picture is discarded goes back to the cell's latest remaining one, or to "not yet".
  Its age never falls, and it may be overdue until a camera catches up on it. Later pictures in the
  range are kept as usual.
- `discard` waits for as long as the patrol takes, where other commands give up after a minute.
- `discard` stops, and fails, if another folder takes the patrol's place while it's at work. A wrong
  folder is reported before an unknown camera.
- `discard` goes on past a file in its range that it can't read or remove, and then fails. One that
  it can't read stays, since it may be another camera's. One that it can't remove no longer counts
  toward the room, or for the table.

### The table and the log
- The live table shortens a name that doesn't fit, in narrow letters or wide, by leaving out its
  middle. `status` prints it whole.
- The patrol goes on while nobody reads its log, or the log's disk is full, but stops if the log
  can't be written for any other reason. A command that's malformed, or whose caller has gone, isn't
  logged.
