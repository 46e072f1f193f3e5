# Notes

## Open questions
None.

## Rules that must always hold
1. A cell counts as seen only after a fresh, clear picture from a confirmed position has been safely
   kept.
2. The patrol never moves a camera that a dispatcher holds, jammed or not, even after a restart.
3. Every cell that no available camera can see is listed as uncovered, and no other cell is.
4. A cell that has waited longer than its fire danger allows is shown as overdue.
5. Higher fire danger never makes a cell less urgent.
6. A camera that fails, fogs over or is borrowed doesn't stop the others, which take over its cells.
7. A camera that's known to be jammed covers no cell until it has turned again, wherever it stopped
   and whatever the dangers are.
8. A picture that's too dark never marks a cell as seen.
9. A camera with time to spare, which is one that needs at most three eighths of its time, never
   lets a cell that it has seen again fall overdue while it catches up on others.
10. A camera that's known to be jammed, or has no working view, never counts as available.
11. Whenever the table says that a cell was seen, the picture behind it is kept and can be fetched
    whole, even after a crash or a power cut.
12. No number ever stands for two different pictures.
13. Once `discard` has succeeded, no picture that it discarded comes back, even after a crash or a
    power cut.
14. `discard` never removes another camera's picture, or one outside its range.
15. A data folder that stops answering never stops the running patrol's cameras or its table.
16. A command never holds down a cell that the site file now rates higher than it did then.
17. `discard` removes nothing from any folder but the one it was given, and no file among the
    pictures is removed or overwritten unless its name is reserved.

## Other rules
- Cameras sweep without pause, even when nothing is due. Danger sets each cell's share of the
  visits.
- A cell is pressing if it will be half due by the end of a visit as long as the camera's last good
  one.
- A camera is keeping up if it has caught up, and no cell of its working views was overdue when its
  latest visit began. Such a camera goes on as before if it's back within five seconds of that
  visit's end. After a restart it has two visits and five seconds from the time of its last picture,
  and still owes a visit to any view that wasn't on time then. A cell with less time in hand than
  the absence still reads "OVERDUE" for a moment.
- Otherwise it catches up, even on views that other cameras are covering. Pressing cells get at most
  three repeat visits in a row meanwhile, so a camera without time to spare can fall behind. Its
  cells in most danger go first.
- A cell that another camera is turning to counts for half, until it's half due and that visit has
  outlasted the camera's last good one by the settling time.
- Time to spare is reckoned in ordinary visits. A stuck move or a slow picture can still make a cell
  late.
- A hold stops new moves at once, but `hold` may take 11 seconds to succeed: it waits out any move
  that went unanswered, including one that may have been sent just before a restart.
- A hold doesn't halt a turn that has started, so a camera can still be moving after `hold`
  succeeds.
- A hold never expires. Anyone else's hold or release is refused, and names aren't verified.
- Repeating a hold, or releasing a camera that nobody holds, succeeds.
- An order that can't be saved, or isn't within 30 seconds, still takes effect, but its command
  fails and says so. The patrol keeps trying to save it, every five seconds.
- The patrol won't start if its saved orders are damaged, or hold a camera that has left the site
  file.
- A start that forgets a `danger` command saves that at once. If it can't, it starts all the same
  and keeps trying, and until then a restart with a lower level in the file brings the command back.
- The site file is read once, at the start. Two cameras can't share a URL, even with different
  slashes, escapes or capitals in the host.
- After a start, each cell was last seen at the time of its latest picture. A picture that has gone
  missing or been cut short isn't kept, and doesn't stop a start.
- Pictures' times are compared in whole seconds, as they're shown. A cell's latest picture has the
  latest time that isn't in the future, and the higher number breaks a tie.
- Whenever the kept pictures exceed `keep_megabytes`, the lowest numbers go until they fit, apart
  from the latest picture of each cell in the site file.
- The table shows the time of the picture behind each row, which stays as it is if the clock is set.
  If that puts the picture in the future, it stays until the cell is seen again or it's discarded,
  even beyond `keep_megabytes`.
- When the picture behind a row is discarded, the row goes back to the cell's latest remaining
  picture, or to "not yet", and its age never falls. Every camera then catches up on its views of
  that cell, even if it was keeping up.
- `discard` covers whatever `pictures` would list. It leaves a file that has been cut short for the
  next start to remove. Discards take turns, so no picture is counted twice.
- `discard` stops, and fails, if another folder takes the patrol's place while it's at work. A wrong
  folder is reported before an unknown camera.
- `discard` waits for as long as the patrol takes, where other commands give up after a minute. Its
  count has commas, as in "discarded 1,200 pictures".
- `discard` goes on past a file in its range that it can't read or remove, and then fails. One that
  it can't read stays, since it may be another camera's. One that it can't remove no longer counts
  toward the room, or for the table.
- A picture that's sent compressed is kept, and counted, as the PGM that it unpacks to.
- `latest` fails for a cell whose pictures are all in the future. `pictures` lists those.
- A start removes the files of pictures that were cut short, and passes over any that it can't read.
  The commands that look fail at a file that they can't read, so that nobody misses it.
- A picture that someone removes or damages while the patrol runs still counts toward the room, and
  for the table, until it's replaced or the patrol restarts.
- A file that can't be removed is tried again after the next picture. Only `discard` reports it.
- A picture can't be kept if the disk takes over 30 seconds, or while `picture_numbers.json` is
  damaged. The log says "Pictures are being kept again" once one is.
- A picture that took too long may be listed until the disk lets the patrol remove it. While the
  disk is still stuck on it, that camera's later pictures are dropped without a wait.
- A good picture that can't be kept marks no cell as seen, but its view counts as working. The
  camera then takes its views in rotation, and catches up once one of its pictures is kept.
- A sighting is dated from just before the settling wait, so it's never newer than its picture.
- Noise is gauged from the smoothest quarter of a picture's rows, so a tiny picture of rough ground
  with no sky is taken for static.
- A view is taken to work until a visit to it fails, and then not until a visit succeeds.
- A stuck move is tried three times in all. So is a visit during which the camera was moved, or
  stopped answering and was back within five seconds.
- When two working views fail with no success in between, or none is left, the whole camera counts
  as failed until any view works. It reads "failed: " and the fault of its latest failed visit,
  unless it's held, lost or jammed. Darkness is treated as fog is.
- A visit that ends stuck counts toward a jam, even if it's a recheck, unless that view's last visit
  also ended stuck. One that a dispatcher interrupted doesn't count as the last.
- A camera is jammed once two presets have counted, with no completed turn in between. It then reads
  "failed: stuck", even in fog, until it completes a turn.
- A camera with three or more presets is also jammed once a visit to each preset but the one where
  it rests has ended stuck, with no completed turn in between, whatever came before.
- A camera with two presets can't be known to be jammed when only one of them is stuck.
- A turn is completed when a camera reports resting at the preset that the patrol last sent it to,
  however late, unless it has been held since. A picture isn't a turn.
- A jammed camera that rests at one of its presets goes on taking pictures there. They count as
  seen, though the cells stay uncovered. With the default settings, an extreme cell there isn't left
  to fall overdue while its pictures are good.
- A jammed camera tries its other presets in rotation, starting with those that haven't failed. Each
  try is a single attempt, and follows a picture of the view that it faces, if that view works.
- Jams aren't saved, so after a restart a jam has to be found again.
- A view that failed is rechecked with a single attempt. Rechecks that fail take at most about a
  quarter of the time of a camera that still has working views. While a cell of those is pressing, a
  recheck waits for up to three visits to such cells, even if it would succeed. While a camera is
  catching up, a view that had failed before it came back takes its turn among the others, and one
  that has failed since goes ahead only of views in less danger.
- Of the views that failed, those in more danger are rechecked more often: by default, an extreme
  one about five times as often as a low one.
- A camera is lost when it gives no valid status, in at most two tries of 5 seconds. After a picture
  that failed it gets one try. It's asked again every 2 seconds, or at first every half second if
  that cut a visit short. Each try at a picture has 30 seconds.
- The patrol goes on while nobody reads its log, or the log's disk is full, but stops if the log
  can't be written for any other reason. A command that's malformed, or whose caller has gone, isn't
  logged.
- The live table shortens a name that doesn't fit, in narrow letters or wide, by leaving out its
  middle. `status` prints it whole.
- Ctrl-C doesn't wait for the disk, so it may leave a draft for the next start to clear away.
