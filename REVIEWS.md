# Reviews

## 2027-01-09, of 8a8f972

I read the code, and ran the built program against pretend cameras. I tried:
- `discard` at the edges of its numbers, with odd names and dates, with no pictures folder, through
  links, and with files that can't be read or removed. Also 300 discards, five at a time, among 20
  cameras and 15 kills. No discarded picture came back, no number was reused, and each row's picture
  was kept.
- 240,000 kept pictures with 200 cameras, also with all of them dated in the future; a view of
  300,000 cells; and 280 hung cameras beside 20 good ones on one gateway.
- A stalled terminal and an unread log, also while a camera's certificate was refused.
- Site files with repeated or misspelled keys, huge times, and one URL in many spellings.

I didn't try a power cut, or set the machine's clock.

### Bug
**A start deletes files that aren't the patrol's.** Keep a picture and stop the patrol. Then:

    tmp/main picture 1 > data/pictures/draft-smoke-report.pgm
    tmp/main picture 1 > data/pictures/smoke-report.pgm
    tmp/main run site.json

Both copies should stay, since the patrol didn't write them, and neither README.md nor NOTES.md says
that a start removes anything but pictures. But `draft-smoke-report.pgm` was deleted, with nothing
in the log. So was `store/pictures/draft-map.png`, which was there before the first ever run with
`--data store`. A copy named `911.kept` went too. It's rare, but a copy may be the only one left.

### For the owner to decide
Each of these is allowed by the ticket or named in the notes, but could hurt someone. Worst first:

1. **`discard` ignores `--data`.** With a patrol running on `data`, `--data other discard north 1 2`
   printed "discarded 2 pictures". It removed those in `data` for good, and left those in `other`.
   `--data other pictures` does read `other`, so someone with two folders can choose numbers in one
   and destroy them in the other. Should it refuse a folder that isn't the patrol's?
2. **A private picture can outlast a hold and a discard.** README.md says to hold the camera first.
   I gave `hold` and then `discard north 0 999999` while a 64 MB picture was being written. Both
   succeeded, and that picture, taken before either, was then kept, in five tries of five. The
   window is the time of one write, so it's short unless the disk is slow. Should `discard` wait?
3. **`discard` succeeds and leaves a picture that has been cut short.** I took one byte off a held
   camera's latest file, and discarded all its pictures. It exited with 0, and the rest of that
   picture stayed in the folder, where `pictures` doesn't show it. Only a restart removes it. The
   row still showed its time, as it did when I removed the file by hand. Should `discard` remove it,
   or fail?
4. **A picture with no land in it can count as seen.** Cells read "ok", and their cameras
   "patrolling", for eight plain vertical bars, as on a gateway's "no signal" card, and for solid
   fog behind four dark posts and a rail. So they did for the two cases that README.md names: bright
   blotches, and static between black bars. All were drawn, at 640 by 480.
5. **A restart hides a known jam.** A jammed camera with six presets went from "failed: stuck" and
   six uncovered cells to "patrolling" and six that were "ok". That lasted 121 seconds.
6. **One camera can be listed twice, and is then moved while it's held.** I saw that with
   `localhost` and `127.0.0.1`. `check` also passes `?a=1&b=2` beside `?b=2&a=1`, though NOTES.md
   says "however it's spelled".
