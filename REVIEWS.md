# Reviews

## 2027-01-09, of 8a8f972

I read the code, and ran the built program against pretend cameras. I tried:
- `discard` at the edges of its numbers, with odd names and dates, with no pictures folder, through
  links, and with files that can't be read or removed. Also 300 discards, five at a time, among 20
  cameras and 15 kills. No discarded picture came back, no number was reused, and each row's picture
  was kept.
- 240,000 kept pictures with 200 cameras, also with all of them dated in the future; a view of
  300,000 cells; and 280 hung cameras beside 20 good ones on one gateway.
- A stalled terminal and an unread log, also while a camera's certificate was refused.
- Site files with repeated or misspelled keys, huge times, and one URL in many spellings.

I didn't try a power cut, or set the machine's clock.

### Bug
**A start deletes files that aren't the patrol's.** Keep a picture and stop the patrol. Then:

    tmp/main picture 1 > data/pictures/draft-smoke-report.pgm
    tmp/main picture 1 > data/pictures/smoke-report.pgm
    tmp/main run site.json

Both copies should stay, since the patrol didn't write them, and neither README.md nor NOTES.md says
that a start removes anything but pictures. But `draft-smoke-report.pgm` was deleted, with nothing
in the log. So was `store/pictures/draft-map.png`, which was there before the first ever run with
`--data store`. A copy named `911.kept` went too. It's rare, but a copy may be the only one left.

### For the owner to decide
Each of these is allowed by the ticket or named in the notes, but could hurt someone. Worst first:

1. **`discard` ignores `--data`.** With a patrol running on `data`, `--data other discard north 1 2`
   printed "discarded 2 pictures". It removed those in `data` for good, and left those in `other`.
   `--data other pictures` does read `other`, so someone with two folders can choose numbers in one
   and destroy them in the other. Should it refuse a folder that isn't the patrol's?
2. **A private picture can outlast a hold and a discard.** README.md says to hold the camera first.
   I gave `hold` and then `discard north 0 999999` while a 64 MB picture was being written. Both
   succeeded, and that picture, taken before either, was then kept, in five tries of five. The
   window is the time of one write, so it's short unless the disk is slow. Should `discard` wait?
3. **`discard` succeeds and leaves a picture that has been cut short.** I took one byte off a held
   camera's latest file, and discarded all its pictures. It exited with 0, and the rest of that
   picture stayed in the folder, where `pictures` doesn't show it. Only a restart removes it. The
   row still showed its time, as it did when I removed the file by hand. Should `discard` remove it,
   or fail?
4. **A picture with no land in it can count as seen.** Cells read "ok", and their cameras
   "patrolling", for eight plain vertical bars, as on a gateway's "no signal" card, and for solid
   fog behind four dark posts and a rail. So they did for the two cases that README.md names: bright
   blotches, and static between black bars. All were drawn, at 640 by 480.
5. **A restart hides a known jam.** A jammed camera with six presets went from "failed: stuck" and
   six uncovered cells to "patrolling" and six that were "ok". That lasted 121 seconds.
6. **One camera can be listed twice, and is then moved while it's held.** I saw that with
   `localhost` and `127.0.0.1`. `check` also passes `?a=1&b=2` beside `?b=2&a=1`, though NOTES.md
   says "however it's spelled".

## 2027-01-09, a second review, of 05a3da7

The code hasn't changed, so the findings above stand. I read it, and ran the built program against
pretend cameras where that review didn't look:
- Slow, stalled and failing disks, imitated with `strace`, with up to 200 cameras.
- Two dozen odd answers from cameras: extra and repeated fields, control characters, redirects, cut
  and oversized gzip, malformed PGMs, and connections that close. None upset another camera.
- The live table from 80 by 24 down to 1 by 1, with wide letters, stray keys and Ctrl-Z.
- Odd names, malformed requests, commands that were given up on, a socket that's taken, damaged
  orders and numbers, and a data folder that's moved while in use.
- Eight minutes of stuck presets and hung pictures, at the default settings.

I didn't try a power cut or a full disk, or set the machine's clock.

### Bugs
1. **A stalled disk can freeze the whole patrol, while its table says that all is well.** Run three
   cameras, each with two extreme cells at two presets, and the default settings. Once all six cells
   are "ok", stall the pictures folder's syncs, or else the writes:

       strace -f -p PID -P "$PWD/data/pictures" -e trace=fsync -e inject=fsync:delay_enter=180s
       strace -f -p PID -e trace=pwrite64 -e inject=pwrite64:delay_enter=180s

   NOTES.md gives the disk 30 seconds, and README.md says that "the cameras go on sweeping, and the
   log and the table say why". By rule 4, all six cells should be overdue after a minute. But for
   the whole three minutes no camera swept, and neither the table nor the log gave a warning. The
   table froze, after about 30 seconds in the first case and at once in the second, and went on
   showing "overdue: 0" and "ok". Only its stopped clock and ages gave that away. `status` and
   `hold` each failed after a minute. In runs where the disk came back, so did the patrol. When it
   was the new picture's own sync that stalled, the cameras, table and log did as README.md says.
2. **The live table cuts the end off a name in wide letters, so two cells look alike.** Name two
   cells `北部山岳地帯第三監視区域東側尾根01` and `北部山岳地帯第三監視区域東側尾根02`, and run on
   a terminal of 80 columns. NOTES.md says that the middle is left out, so the numbers should show,
   as in `north-fork…-sector-01`. Both rows read `北部山岳地帯第三監視…`.

### For the owner to decide
Each of these is allowed by README.md or the notes, but could hurt someone. Worst first:

1. **A picture of a fire at night is thrown away.** A drawn picture of dark land with one bright
   glow made its camera read "failed: no clear picture". It wasn't kept, and `latest` gave the
   earlier picture with no fire, and exited with 0. Drawn smoke by day was kept, even across 80% of
   the view. Should a rejected picture be kept for someone to look at?
2. **An old `danger` command silently overrides a raised level in the site file.** After `danger low
   a`, I restarted with `a` as "extreme" in the file. It stayed low, which allows 30 minutes in
   place of one, and neither `check` nor the log said so. No command hands a cell back to the file.
   Should a start say which levels are overridden?
3. **Moving the data folder while the patrol runs loses its holds.** After `hold north --by Ann` and
   `mv data data.old`, the patrol made a new `data` without a word, and still showed the hold. After
   a restart it moved north. A second patrol with its own socket could also start on the new folder.
   Should the patrol report a folder that has gone?
4. **A command that was given up on is still carried out.** I gave `discard north 0 999` to a
   suspended patrol, and pressed Ctrl-C. When the patrol went on, it removed the pictures. A `hold`
   that had failed with a timeout took effect later too. Should it drop those whose caller has gone?
5. **A slow disk can leave whole cameras unseen.** With 200 cameras of two presets and 100 ms for
   each sync, five pictures a second were kept, and about a fifth were lost. When all turns took the
   same time, 55 of 400 cells were still "not yet" after nine minutes, and one camera had none of
   its 17 pictures kept. It read "patrolling", and the table's warning came and went. With turns of
   varied length, or 50 ms, every cell was seen. Should README.md say what disk a large site needs?
6. **One bad preset makes an extreme cell late.** With a low cell's picture hanging, the same
   camera's extreme cell waited 67 seconds, three times in eight minutes. A stuck preset made it
   wait 62 seconds, once. The default timeouts alone use up its minute. Should they be shorter?
