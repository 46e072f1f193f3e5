# Notes

## Open questions
- **What do the cameras speak?** SPEC.md names no protocol, so the patrol uses a small HTTP API of
  its own, with no sign-in. Real cameras need a gateway that offers it.
- **What is a clear picture?** The patrol measures how much of a picture shows detail. The default
  threshold is a guess that needs tuning on the agency's own pictures.
- **How often is often enough?** The default revisit time for each level of danger is a guess too.
- **Who looks for the smoke?** SPEC.md asks only for the patrol, so pictures are judged and dropped.

## Rules that must always hold
1. A cell counts as seen only after a fresh, clear picture from a confirmed position.
2. The patrol never moves a camera that a dispatcher holds, even after a restart.
3. Every cell that no available camera can see is listed as uncovered, and no other cell is.
4. A cell that has waited longer than its fire danger allows is shown as overdue.
5. Higher fire danger never makes a cell less urgent.
6. A camera that fails, fogs over or is borrowed doesn't stop the others, which take over its cells.
