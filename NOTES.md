# Notes

## Rules that must always hold
1. An accepted booking plays exactly its promised number of times on every screen of its zones. Any
   other booking for that day plays nowhere, and the manager is told why.
2. No loop is longer than its screen's limit.
3. Two shops whose categories match, or share a part, are never next to each other, even where the
   loop starts again.
4. A required notice never loses a play to an advertisement.
5. No loop or prepared folder holds a row that has expired, hasn't started, leaves out that weekday or
   belongs to another zone.
6. No booking is turned away that could be added to the loops as they stand.
7. No folder is left half replaced.
8. The manager's own files are never changed or deleted. That includes any file that a clip links to,
   whether or not the clip is due. `preview` and `outlook` write no files at all.
9. Adding or deleting a row that's over never changes a day's loops, its preview or its exit code.
10. With every clip there, the outlook agrees with `preview` on each day of its range: who's placed,
    why not, and the time unbooked. A screen's loop changes only where it says `new loop` or
    `no loops`.
11. Stray quotes never hide a row without stopping the run, so long as every row has all of its cells.
    One that has too few cells as well as a stray quote can pass for a memo's second line.

## Other rules that a user would notice
### The sheets
- Names and ids match whatever their case, spaces, invisible characters or character width. Ids are
  unique across notices and bookings.
- Extra columns and blank rows are ignored, apart from README.md's rules on quotes and `weekdays`.
- A shop has at most one category, so two categories that it straddles have to be merged. Its own
  bookings don't compete with each other.
- In a category, a voicing mark that's typed apart joins its letter, so `ハ゜ン` is `パン`, as `ﾊﾟﾝ` is.
- A category's marks and the order of its parts count, so `tea/cake`, `tea&cake` and `cake/tea` are
  different categories, which overlap. So are `tea` and `tea/`.
- Each row whose category overlaps that of a row above it is reported, even if that row was itself
  reported for an overlap.
- The day that a `weekdays` list has to leave its row may have passed. If `until` is before `from`,
  that's reported instead.
- Seconds have at most three decimals. Rows that share a clip have to agree on them if their dates
  overlap.
- A screen's or a clip's name can't have a character that FAT forbids, or end in a dot. A screen's name
  has at most 255 bytes.
- A screens.csv with no screens stops the run.

### The loops
- A loop opens with a required notice, and the rest are spread through it.
- A booking whose repeats can't be spaced is accepted, and the preview says that it plays back to
  back.
- Rows that share a clip each get their own plays, which are spaced as repeats of one clip.
- If a booking needs later ones to separate it from its competitors, the earliest that fit are
  accepted with it. One that would need separators of its own is a last resort. No other combination
  is tried. So a 60 s loop with rows A and B (rivals, 10 s each), C (40 s), D and E (10 s each) plays
  A, C and D, though A, B, D and E would fit.
- A later booking can't take the time of optional notices that separate competitors, unless it does
  that job in their place.
- The shortest optional notices do any separating. Then each turn at the spare time goes to the one
  with the fewest plays that still fits. A tie goes to the shorter, and then to the earlier row.
- There's no cap on a loop's plays. Billions run out of memory before any loop is changed. The exit
  code is then 102, unless the system kills the run first, which a shell shows as 137.

### The clips
- A clip's name has to be exact. One that's empty or isn't a plain file counts as missing, and a
  booking or an optional notice whose clip is missing isn't placed.
- A clip that can't be read stops `prepare`, but `preview` and `outlook` don't open the clips.
- A link that dangles or loops within `clips/` only matters on a day that needs it.
- If a clip changes while `prepare` is copying, the exit code is 3.

### The folders
- A screen with nothing to play gets an empty folder.
- A copy's name that would be longer than 255 bytes loses its middle.
- The mall's folder, its sheets and its clips can't be in OUT. OUT may lie below the mall's folder, but
  not in `clips/`.
- `prepare` stops if `OUT/screens`, a screen's folder or `OUT/.signloop` is a link. Any other link
  among the old loops is removed, and not followed.
- A new OUT is made, with no loops, even if the sheets are then refused.
- For a future day, `prepare` still replaces the folders at once, so players that read OUT directly
  show that day's clips early.

### The outlook
- It reads the sheets once, for its first day. So a mistake in a row that ends within the range stops
  it, though `preview` would let that row off on the later days.
- It refuses an `--until` before the first day without reading the sheets.
- A clip that stops it does so before anything is printed. Of several, it names the one that's needed
  first.
- A booking that's due on no day of the range isn't listed or counted. The default range ends on the
  latest `until`, even if that's a day off.
- Its missing clips are in order of the first day that needs them, and then of the first row that
  needs them on it, notices before bookings.
- Its counts have no commas, as in `1096 of 1096 days`.
