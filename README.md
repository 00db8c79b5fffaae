# signloop

signloop is for the manager of a mall whose screens just play a folder of clips in filename order, over
and over. You list the screens, the shops' bookings and the public notices in four spreadsheets. It
arranges each screen's *loop* so that every booking that it accepts gets its promised number of plays,
competitors are never side by side, and repeats are spread out. Then it makes a folder of numbered
copies for each screen.

Build it from the top of this project, with `stet build -o tmp/signloop`. The examples below use the
mall in [example/](example), whose clips are only stand-ins. It's booked for the year 2999, so that they
work on any day. For your own mall, leave out `--date`, and the day is today in Tokyo.

## From the sheets to the screens
### 1. Fill in the sheets
A mall is a folder with its clips in `clips/`, and four sheets that are saved as "CSV UTF-8". You can
start from a copy of the example.

screens.csv gives each screen's zone, and the most seconds that its loop may last.

    $ cat example/screens.csv
    screen,zone,seconds
    east-gate,east,180
    west-stairs,west,90

shops.csv gives each shop's category. Shops of one category compete, and a shop with a blank one
competes with nobody.

    $ cat example/shops.csv
    shop,category
    麺屋たけ,ramen
    Tora Ramen,ramen
    喫茶みどり,coffee
    Metro Coffee,coffee
    Yaesu Books,

bookings.csv says which clip a shop has booked, how long it is, how many times it plays in each loop, in
which zones and on which dates. Higher rows get their time first.

    $ cat example/bookings.csv
    id,shop,clip,seconds,plays,zones,from,until
    B1,麺屋たけ,take.mp4,15,3,east,2999-01-01,2999-01-31
    B2,Tora Ramen,tora.mp4,15,2,all,2999-01-01,2999-03-31
    B3,喫茶みどり,midori.mp4,15,2,east;west,2999-01-05,2999-02-28
    B4,Metro Coffee,metro.mp4,20,2,east,2999-01-05,2999-01-20
    B5,Yaesu Books,books.mp4,30,1,west,2999-01-10,2999-01-31

notices.csv does the same for public notices, whose `until` may be blank. A required notice gets its
time before any booking, and the others share what's left.

    $ cat example/notices.csv
    id,clip,seconds,plays,zones,from,until,required
    N1,exits.png,10,2,all,2999-01-01,,yes
    N2,lost-property.png,5,2,all,2999-01-01,,no

### 2. Preview the loops
`preview MALL` shows each screen's loop, and says why any booking couldn't be placed. It changes nothing.

    $ tmp/signloop preview example --date 2999-01-15
    east-gate (zone east): 175 s of 180 s
      001_exits.png          10 s  N1  required notice
      002_midori.mp4         15 s  B3  喫茶みどり (coffee)
      003_take.mp4           15 s  B1  麺屋たけ (ramen)
      004_lost-property.png   5 s  N2  optional notice
      005_tora.mp4           15 s  B2  Tora Ramen (ramen)
      006_metro.mp4          20 s  B4  Metro Coffee (coffee)
      007_take.mp4           15 s  B1  麺屋たけ (ramen)
      008_exits.png          10 s  N1  required notice
      009_midori.mp4         15 s  B3  喫茶みどり (coffee)
      010_tora.mp4           15 s  B2  Tora Ramen (ramen)
      011_lost-property.png   5 s  N2  optional notice
      012_take.mp4           15 s  B1  麺屋たけ (ramen)
      013_metro.mp4          20 s  B4  Metro Coffee (coffee)

    west-stairs (zone west): 90 s of 90 s
      001_exits.png          10 s  N1  required notice
      002_midori.mp4         15 s  B3  喫茶みどり (coffee)
      003_lost-property.png   5 s  N2  optional notice
      004_tora.mp4           15 s  B2  Tora Ramen (ramen)
      005_exits.png          10 s  N1  required notice
      006_midori.mp4         15 s  B3  喫茶みどり (coffee)
      007_lost-property.png   5 s  N2  optional notice
      008_tora.mp4           15 s  B2  Tora Ramen (ramen)

    Not placed:
      B5, Yaesu Books: needs 1 x 30 s, but west-stairs has 10 s unbooked

    Placed 4 of 5 bookings for 2999-01-15.
    Replace these loops before opening on 2999-01-21, when the clips that are due change.

### 3. Prepare the folders
`prepare MALL OUT` prints the same preview, and makes those loops in `OUT/screens`. **It replaces
everything in `OUT/screens`,** so OUT has to be new, empty or from an earlier run. It refuses a day that
has passed.

    $ tmp/signloop prepare example tmp/cards --date 2999-01-15 | tail -n 1
    Prepared the folders for 2 screens.
    $ ls -1 tmp/cards/screens/*
    tmp/cards/screens/east-gate:
    001_exits.png
    002_midori.mp4
    003_take.mp4
    004_lost-property.png
    005_tora.mp4
    006_metro.mp4
    007_take.mp4
    008_exits.png
    009_midori.mp4
    010_tora.mp4
    011_lost-property.png
    012_take.mp4
    013_metro.mp4

    tmp/cards/screens/west-stairs:
    001_exits.png
    002_midori.mp4
    003_lost-property.png
    004_tora.mp4
    005_exits.png
    006_midori.mp4
    007_lost-property.png
    008_tora.mp4

Copy each folder to its player, and delete the player's old files first. Players know no dates, so
prepare again on the day that the preview names, or simply every morning.

## Checking a sale
`outlook MALL` shows who will be placed on the days ahead, and changes nothing. Before you promise a
booking, add its row to bookings.csv and look at its days. It needn't have its clip yet.

    $ cp -R example/. tmp/mall
    $ echo B6,Yaesu Books,fair.mp4,30,1,west,2999-02-22,2999-03-07 >> tmp/mall/bookings.csv
    $ tmp/signloop outlook tmp/mall --date 2999-02-22 --until 2999-03-07
    2999-02-22 to 2999-02-28: placed 2 of 3 bookings
      east-gate: 100 s unbooked, new loop
      west-stairs: 10 s unbooked, new loop
      Not placed: B6, Yaesu Books: needs 1 x 30 s, but west-stairs has 10 s unbooked
    2999-03-01 to 2999-03-07: placed 2 of 2 bookings
      east-gate: 130 s unbooked, new loop
      west-stairs: 10 s unbooked, new loop

    Bookings:
      B2, Tora Ramen (ramen): 14 of 14 days
      B3, 喫茶みどり (coffee): 7 of 7 days
      B6, Yaesu Books: 7 of 14 days

    Missing clips:
      clips/fair.mp4, needed on 2999-02-22

    Placed 2 of 3 bookings in full from 2999-02-22 to 2999-03-07.

A sale fits if its row gets all of its days, and no other booking loses any. So this one can only be
sold from 1 March. Change its row or delete it, since `prepare` takes every row as sold.

## What you can rely on
It's proved that each booking gets exactly its plays or is listed as not placed, that no loop is too
long, that competitors never meet, and that nothing plays outside its dates or zones. Reading the
sheets, and so finding who competes, is only tested. So are the spacing of repeats, the printed text and
what ends up on the disk.
[The last section](#whats-proved-checked-and-tested) has the whole list.

## The finer rules
[NOTES.md](NOTES.md) has the rules that must always hold, and some smaller ones.

### Exit codes
| Code | For `preview` and `prepare` | For `outlook` |
|-|-|-|
| 0 | Every booking was placed. | Every booking gets all of its days in the range, and no clip is missing. |
| 1 | It's done, without what's listed under "Not placed". | A booking misses a day, or a clip is missing. |
| 2 | The input was refused, or a required notice can't be shown. | The input was refused. Or a stretch has no loops, and everything is still printed. |
| 3 | The folders couldn't be finished. Mend the cause, and run it again. | |

After exit code 2, any old loops are still there. So one zone's trouble, such as a required notice with
no clip, **leaves expired clips on every screen** until it's mended.

If the output can't be written, as on a full disk, a run that would have exited with 0 says so and exits
with 101. One that would have exited with 1 or 2 still does, and doesn't say that its output was lost.
If `prepare` exits with 101 or 1 like this, it has replaced the folders by then.

### Who gets placed
Required notices get their time first. Bookings follow from the top of the sheet down, each on all of
its screens or on none, though one may go ahead of its turn to keep earlier competitors apart.
Optional notices share what's left, each up to its `plays`. Each day is planned afresh, so a booking
that's placed today may not be on a later day. Where separators are scarce, the order of the screens in
screens.csv can also decide who's placed, and so can a row that's refused anyway.

### Zones and dates
`zones` is `all`, or names such as `east;west`. Dates are `2027-01-05` or `2027/1/5`, and both ends are
included.

### Old rows
You can keep old rows as your record. A booking or a notice is *over* when its `from` and `until` are
both valid dates, `until` isn't before `from`, and `until` is before the day being planned. It then
counts as absent, whatever its other cells say. So its shop or zone may be gone, and another row may
use its id or give its clip other seconds. Any other mistake stops the run, and so does a row of any
age that has the wrong number of cells or a stray quote.

### Weekdays
Bookings and notices may have a `weekdays` column, which keeps a row to certain days of the week. Here
are a lunch offer, a weekend sale and a booking for every day:

    id,shop,clip,seconds,plays,zones,from,until,weekdays
    B1,Tora Ramen,tora.mp4,15,2,east,2027-01-01,2027-03-31,mon;tue;wed;thu;fri
    B2,Yaesu Books,books.mp4,30,1,east,2027-01-01,2027-03-31,土;日
    B3,Metro Coffee,metro.mp4,20,1,east,2027-01-01,2027-03-31,

- The names are `mon`, `tue`, `wed`, `thu`, `fri`, `sat` and `sun`, or `月`, `火`, `水`, `木`, `金`, `土`
  and `日`, with `;` between them. Case, width, spaces, order and repeats don't matter. A blank cell,
  or no such column, means every day.
- If bookings.csv or notices.csv has no `weekdays` column, any heading in it that contains `weekday`
  or `曜日` is refused, whatever its rows hold. Case, width, spaces, invisible characters, `_` and `-`
  don't hide it, so `Week_Days` is refused. Rename it, or add a real `weekdays` column, beside which it's
  ignored. **Any other mistyped heading is still ignored,** so rows under `days` or `wekdays` play
  every day.
- A row is *due* on the days from `from` to `until` that fall on its weekdays. On its days off it takes
  no time, needs no clip, and is neither counted nor listed as not placed. The preview names the next
  day on which different rows are due, and **the loops have to be replaced then.**
- Anything else, such as `mon-fri`, `all` or `sat;`, is a mistake. So is a list that leaves the row no
  day between its dates.
- Whether a row is over, and whether two rows have to agree on a clip's `seconds`, go by `from` and
  `until` alone.

### Categories
Categories match whatever their case, width, spaces or invisible characters, and a hiragana letter is
the same as its katakana. So `らーめん` competes with `ラーメン`, and both are shown in the spelling that
comes first. Nothing is translated: `ramen`, `拉麺` and `ラーメン` are still three categories. Kana match
like this in categories alone, so `たけ` and `タケ` are two shops, zones, screens or ids.

A category's marks aren't corrected. `ラ－メン`, with a dash for the long vowel, doesn't compete with
`ラーメン`, and `coffee·tea`, with a Latin dot for `・`, doesn't overlap `coffee`.

A category's *parts* are what lies between the marks `/`, `・` and `&`, of either width, leaving out
empty ones. They're compared as categories are. If two different categories share a part, the input
is refused, even if those shops have no bookings:

    shops.csv line 3: category "coffee/bakery" overlaps "coffee"

If the shops compete, give them the same category. One such as `カフェ・喫茶` that overlaps no other is
fine, however many shops have it.

### Stray quotes
Two stray quotes, such as ditto marks, make one cell of all that's between them. So in any sheet, a
cell is refused if it has both a line break and at least as many commas as lie between the sheet's
headings. That includes the headings, and rows that are over:

    notices.csv line 2: a quote closes on a later line, and may hide a row

Other memos of several lines are fine. If a real one is refused, take out some commas or its line
breaks. A row that has too few cells as well as a stray quote can still pass for a memo's second line.
A sheet with no rows is also refused if its headings look like headings and a row: their first line has
every column that's needed, and their last has at least as many commas.

### Clips, and files that are cut short
A clip's `seconds` is taken on trust, and the file isn't measured. Its name isn't corrected either. If
the file's name has a voicing mark as a character of its own, as names from a Mac may, it doesn't match
`パン.mp4` in a sheet, and the clip counts as missing.

A file that's cut short is taken as whole. Half of a clip goes to the screens, and a sheet that has lost
its last rows or its last `weekdays` cell is planned as it stands, with no warning.

### Links
`prepare` refuses to run if anything directly in `clips/` is a link that leads out of `clips/`, whether
or not a row names it or is due. It names the link, and leaves `OUT/screens` as it was. A link that
goes out and comes back, such as `../clips/a.mp4`, is refused too, but links within `clips/` work. One
in a subfolder is only looked at if such a link leads to it. `preview` and `outlook` only stop at a
link out of `clips/` if one of their days needs that clip.

The clips can't be kept on another disk. If `clips` itself is a link out of the mall's folder, the run
stops with exit code 2 and a message about package.stet.

### OUT
Give each mall its own OUT. Preparing a second mall into the same one removes the first one's screens,
and doesn't say so. Anything else that you keep in `OUT/screens` is deleted too, even another mall's OUT
or its sheets and clips.

### Reading an outlook
`outlook MALL [--date DAY] [--until DAY]` plans every day of a range as `preview` would, but as if every
missing or empty clip had arrived. The range includes both days. Unless you give them, it runs from
today in Tokyo to the last day of any booking, or is just its first day if they're all over.

- A *stretch* of days begins on the first day, and whenever different rows are due. Nearly all of the
  time goes on putting loops in order, which is skipped for a loop that's among its screen's last seven
  different ones. So a year of weekends costs about two previews, but each stretch that gives every
  screen a loop that it hasn't had lately costs another. A preview of 60 screens with ten-minute loops
  takes about 5 s, and an outlook prints nothing until it has finished.
- A booking's days are those on which it's due, and a clip is only needed on its rows' due days.
- *Unbooked* time is the limit less the required notices and the placed bookings. **It's no promise to
  a shop with competitors,** which also needs other clips to keep it from them. And optional notices
  may be using that time to keep other shops apart. So always try the row.
- `same loop` means that the screen plays the same rows in the same order as in the stretch before. Its
  card needs no recopying, unless a clip has arrived or been replaced since you copied it.
- `dropped on` gives the first due day on which a booking isn't placed though it was on its previous
  due day. Both days have to be in the range.
- `no loops` means that the required notices don't fit, so no booking is placed in that stretch.

## What's proved, checked and tested
The proofs take the sheets as they were read, and stop before anything is printed. Reading the sheets
and printing the answers are only tested.

**Proved of every day's plan** (src/plan.stet, in the words of src/rules.stet):
- Each of the day's bookings plays exactly its count on every screen of its zones, or else it plays
  nowhere and is on the list of what wasn't placed. A required notice is never on that list, and an
  optional one never plays more than its count.
- No loop is longer than its screen's limit.
- Competitors are never neighbors, even from the last file to the first.
- Nothing plays that has expired, hasn't started or is for another zone, or on a weekday that its row
  leaves out.
- Planning always ends, and never panics. It only gives up if a required notice has no clip, or if
  the required notices don't fit. Running out of memory isn't covered, and a loop of billions of
  plays would do that.

**Proved of the day to replace the loops** (src/mall.stet):
- If different rows are due on any later day, the first such day is found. Otherwise none is.

**Proved of the step that accepts bookings** (src/admission.stet):
- A booking that's refused for lack of time, or because of competitors, can't be added by itself to
  those that were accepted. On the screen that its reason names, the loop would be too long or would
  put competitors together, in any order and with any optional notices. A different choice of bookings
  might still have had room for it.

**Proved of every outlook,** for the sheets as they were read on its first day (src/outlook.stet, in
the words of src/proofs/outlook.stet):
- Each day of the range is in exactly one stretch, and the stretches are in order.
- With every clip there, each day's plan agrees with its stretch: whether there are loops, who's
  placed, why the others aren't, and each screen's unbooked time. That includes the loops that it
  recalls from earlier stretches.
- With every clip there, no loop changes within a stretch. From one stretch to the next, a loop is
  marked the same just when both have it, play for play.
- A booking counts as placed in full just when it's placed in every stretch in which it's due. That
  every booking with a due day in the range is listed and counted is only tested.

**Proved of the files** (src/folders.stet, src/safeguards.stet and src/main.stet):
- `preview` and `outlook` write no files. `prepare` never writes loops for a day before the one that
  it takes for today.
- `prepare` copies no clip and clears no folder until it has found that the mall's folder isn't inside
  OUT, and that OUT is empty or has the `.signloop` that an earlier run leaves.
- Nor does it until it has looked for links out of `clips/` and found none, and it looks again before
  the swap. Finding those links is only tested.
- Runs of `prepare` on one OUT take turns. It's proved that each takes a lock before it reads the
  sheets or the date. That the lock keeps other runs out until the folders are replaced is only tested.
- `prepare` only swaps in new folders once it has made one copy for each play, from that play's clip,
  with no failure. The copies' paths, the swap itself and what ends up on the disk are only tested.

**Checked on every run** as well: before anything is shown or copied, a separate audit tests the
counts, lengths, competitors, dates and zones. It's proved that it always passes.

**Only tested:**
- Reading the sheets, including which spellings count as one category and which categories overlap,
  and so who competes. Also which days a `weekdays` cell names, and that a blank one gets the same
  answers as no such column.
- That two stray quotes can't hide a row of a small sheet, wherever they fall, and which headings are
  taken for a mistyped `weekdays`.
- That a year's outlook takes at most ten previews' time, for the malls in test/speed.sh.
- That a row that's over changes neither the loops, the preview nor the exit code.
- Finding today's date and which clips are there, and the preview's text.
- The outlook's text and exit code, with its counts of days, `dropped on` and missing clips. These
  are compared with a slow model that reads each day's preview, on small random malls. Its default
  range and its refusals are tested by examples.
- Who gets in when not everyone can: sheet order, the choice of separators, and how optional notices
  share the spare time. Also that all bookings are accepted if they all fit. These are compared with
  a slow model, on small random malls with up to two screens in a zone.
- That the folders match the preview and that model, and their names sort in order.
- That a link can't hide the mall's files inside OUT, or bring in a file from outside the mall's
  folder. A link in place of a screen's folder is refused. One that's made in `clips/` during a run is
  noticed unless the copying is already over.
- That a run that's held up never undoes a later one, and that the old loops stay if a clip changes
  while it's being copied. An upload that has stalled halfway isn't noticed.
- That after a kill, a power cut, a full disk or two runs at once, the loops are all old or all new.
  On a disk that can't swap folders, a crash may leave none until the next run.
- Spacing. It's the best that a short search finds, and not always the best there is. So a clip may
  play back to back where another order would avoid it.

**Not tried at all:** no test covers a FAT disk, a card that's mounted inside OUT, or a user
who lacks permission for the files.

The tests of whole commands are in src/end_to_end/, and the scripts in test/ try the built program.
The longer proofs are in src/proofs/. To read a module without them, run `stet doc FILE --code`.
