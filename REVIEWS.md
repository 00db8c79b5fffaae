# Reviews

## 2027-01-08, of a0fa45f
One bug, of speed. No broken count, length, date or competitor rule, lost file or panic was found.

### Bug: one weekend booking makes a year's `outlook` take over ten minutes
The mall has 60 screens with ten-minute loops, 30 bookings for all of 2027, and one more for its
weekends in one zone:

    mkdir -p m/clips; cd m; d=2027-01-01,2027-12-31; h=clip,seconds,plays,zones,from,until
    { echo screen,zone,seconds; for i in $(seq 0 59); do echo s$i,z$((i%12)),600; done; } > screens.csv
    { echo shop,category; for i in $(seq 0 29); do echo p$i,c$((i%10)); done; } > shops.csv
    { echo id,required,$h; echo N1,yes,n.png,10,4,all,2027-01-01,; } > notices.csv
    { echo id,shop,$h,weekdays; for i in $(seq 0 29); do echo B$i,p$i,b$i.mp4,5,3,all,$d,; done
      echo "W,p0,w.mp4,15,2,z0,$d,sat;sun"; } > bookings.csv
    for c in n.png w.mp4 $(seq -f b%g.mp4 0 29); do echo $c > clips/$c; done
    signloop outlook . --date 2027-01-08

- **Right:** an answer in seconds. The year has just two different sets of due rows, and a preview of
  either takes 5 s. With W's `weekdays` blank, the same outlook takes 5 s.
- **Seen:** 10 min 35 s, for 103 stretches, with nothing printed until the end.

README.md warns that each stretch costs a preview, and says to give `--until`. It still counts, since
this is the default range, and checking the sale of W needs all of its days.

### For the owner to decide
Each was seen, and follows a rule or a gap that README.md or NOTES.md gives.
1. **A mistyped `weekdays` heading is ignored.** Under `weekday`, `week_days` or `曜日`, a `sat;sun`
   booking plays on Monday, with exit 0 and no warning. Should such a heading be reported?
2. **Rivals play side by side if a category's mark is mistyped.** `ラーメン` and `ラ－メン` (a dash for
   the long vowel) don't compete, nor do `coffee` and `coffee·tea` (a Latin dot for `・`). Exit 0.
3. **A file that's cut short is taken as whole.** A required notice's clip cut to 3 bytes went to the
   screens. A notices.csv cut after its heading gave loops with no notices. A bookings.csv cut just
   before its last `sat;sun` played that row on Monday. None got a warning.
4. **One zone's trouble keeps expired clips on every screen.** After preparing the example for
   2027-01-20, a required notice for the west with no clip stops the next day's run. So does a wrong
   shop in a December row. Both exit with 2 and say why, but east-gate keeps the expired metro.mp4.
5. **`dropped on` misses a booking that's pushed out during its days off,** as NOTES.md's open question
   says. A weekend booking for 9 to 17 January that loses its time from the 13th shows only
   `2 of 4 days`.

### What was tried
- 1,000 random malls with days off, for 20 days each, against a checker written for this review. The
  days included a leap day, the turn of 2100 and 9999-12-31. It checked counts, limits, competitors,
  the day to replace the loops, the folders, and the outlook against each preview. Two malls had a
  clip back to back that another order would avoid, which README.md allows.
- Odd weekday cells, numbers, dates, categories and file names, a byte order mark, CR and CRLF, and
  sheets that were empty, cut short or pasted twice.
- Linked clips, malls and OUTs, a pipe as a clip, and one folder inside another. Also six runs at once,
  kills while copying, and a clip replaced while copying.
- 60 screens with 2,000 bookings, and loops of up to 480 plays.

## 2027-01-08, second review, of ca7d983
One bug, which loses a file, though only in an unusual layout. No broken count, length, date or
competitor rule, or panic was found. The code is as the review above saw it, so its bug is still open.

### Bug: `prepare` deletes a booked clip that's linked into OUT, if it isn't due that day
    cp -R example m
    echo B6,Yaesu Books,fair.mp4,10,1,east,2999-01-02,2999-01-31 >> m/bookings.csv
    signloop prepare m o --date 2999-01-01
    mkdir o/screens/masters; echo only copy > o/screens/masters/fair.mp4
    ln -s ../../o/screens/masters/fair.mp4 m/clips/
    signloop prepare m o --date 2999-01-01
    cat m/clips/fair.mp4

- **Right:** exit 2 and no change, as the same run gives with `--date 2999-01-02`. NOTES.md says that
  the mall's clips "can't be in OUT, even through a link", and that the manager's own files are never
  changed. README.md says that a link can't hide the mall's files inside OUT.
- **Seen:** exit 0 with no warning. The only copy of fair.mp4 is gone, and the link leads nowhere. A
  `sat;sun` booking's clip went the same way on a Friday, though Saturday's run was refused.

### More on the slow `outlook`
It doesn't need `weekdays`. In the mall above, replace W with 50 one-week bookings, one after another
from 2027-01-15, each in one of the 12 zones in turn. A preview took 7 s, and the outlook from that day
took 5 min 24 s, with other work running. Its 51 stretches all have different rows, but 2,505 of its
3,060 screen lines say `same loop`.

### For the owner to decide
Each was seen, and follows CSV's rules, or a rule or a gap that README.md or NOTES.md gives.
1. **Two stray quotes can hide rows, even a required notice.** With this notices.csv, N2 plays nowhere,
   with exit 0 and no warning. It's valid CSV for a two-line memo, but README.md says that a stray quote
   stops the run. A `"` typed as a ditto mark in two rows hid a booking too.

       id,clip,seconds,plays,zones,from,until,required,memo
       N1,exits.png,10,2,all,2027-01-01,,yes,"check with the fire office
       N2,lost-property.png,5,2,all,2027-01-01,,yes,for the 55"

2. **The order of screens.csv, or a row that's refused anyway, can decide who's placed.** Screens s0 to
   s3, in zones z0 to z3, have 60, 120, 90 and 60 s. A required notice plays 2 x 5 s in `z1;z2`. Shops
   p0, p1 and p2 are of one category, and p4 and p5 of another. Of these rows, B0, B1 and B4 are placed.
   Reverse screens.csv, or delete the refused B5, and B3 and B6 are placed too. NOTES.md says that few
   choices of separators are tried, but not that sorting the screens matters. It did in 4 of 4,000
   crowded malls.

       id,shop,seconds,plays,zones
       B0,p2,15,1,all
       B1,p4,15,1,z0;z1;z3
       B2,p1,15,2,z1;z2;z3
       B3,p5,15,1,z0;z2;z3
       B4,p0,10,2,z1;z2
       B5,p0,15,1,z0;z1;z2
       B6,p1,10,1,all

3. **One mall's run wipes another's loops, and doesn't say so.** Preparing a second mall into the same
   OUT removed the first one's screens. Another mall's OUT, or its whole folder of sheets and clips, is
   also deleted if it's inside `OUT/screens`. Should the folders that go be named, or refused?
4. **Preparing ahead takes today's bookings off the screens.** On 8 January, `prepare --date 2027-03-01`
   replaced the example's loops at once, with exit 0, leaving one of the day's four bookings. That only
   hurts if players read OUT directly.
5. **Clips can't be kept on another disk.** If `clips` is a link out of the mall's folder, the run stops
   with exit 2, and the message tells the manager to edit package.stet.
6. **A name that looks right can be "missing".** A booking for `パン.mp4` isn't placed if the file's name
   has its voicing mark as a character of its own, as names from a Mac may.

### What was tried
- Spacing, on over 400 loops of 12 to 720 plays that were built from an order with no clip back to
  back. Two of them, with 480 and 720 plays, got one such repeat each, and the rest got none.
- 4,000 crowded malls with two to four zones, again with the screens or the shops reversed, and without
  each refused row. Their accepted rows, alone and shuffled, were always all placed.
- Speed: an 18-hour loop, 2,000 bookings whose separators are in other zones, 200,000 old rows and
  20,000 future ones. None took over 3 s.
- Links that dangle or loop, `.` and `..` in paths, running from inside the mall or OUT, one OUT inside
  another, clips' permissions, a name that's too long, options in any order, and another time zone.
- Two exit codes that aren't in README.md. With standard output on a full disk, each command says so
  and gives 101, and `prepare` has replaced the folders by then. A limit and a count near 2^63, which no
  manager would give, ended in a kill (137), and not in NOTES.md's 102.
- Not tried: a card that's mounted inside OUT, a FAT disk, and a user who lacks permission.
