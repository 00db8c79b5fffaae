# Reviews

## 2027-01-08, of a0fa45f
One bug, of speed. No broken count, length, date or competitor rule, lost file or panic was found.

### Bug: one weekend booking makes a year's `outlook` take over ten minutes
The mall has 60 screens with ten-minute loops, 30 bookings for all of 2027, and one more for its
weekends in one zone:

    mkdir -p m/clips; cd m; d=2027-01-01,2027-12-31; h=clip,seconds,plays,zones,from,until
    { echo screen,zone,seconds; for i in $(seq 0 59); do echo s$i,z$((i%12)),600; done; } > screens.csv
    { echo shop,category; for i in $(seq 0 29); do echo p$i,c$((i%10)); done; } > shops.csv
    { echo id,required,$h; echo N1,yes,n.png,10,4,all,2027-01-01,; } > notices.csv
    { echo id,shop,$h,weekdays; for i in $(seq 0 29); do echo B$i,p$i,b$i.mp4,5,3,all,$d,; done
      echo "W,p0,w.mp4,15,2,z0,$d,sat;sun"; } > bookings.csv
    for c in n.png w.mp4 $(seq -f b%g.mp4 0 29); do echo $c > clips/$c; done
    signloop outlook . --date 2027-01-08

- **Right:** an answer in seconds. The year has just two different sets of due rows, and a preview of
  either takes 5 s. With W's `weekdays` blank, the same outlook takes 5 s.
- **Seen:** 10 min 35 s, for 103 stretches, with nothing printed until the end.

README.md warns that each stretch costs a preview, and says to give `--until`. It still counts, since
this is the default range, and checking the sale of W needs all of its days.

### For the owner to decide
Each was seen, and follows a rule or a gap that README.md or NOTES.md gives.
1. **A mistyped `weekdays` heading is ignored.** Under `weekday`, `week_days` or `曜日`, a `sat;sun`
   booking plays on Monday, with exit 0 and no warning. Should such a heading be reported?
2. **Rivals play side by side if a category's mark is mistyped.** `ラーメン` and `ラ－メン` (a dash for
   the long vowel) don't compete, nor do `coffee` and `coffee·tea` (a Latin dot for `・`). Exit 0.
3. **A file that's cut short is taken as whole.** A required notice's clip cut to 3 bytes went to the
   screens. A notices.csv cut after its heading gave loops with no notices. A bookings.csv cut just
   before its last `sat;sun` played that row on Monday. None got a warning.
4. **One zone's trouble keeps expired clips on every screen.** After preparing the example for
   2027-01-20, a required notice for the west with no clip stops the next day's run. So does a wrong
   shop in a December row. Both exit with 2 and say why, but east-gate keeps the expired metro.mp4.
5. **`dropped on` misses a booking that's pushed out during its days off,** as NOTES.md's open question
   says. A weekend booking for 9 to 17 January that loses its time from the 13th shows only
   `2 of 4 days`.

### What was tried
- 1,000 random malls with days off, for 20 days each, against a checker written for this review. The
  days included a leap day, the turn of 2100 and 9999-12-31. It checked counts, limits, competitors,
  the day to replace the loops, the folders, and the outlook against each preview. Two malls had a
  clip back to back that another order would avoid, which README.md allows.
- Odd weekday cells, numbers, dates, categories and file names, a byte order mark, CR and CRLF, and
  sheets that were empty, cut short or pasted twice.
- Linked clips, malls and OUTs, a pipe as a clip, and one folder inside another. Also six runs at once,
  kills while copying, and a clip replaced while copying.
- 60 screens with 2,000 bookings, and loops of up to 480 plays.
