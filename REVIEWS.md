# Reviews

The owner has answered all the questions below. README.md and NOTES.md say what holds now.

## 2027-01-07, of 4cf7f95: no bug found

### What I tried
- About 8,900 random plans against a model written for this review. They had poles, the antimeridian,
  holds, legs a hair long, many ties, and margins of 0 to 1440. Statuses, airports, equal-time points,
  longest diversions and windows all agreed. A larger margin never shortened a gap, and closing every
  airport outside its windows changed none.
- The margin ticket's gaps and refusals, and 6,000 flights straight at an airport with every arrival
  on a margin's edge or a microsecond from it. All had the known answer.
- About 29,000 plans with airports micrometers apart or coordinates next to zero. None panicked or was
  slow, and each briefing had the same gaps as the plain report.
- Odd input: repeated and misspelled fields, time zones, leap seconds, dates that don't exist, huge and
  tiny numbers, odd names, a plan cut short or given twice, the report piped back in, and a full disk.
- The library from another project, with closures at the ends of time and a plan saved and read back.
- Large plans. A briefing of 300 legs and 5,000 airports took under 2 seconds, and one of 10,000 legs
  and 40,000 airports took 6 to 14. Only a contrived one was slow: with 100,000 closures of a tenth of
  a second on one leg, the gaps took 0.6 seconds, and I stopped the briefing after 75.

### For the owner to decide
README.md or NOTES.md allows each of these, so none is counted as a bug. The worst is first.
1. **A second entry for an airport can still hide its closure.** Add "PMDY" at 28.2017, -177.3806 to
   examples/pacific.json, 200 meters from Midway. Gap 2 disappears, with no warning. So it does if the
   name is "Midway" and a no-break space, as text that's pasted from a web page may have. Should
   airports that close together be refused?
2. **A library caller who reads a plan with `json.decode` can lose closures.** With `closures`
   misspelled as `closure` in the example, Gap 2 disappears. The command and `json.decode_strict`
   refuse that plan. Should the library have its own way to read one?
3. **A mistyped time is answered, however impossible the speed.** In the example, give the second
   waypoint the zone `+02:00` and the third `+05:00`. The legs are then flown at about 1,470 and 2,760
   knots, Gap 2 disappears, and there's no warning. Should the limit be lower than 10,000 km a second?
4. **The "arrival window" in the text isn't the arrivals when there's a margin.** With a margin of 30,
   the example's first one starts at 09:30, half an hour before takeoff, and its lines don't mention
   the margin. A dispatcher could add the margin again. This is NOTES.md's open question.
5. **The instant of the last waypoint isn't checked, which round times can hit.** Hold over the only
   airport until 04:00, with a margin of 30 and a closure from 04:30. There are no gaps, and it exits
   with 0, though the ticket includes both ends of the margin. A closure a microsecond sooner makes a gap.

## 2027-01-07, of aee97f5: no bug found

This review looked where the one above didn't.

### What I tried
- README.md's precision, against a model with 50 digits: about 660,000 moments of 12,000 plans,
  including the first and last microsecond of every stretch. Legs ran from millimeters to 9,000 nm.
  Every status and airport was right outside the 25 nanometers where rounding decides, and every
  arrival was in its window.
- 8,000 plans in whole degrees and half hours, where exact ties are common, against the same model,
  with their equal-time points. I also changed each in one way at a time: mirrored, flown backward,
  shuffled, given another waypoint, wider limits or one airport fewer, with its closures doubled or
  widened by hand in place of the margin, and moved to 1970, 2038 or a leap day in mixed time zones.
  The answers changed just as they should. Each text briefing had its JSON's times, places and gaps.
- The command line and files: wrong or extra arguments, links, a folder, a named pipe, slow input,
  closed streams and signals. No failure exited with 0 or 1.
- A byte-order mark, UTF-16, Latin-1, a plan inside another, a field repeated through an escape,
  35 ways to write a time, and every Unicode character in a name. Each was read rightly or refused.
- The library from a project with a `route` module of its own, at every margin, on all cores at once.
- Large plans of other shapes. With 300 legs and 5,000 airports, each with a year of nightly closures
  (141 MB), a briefing took under 3 seconds. With a waypoint every second for 12.5 hours, it took 6.

### For the owner to decide
README.md or NOTES.md allows each of these. The five above are still open.
1. **Two more ways to lose a closure with no warning,** which belong with 1 and 2 above. Each makes the
   example's Gap 2 disappear.
   - Rename Midway "Ísafjörður", and add "ÍSAFJÖRÐUR" at 28.2017, -177.3806. Only the case of A to Z
     is ignored, so those are two airports.
   - Give Midway `"closures": null`, and read the plan with `json.decode`. The command refuses that.
     README.md warns only of a misspelled field.
2. **An exact tie can put a stretch of one microsecond in a briefing.** With the example's limits, fly
   from -10, 0 to 0, -10 in an hour, with "E" at 0, 5 and then "W" at 0, -5. Stretch 1 names E for a
   microsecond and gives it a window, so a dispatcher may think that E has to be open. The 8,000 plans
   in round numbers had 268 stretches that short. The briefing's ticket asks for every stretch, however
   short. Should a tie that lasts an instant go to the airport that's the nearest just after it?
