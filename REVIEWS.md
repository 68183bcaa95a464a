# Reviews

## 2027-01-09, at 40e6dfe

### Bug: with slow feet, a note is flagged in a slow, thin phrase that she could play in full
    feet speed 200
    1 1   C3
    1 1.5 C3
    1 2   C3
    1 2.5 C3
    1 3   C3
    1 3.5 C3
    1 4   C3
    1 4.5 C3
    2 1   E4 G4 C5 E5

**The right answer** flags nothing: LH plays the eight C3s, and the chord is LF, RF, LH and RH, for an effort of 536. The program prints just that if E4 is marked `:LF`, or with `spare RF`. The best assignment flags the fewest notes, and README.md and NOTES.md excuse a miss only in a thick, fast passage. This is twelve notes: one line at two notes a second, and one chord.

**The program** flags E5 as "UNPLAYABLE: no limb is free within reach", and lists bar 2 as too demanding.

Quicker feet need quicker notes. With `feet speed 400`, twelve C3s at four a second, and the same chord half a second after the last, also lose a note that `spare RF` saves. I saw it up to `feet speed 800`, there at six notes a second or more. At her usual measurements, I saw misses only in passages of twelve notes a second or more, as README.md allows.

### For the owner to decide
README.md or NOTES.md already names each of these.
1. **`spare` can do nothing in a slow piece** (the open question in NOTES.md). With `spare RH` and `tempo 50`, the right fist keeps all of E5, G5, C6 and D5, one to a beat, though the left is idle. The ticket's order would move all four. Only the `by RH` column shows it, and nothing says why.
2. **That limit applies phrase by phrase, even where she couldn't play the old split of the piece,** so that SPEC.md doesn't call for it. Add `2 1 C5 E5 G5` to that piece, and the four notes still stay with RH. Yet an unplayable note in the same phrase lifts the limit: a lone `1 1 E5` stays with RH, and in `1 1 E5 C#3` it goes to LH.
3. **Sparing one limb can overwork another.** Sixteen C5s, four to a beat at `tempo 100`, take an effort of 454, and the bar isn't too demanding. With `spare RH` they take 1,465, which is 611 a second against her limit of 400. The bar is listed.

### What I tried, and found nothing wrong with
- About 3,800 generated pieces, with a separate checker that uses her module: the limbs, efforts, roles, scores and demanding bars, and rules 3, 4, 9, 11, 12 and 13 of NOTES.md, comparing runs where a rule needs it. They varied the tower, her measurements, the markings, the tune and the spared limb. In about 350 of them, sparing saved a phrase's last flagged note. I couldn't set rule 12 against rule 13.
- An exact search, on 1,084 pieces of 100 notes at her usual measurements. Seven answers fell short, all in thick, fast passages, and three of those by a note. Sparing within the old split's effort matched an exact search on all of 909 melodies of 20 to 200 notes.
- About 6,000 random pieces built from an assignment that plays every note. None had a note flagged.
- Wrong forms of `spare`, beats and pitches, the ends of the ranges, an empty file, a byte order mark, CR LF, UTF-16, a file cut short, one given twice over, a link, a folder, a full disk, and the output piped back in.
- Time, with several runs sharing the machine: 50,000 notes at uneven times took 22 seconds, and 10,000 far too thick, with markings, a tune and a spared limb, took 49. The worst that I could make of 3,000 notes was 28 seconds and 171 MB, with `feet speed 200` and a last flagged note that sparing saves.

I didn't try changes to her module.

## 2027-01-09, a second review, at d3c5dbf

### Bug: with very slow feet, `spare` can take minutes and gigabytes
Take the twelve notes of the bug above, with `feet speed 100` and `spare RF`. From bar 3, add 10,000 C4s, four to a beat.

**The right answer** takes seconds. With that E4 marked `:LF`, the program takes 6 seconds and 51 MB, and the new assignment has the same scores. README.md says that sparing takes two or three times as long, and at worst twice the memory and nine times as long.

**The program** took 201 seconds and 2.7 GB. With 3,000 C4s it took 47 seconds and 822 MB, against 2 seconds and 18 MB. With 3,000 notes that wander by step between C3 and G4, it took 58 seconds and 798 MB, against 8 seconds and 19 MB without `spare`.

She's unlikely to meet this. I saw it only in a long unbroken phrase whose last flagged note is saved by sparing, and at `feet speed 200` my worst for 3,000 notes was 11 seconds and 256 MB.

### The bug above is still there, and doesn't need `feet speed`
- With `feet stroke 2000` and `tempo 45`, write eight D3s, four to a beat, and then `1 3 E4 F#4 G4 B4`. That's three notes a second. The program flags B4, but plays all twelve if F#4 is marked `:LF`.
- At her usual measurements, with `bells G2 Bb2-C7`, `pedals G2 Bb2-C5` and `tempo 105`, write twelve G2s, four to a beat, and then `1 4 E4 G4 C5 G5`. That's one line at seven notes a second. The program flags two notes, but only one if G4 is marked `:LF`.
- I also saw it with `hands speed 800`, from six notes a second.

### For the owner to decide
1. **A rule that she adds to her module can lose a note, with no warning.** README.md asks only that its prices stay whole and not negative, but the search sees just `strike`, `move` and `stance`. In a copy, I had `_effort` return `None` for the right foot from C4 up. Then `1 1 C4 E5 G5` flags C4 as "no limb is free within reach", with exit code 0, though the left foot is free and `C4:LF` plays all three. That breaks rule 9 of NOTES.md.
2. **Her module's own way to say "can't" is refused in `strike`.** Its first lines say that a price may be `None`. In a copy, I had `strike` return that for a fist on C3. Then `1 1 C3` fails with exit code 1, though the old split gives it to a foot.
3. **A bar can go over her limit without `spare` too,** as NOTES.md allows. With `tempo 100` and `limit 28`, write D5, C5, A4, G5 and G5, two to a beat, from beat 3.5 of bar 1. The old split keeps both bars within the limit. The new assignment saves one point in 125, and puts bar 1 at 30 a second. At the usual limit, this happened in 7 of 1,500 pieces that the old split kept just under it. The bar is listed, but nothing says that the old split was within the limit.

### What I tried, and found nothing else wrong with
- Changes to her module, each built anew: a price, a pitch of the split, the rest, the time to uncross, a stroke or speed of 0, printing, and a syntax error. Each took effect or was refused. A module that raises `SystemExit` ends the command with code 101, not 1.
- The release build: moved, reached through a link and the PATH, with an empty or misleading environment, beside another carillon.py, and without its folder. Odd arguments and file names, and some thirty odd lines.
- An exact search, on 19,405 pieces of two to five bars, with changes of tempo and meter, triplets, markings, a tune, a spared limb, wider towers and README.md's sample measurements. Five fell short, all with a wider pedalboard and over six notes a second, and one of those by a note.
- Sparing within the old split's effort, against an exact search, on 25,414 pieces of repeated figures, some with two voices or markings. The limb always got the fewest notes. One piece, of 168 notes at no more than two a second, took 2,464 where 2,460 would do.
- Twenty pieces built to set rule 12 against rule 13, with `feet speed 1` and up to 1,600 notes. Rule 13 held in all of them.
