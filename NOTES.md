# Notes

## Open questions
- **Her old module wasn't supplied.** SPEC.md says to build it first, so its prices, its split and her measurements are our estimates. She should check them.
- **What if a marking can't be played,** such as a foot on a bell with no pedal, or one fist on two bells at once? The note keeps its marking and is flagged as unplayable. It never goes to another limb.
- **Does the old split follow her markings?** We say that it does. Otherwise a marking could force more effort than the old split's, and two of the rules below would clash.
- **Where does a phrase end?** At a silence long enough for every limb to get anywhere. A phrase mark of her own would let a fist jump across the keyboard in no time, so there is none.
- **What is "too demanding"?** A bar with an unplayable note, or with more effort per second than her limit.

## Rules that must always hold
1. Every note of mine comes back once, with its pitch and its time, and has exactly one limb or is flagged as unplayable.
2. My feet are only given bells that have pedals, and nothing is given a bell that the tower lacks.
3. A note that I marked is never given to another limb, and never gives way to a note that I didn't mark.
4. If I could play the old assignment, I can play the new one, and it takes no more effort.
5. I'm never asked to strike two bells at once with one limb, or to go beyond my reach or my speed.
6. Both scores are in my old module's prices.
7. Every bar that's still too demanding is listed, and no other.

## Other rules
- The best assignment leaves out the fewest marked notes, then the fewest notes, and then takes the least effort. So where the old split is unplayable, the new one may score higher, or flag several unmarked notes to save a marked one.
- The search doesn't know the tune from the accompaniment. To keep a note from being the one that's left out, she marks it.
- Each phrase keeps the old split unless the search does strictly better there.
- The silence that ends a phrase is a second, or the time for a limb to cross its keyboard if that's longer.
- The old split is unplayable at a note if its limb has no key for it or can't get there. Such a note adds no effort, and doesn't move the limb.
- The notes of a chord are listed and priced from low to high. Times are rounded down to milliseconds.
- A fist strikes one baton at a time, and a note has no length.
- One bell written twice at the same time is refused, and so is a setting that's given twice.
- Tempo and meter change only at bar lines. A pickup goes on the last beats of bar 0.
- Pitches run from C0 to G9, tempos to 9,999, beats in a bar to 999, and bars and measurements to 999,999. A beat has at most nine decimals.
