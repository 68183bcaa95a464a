# Notes

## Open questions
None.

## Rules that must always hold
1. Every note of mine comes back once, with its pitch and its time, and has exactly one limb or is flagged as unplayable.
2. My feet are only given bells that have pedals, and nothing is given a bell that the tower lacks.
3. A note that I marked is never given to another limb, and never gives way to notes that I didn't mark, even to the tune. However thick or fast the passage, no more of my marked notes are flagged than when the unmarked notes are taken out of the piece.
4. If I could play the old assignment, I can play the new one, and it takes no more effort, even when I spare a limb. The same goes for each phrase. If I want a note moved all the same, I mark it.
5. I'm never asked to strike two bells at once with one limb, or to go beyond my reach or my speed.
6. Both scores are in my old module's prices.
7. Every bar that's still too demanding is listed, and no other.
8. A setting that only repeats the tempo or meter in force changes nothing in the answer.
9. Whatever my module forbids, no note is flagged if a limb is free to play it, with every other note played as it's printed.
10. Two ways of writing the same bells, with the same pedals among them, give exactly the same answer.
11. The tune never gives way to accompaniment that I didn't mark. However thick or fast the passage, no more tune notes are flagged than when that accompaniment is taken out of the piece, unless fewer marked notes are flagged in return.
12. A piece with no tune note gets the same answer as if it said nothing about the tune, and a phrase that has nothing flagged without a tune keeps exactly those limbs when I name one.
13. Sparing a limb never costs me a note. However thick or fast the phrase, it does no worse in the four counts, taken in their order, than without `spare`. If it does the same in them, the spared limb plays no more notes than without `spare`.
14. In a phrase of up to sixteen notes, no assignment does better in the four counts than the printed one, whatever my measurements and tower.

## Other rules
- A marking that can't be played, such as a foot on a bell with no pedal or one fist on two bells at once, stays on its note, which is flagged as unplayable.
- The old split follows her markings.
- An unmarked note whose bell her module rules out for every limb is flagged "no limb is free within reach".
- A bar is too demanding if it has an unplayable note, or more effort per second than her limit.
- The best assignment flags the fewest marked notes, then the fewest tune notes, then the fewest notes, then the fewest that aren't doubles. After those four counts, it gives a spared limb the fewest notes that rule 4 allows, and then takes the least effort. So where the old split is unplayable, the new one may score higher, or flag several notes to save a marked one or one of the tune.
- A note that's marked for the spared limb is still played by it, and counts among its notes.
- Sparing a limb, and the least effort in a phrase, come before her limit. A bar that goes over the limit is listed, even if it wasn't over with the old split.
- The quick search is enough, with the limits that README.md gives. It can miss the least effort or the fewest notes for a spared limb, and in a phrase of over sixteen notes it can flag a note that other limbs for its neighbors would have saved.
- A phrase that the first search plays in full isn't searched with foresight, so a piece with no tune and no `spare` that loses no note to that search keeps its answer and its speed.
- Where marked notes clash and either could go, the rest of that order decides, so it needn't be the one that goes when the unmarked notes are taken out.
- Naming the tune changes a phrase's limbs only for something strictly better in that order.
- If sparing a limb saves a phrase's last flagged note, rule 12 has those limbs stand whatever the tune, so they're searched for among as many positions as there's time for: 8,000,000 divided by the notes in the piece, and from 1,000 to 65,536. Only a phrase in which foresight missed that note, and which has more ways than that to play every note, could set rule 12 against the second half of rule 13, and then rule 12 wins.
- A chord is the notes whose times round down to the same millisecond. If those lie on both sides of a bar line, each note goes by the `tune` setting of its own bar.
- A marked note, or one that the tower lacks, can be a double. The chord's lowest note is the lowest that's written, even if the tower lacks it.
- Each phrase keeps the old split unless the search does strictly better there.
- A phrase ends at a silence that's long enough for every limb to get anywhere: a second, or the time for a limb to cross its keyboard if that's longer. She has no phrase mark of her own.
- The old split is unplayable at a note if its limb has no key for it or can't get there. Such a note adds no effort, and doesn't move the limb.
- A note's whole price is compared with the sum of its three prices in the printed assignment and in each search's answer, even one that isn't printed. An old split that isn't kept isn't compared.
- If her module allows a stroke beyond her reach or speed, rules out a move or a stance that the search chose after a rest, or prices the whole piece differently from its phrases, no assignment is printed, rather than one that may be wrong.
- The notes of a chord are listed and priced from low to high.
- A note's time is its exact time since the start of bar 0, rounded down to a millisecond, however many changes of tempo and meter come before it.
- A line, and so a comment, ends at LF, CR, CR LF or any other line break in Unicode.
- A fist strikes one baton at a time, and a note has no length.
- One bell written twice at the same time is refused, and so is a setting that's given twice, unless it's the same tempo, meter or tune from the same bar.
- Two `tune` settings mean the same if they'd pick the same note of any chord, as `tune top` and `tune top C0-G9` do, or `tune top C5` and `tune bottom C5`.
- Tempo and meter change only at bar lines.
- A pickup goes on the last beats of bar 0, and is judged over the whole of that bar, like any bar that begins with rests. To have it judged alone, she gives bar 0 fewer beats.
- Pitches run from C0 to G9, tempos to 9,999, beats in a bar to 999, and bars and measurements to 999,999. A beat has at most nine decimals.
