# Notes
README.md explains the terms that are used here, such as a phrase and the four counts.

## Open questions
None.

## Rules that must always hold
These are in the player's words.

1. Every note of mine comes back once, with its pitch and its time, and has exactly one limb or is flagged as unplayable.
2. I'm never asked for the impossible. My feet are only given bells that have pedals, and nothing is given a bell that the tower lacks. No limb has to strike two bells at once, or go beyond my reach or my speed.
3. A note that I marked is never given to another limb, and never gives way to notes that I didn't mark, even to the tune. However thick or fast the passage, no more of my marked notes are unplayable than when the unmarked notes are taken out of the piece.
4. The tune never gives way to accompaniment that I didn't mark. However thick or fast the passage, no more tune notes are unplayable than when that accompaniment is taken out of the piece, unless fewer marked notes are unplayable in return.
5. Whatever my module forbids, no note is called unplayable if a limb is free to play it, with every other note played as it's printed.
6. In a phrase of up to sixteen notes, no assignment does better in the four counts than the printed one, whatever my measurements and tower.
7. If I could play the old split, I can play the new assignment, and it takes no more effort, even when I spare a limb. The same goes for each phrase. If I want a note moved all the same, I mark it.
8. A phrase that has no unplayable note without a tune keeps exactly those limbs when I name one.
9. Sparing a limb never costs me a note. However thick or fast the phrase, it does no worse in the four counts, taken in their order, than without `spare`. If it does the same in them, the spared limb plays no more notes than without `spare`.
10. Two ways of writing the same piece give exactly the same answer. So it makes no difference if a setting repeats the tempo or meter in force, if the same bells with the same pedals among them are written another way, or if a `tune` setting finds no tune note in the piece.
11. Both scores are in my old module's prices.
12. Every bar that's still too demanding is listed, and no other.

## Other rules
### Reading an arrangement
- A line, and so a comment, ends at LF, CR, CR LF or any other line break in Unicode.
- Pitches run from C0 to G9, tempos to 9,999, beats in a bar to 999, and bars and measurements to 999,999. A beat has at most nine decimals. Tempo and meter change only at bar lines.
- One bell written twice at the same time is refused. So is a setting that's given twice, unless it's the same tempo, meter or tune from the same bar. Two `tune` settings are the same if they'd pick the same note of any chord, as `tune top` and `tune top C0-G9` do, or `tune top C5` and `tune bottom C5`.
- A chord is the notes whose exact times since the start of bar 0 round down to the same millisecond. They're listed and priced from low to high. If they lie on both sides of a bar line, each goes by the `tune` setting of its own bar.
- A marked note, or one that the tower lacks, can be a double. The chord's lowest note is the lowest that's written, even if the tower lacks it.

### Choosing the limbs
- A fist strikes one baton at a time, and a note has no length.
- The old split follows her markings. A note that it can't play adds no effort, and doesn't move the limb.
- A marking that can't be played, such as a foot on a bell with no pedal or one fist on two bells at once, stays on its note, which is unplayable. Where marked notes clash and either could go, the rest of README.md's order decides, so it needn't be the one that goes when the unmarked notes are taken out.
- Sparing a limb, and the least effort in a phrase, come before her limit. So a bar can go over the limit that wasn't over it with the old split.
- Rule 8 wins over the last sentence of rule 9. They can clash only where sparing a limb saves a phrase's last unplayable note, which foresight missed, and the phrase has more ways to play every note than the search then follows. That's 8,000,000 divided by the notes in the piece, and from 1,000 to 65,536.

### Her module
- If her module rules out an unmarked note's bell for every limb, the reason that's printed is "no limb is free within reach".
- A note's whole price is compared with the sum of its three prices in the printed assignment and in each search's answer, even one that isn't printed. An old split that isn't kept isn't compared.
