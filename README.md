# Hands and Feet for Bells

A carillon player sounds tower bells by striking wooden batons with her fists and pedals with her feet. This command reads an arrangement, and suggests which fist or foot should play each note. It tells you which notes can't be played, and which bars are too demanding.

It was written for a player who already had a small Python program, [legacy/carillon.py](legacy/carillon.py). This page calls that **the module**, and the command's messages call it "her module". It does two things:
- It gives each movement a price in points of **effort**, going by the player's reach and speed.
- It divides the notes among the four limbs at fixed pitches, with the lowest for the left foot and the highest for the right fist. That's **the old split**.

The command keeps the module's prices, and searches for an easier way to play than the old split, such as by alternating hands or taking a note on a pedal. Its answer, a limb for each note, is an **assignment**.

The module's prices, the pitches at which it splits, and the usual measurements and effort limit below are estimates. Please check them against your own playing.

## A first run
You need `stet`, Python 3.11 or later and a C compiler. The first line below builds the command, which takes some minutes, since it also runs the proofs and the tests. The second runs it on [a short air](examples/air.txt), and prints [examples/air.out](examples/air.out).

    stet release -o out/bells
    out/bells examples/air.txt

If you move the command, keep the whole of out/ together.

With no file, the command reads standard input. Here it gets two chords, on beats 1 and 3 of bar 1. The `:RH` asks for the right fist on the last note.

    $ printf '1 1 G4 C5 E5\n1 3 A4 D5 F5:RH\n' | out/bells
    bar  beat  note  limb  effort  old  remarks
      1  1     G4    RF        18  LH   pedal for baton
      1  1     C5    LH        10  RH   other hand
      1  1     E5    RH        10  RH!
      1  3     A4    LH        10  LH
      1  3     D5    -          -  RH   UNPLAYABLE: no limb is free within reach
      1  3     F5    RH        10  RH!  marked RH

                    effort  unplayable
    old split           40           2
    new assignment      58           1
    Unplayable notes add no effort, so playing more of them can raise the score.

    Too demanding:
      bar 1: 1 unplayable note

The first table has a row for each note:
- `limb` is `LH` or `RH` for the left or right fist, and `LF` or `RF` for the left or right foot. A note that gets no limb is **unplayable**, and has a dash.
- `effort` is the module's price for playing the note with that limb.
- `old` is the old split's limb, with `!` where you couldn't play that.
- `remarks` says how the limb differs from the old split's, or why the note is unplayable.

The second table has the scores of the old split and the new assignment. Last come the bars that are **too demanding**. Those have an unplayable note, or take more effort a second than your limit.

| Exit code | Meaning |
|-|-|
| 0 | The report was printed, even if some notes are unplayable. |
| 1 | The module failed, or [contradicted itself](#changing-the-module). |
| 2 | There's a mistake in the arguments or the arrangement. |
| 3 | The output couldn't be written. |
| 101 | The command crashed. A module that raises `SystemExit` ends it with this code, and not with 1. |

## Writing an arrangement
An arrangement is a text file. A line of notes has a bar, a beat and one or more pitches, as in `12 2.5 C3 F#4 Bb5`. A beat is written `2`, `2.5` or `2+1/3`, and C4 is middle C. All the notes at one time make a **chord**, whether they're on one line or several, and a single note counts as one too.

To choose a note's limb yourself, **mark** it with `:LH`, `:RH`, `:LF` or `:RF`, as in `Bb5:RH`. A marked note is never given to another limb.

Lines may come in any order, and a word that starts with `#` begins a comment. Any other line is a setting:

| Setting | Meaning | If it's left out |
|-|-|-|
| `tempo 96`, `tempo 72 from 9` | Beats a minute, from the start or from a bar | 60 |
| `beats 3`, `beats 2 from 9` | Beats in a bar | 4 |
| `tune top`, `tune bottom C3-B4 from 9` | Which note of each chord is [the tune](#naming-the-tune) | `none` |
| `spare LH` | A hand or foot [to spare](#sparing-a-limb), for the whole piece | No limb is spared |
| `bells Bb2 C3-C7` | The tower's bells | `C3 D3-C7` |
| `pedals C3-A4` | The bells that have pedals. `pedals` alone means none | `C3 D3-G4` |
| `hands reach 1100`, `feet reach 700` | How far apart the pair can strike, in mm | 1150, 800 |
| `hands speed 1800`, `feet speed 1000` | Sideways speed, in mm a second | 2000, 1200 |
| `hands stroke 150`, `feet stroke 300` | The quickest repeat by one limb, in ms | 140, 250 |
| `limit 300` | The effort a second that you can keep up for a bar | 400 |

### Your tower
A pedal exists only where the tower has its bell, and any other pedal is ignored without a message. That goes for the usual pedals as well as written ones, whichever line comes first. So `bells C4-C7` by itself has the pedals C4-G4, and `bells C5-C7` has none. The pedalboard runs from the lowest to the highest pedal that has a bell.

A note that the tower lacks is unplayable with the reason "no such bell", even if it's marked for a foot.

### A pickup
A pickup goes on the last beats of bar 0, as in `0 4 G4`. Its effort is judged against your limit over the whole of bar 0, like that of any bar that begins with rests. To have it judged alone, give bar 0 just the pickup's beats, and count them from 1:

    beats 1
    beats 4 from 1
    0 1 G4
    1 1 C5

## Naming the tune
When a passage is too thick to play, some notes have to go. If you say which notes are **the tune**, the chords are thinned around it.
- `tune top` makes the highest note of each chord the tune, `tune bottom` the lowest, and `tune none` none.
- `top` and `bottom` may be followed by pitches and ranges, written as for `bells`. With `tune top C5-C7` only those pitches are considered, so a chord without any has no tune.
- The setting may end in `from 9`, and lasts until the next change. Two from the same bar are refused, unless they mean the same.
- A star after a pitch puts that note in the tune: `D5*`, or with a marking `D5*:RH`. In a chord with stars, they alone are the tune, whatever the setting. A star chooses no limb.
- A note that the tower lacks can be the tune. It's unplayable, and no other note takes its place.

The other notes are **accompaniment**. Some of those are **doubles**, which only repeat another note in a different octave, and so are the first to go. In a chord that has a tune note, a double is an accompaniment note that's whole octaves away from a tune note or from a lower note of that chord, where the tower has that other note's bell. The chord's lowest note is never a double. Doubles depend on the notes as written, whichever get played.

    $ printf 'tune top\n1 1 C3 C5 G5 C6\n1 2 G3 B4 D5* G5\n1 3 A4 E5 D7\n' | out/bells
    bar  beat  note  limb  effort  old  remarks
      1  1     C3    LF        22  LF
      1  1     C5    -          -  RH   double, UNPLAYABLE: no limb is free within reach
      1  1     G5    LH        14  RH!  other hand
      1  1     C6    RH        10  RH!  tune
      1  2     G3    RF        19  RF
      1  2     B4    LH        27  LH
      1  2     D5    RH        30  RH   tune
      1  2     G5    -          -  RH!  double, UNPLAYABLE: no limb is free within reach
      1  3     A4    LH        14  LH
      1  3     E5    RH        14  RH
      1  3     D7    -          -  RH!  tune, UNPLAYABLE: no such bell

                    effort  unplayable  in the tune
    old split          103           4            2
    new assignment     150           3            1
    Unplayable notes add no effort, so playing more of them can raise the score.

    Too demanding:
      bar 1: 3 unplayable notes (1 in the tune)

A tune note's remarks begin with `tune`, and an unplayable double's with `double`. If any note is in the tune, the scores get a column that says how many of the unplayable notes are. A demanding bar says so too, if it has any.

## How the limbs are chosen
The command works on one **phrase** at a time. You don't mark phrases. One ends at any silence that's long enough for every limb to get anywhere, which this page calls a **rest**. That's a second, or the time that a limb needs to cross the batons or the pedalboard if that's longer. Both scores go by the same rest.

Two assignments of a phrase are first compared by the notes that they can't play, in **the four counts**:
1. the unplayable notes that you marked,
2. the unplayable notes in the tune,
3. all the unplayable notes, and
4. the unplayable notes that aren't doubles.

The first count that differs decides, and fewer is better. So several other notes may go to save a marked note, and several accompaniment notes to save a tune note, but a marked note never goes for the tune. If all four counts are equal, the assignment that takes less effort is better, unless [a limb is spared](#sparing-a-limb). Playing more notes can take more effort, so where the old split has unplayable notes, the new score may be the higher one.

A phrase keeps the old split unless the command finds something strictly better. A phrase that has no unplayable note without a tune keeps exactly those limbs when you name one.

## Sparing a limb
`spare LH` gives a sore hand or foot as few notes as it can, for the whole piece. It names exactly one of `LH`, `RH`, `LF` and `RF`, on any line. Any other form is refused, and so is a second `spare`, even for the same limb.

Which notes have to go is still settled first, by the four counts. Among a phrase's assignments that are equal in those, the best gives the spared limb the fewest notes, and then takes the least effort. So the sore limb still plays a note that's marked for it, or that would otherwise be lost.

    $ printf 'spare LH\ntempo 80\n1 1 C4\n1 2 G4\n1 3 B4\n1 4 C5\n' | out/bells
    bar  beat  note  limb  effort  old  remarks
      1  1     C4    RF        18  LH   pedal for baton
      1  2     G4    RH        13  LH   other hand
      1  3     B4    RH        21  LH   other hand
      1  4     C5    RH        16  RH

                    effort  unplayable  by LH
    old split           78           0      3
    new assignment      68           0      0

    No bar is too demanding.

Without `spare`, the left fist would play two of these, for an effort of 49. The scores' last column says how many notes the spared limb plays, including marked ones but not unplayable ones.

**A phrase that you could play with the old split never takes more effort than that did,** even to spare a limb. There the limb is spared as far as the old split's effort allows, which may be not at all. With `spare RH`, a lone C6 stays with the right fist, which takes 10 where the left would take 18. You can still move it by marking it `C6:LH`.

## Where the search can miss
A phrase has too many assignments to try them all. So the search goes from note to note, and follows only the 1,000 easiest **positions**, where a position is the latest note of each limb. If that leaves a note unplayable, the phrase is searched again with **foresight**. That works back from the end to find what each position will cost in notes, and follows only those that lose the fewest.

**In a phrase of up to sixteen notes, no assignment does better in the four counts,** whatever your measurements and tower. In a longer phrase, a note can still be called unplayable that other limbs for its neighbors would have saved. That can happen in two ways:
- One note can keep a limb from another that's more than 64 notes later, which is as far as foresight goes.
- There are more than 128 ways to go on from some note, of which none is as good as another for both the notes that it loses and the limbs that it needs free.

In a phrase of any length, the search can miss the least effort, or the fewest notes for a spared limb, where there are more than 1,000 positions. Where the old split's effort limits the sparing, it can miss those in any long phrase.

Apart from that last case, a miss depends on how many notes come within the time that a limb needs to cross its keyboard. That's about a second with the usual measurements and tower, so there it takes a thick or fast passage. **Slow limbs and wide keyboards lengthen that time, and then a slow, thin passage can be enough.** At `feet speed 100` it's nearly ten seconds, and a slow stroke or a wider pedalboard adds to it too.

If you suspect a miss, try marking the unplayable note or its neighbors.

## Time and memory
| Piece | Time | Memory |
|-|-|-|
| 3,000 notes | 2 or 3 seconds | |
| 50,000 notes | About 20 seconds | 170 MB |
| 50,000 notes that are far too thick and fast to play | Up to a minute | 270 MB |
| 50,000 notes that are far too thick, with a tune and a spared limb | 72 to 100 seconds | 210 MB |
| 10,000 notes in a thin passage, at `feet speed 100` with a foot spared | About 10 seconds | 50 MB |

These make a piece slower:
- **Very slow limbs** make even a thin passage costly. Foresight adds little with the usual measurements, but with such limbs it can double the time and the memory.
- **A tune,** in a phrase that loses notes, takes two or three times as long and little more memory. The phrase is searched both with and without it.
- **Sparing a limb** takes two or three times as long again. Where the old split's effort limits the sparing, it can take twice the memory, and in a very fast phrase nine times as long.

## Changing the module
You can edit [legacy/carillon.py](legacy/carillon.py) to suit your own playing, and then build the command again. Its prices and measurements have to stay whole numbers, and not be negative.

The module adds up a note's **whole price** from **three prices**:
- `strike` is for the stroke itself.
- `move` is for getting there from the limb's last note.
- `stance` is for where the other hand or foot is.

**A new rule belongs in one of those three,** since the search goes by them alone. If the search gives a note to a limb, and the module's whole price for it isn't their sum, the module contradicts itself. That includes a whole price of "can't". The command then prints no assignment, names the note and its bar, and exits with 1. **A rule that's put elsewhere, such as in `_effort`, may go unnoticed,** since only the limbs that the search chose are checked.

Any price may be `None`, for "can't". If `strike` says that, the limb never gets that bell, and the old split is unplayable where it asks for that. A note that's marked for such a limb gets the reason "her module rules it out", unless there's no such bell or no such pedal.

A rest has to free every limb, so a rule in `move` or `stance` goes below the line that returns 0 after one. Otherwise the module may be refused for that too.

## What you can rely on
There are three kinds of assurance. What's **proved** has been shown by Stet's prover to hold for every input. What's **checked on every run** is looked at by the command itself before it prints. What's **only tested** has held for the examples and the generated pieces that the tests try.

### What's proved
When the command succeeds, it has read the arrangement, made an assignment, and printed its report on that assignment. These hold of the notes as they were read, whatever the search and the module answer. The module says how long a rest is.
- Every note comes back unchanged, with one limb or as unplayable.
- A foot is only given a bell that has a pedal, and no limb is given a bell that the tower lacks.
- Every pedal that the module is told of has a bell.
- A marked note is never given to another limb.
- The old split and its prices are the module's, for these notes, this tower and these measurements. It's unplayable at a note only if the limb has no key for it, goes against your marking, or gets no price.
- If the old split plays every note of a phrase, so does the new assignment, with no more effort, even when a limb is spared. The same goes for the whole piece.
- Each phrase keeps the old split, unless it gets something strictly better. That goes by the four counts, then by the spared limb's notes, and then by effort.
- The list of demanding bars has each bar with an unplayable note or more effort a second than your limit, once and with the right figures, and no other bar. Finding a bar's tempo and meter is only tested.
- Given a chord and each note's star or setting, the tune and the doubles follow the rules above. Finding the chords and the settings, and passing the answer on to the notes, are only tested.

Three more rules are proved by comparison with a **trial**. That's another assignment of the same phrase, with some notes or a setting taken out. The command makes one during the run, wherever the rule could be broken.
- **Marked notes don't give way to unmarked ones.** No more of them are unplayable than in a trial of the marked notes alone.
- **The tune doesn't give way to unmarked accompaniment.** No more tune notes are unplayable than in a trial without that accompaniment, unless fewer marked notes are unplayable in return.
- **Sparing a limb costs no note.** The phrase does no worse in the four counts than in a trial without `spare`. If it does the same, the spared limb plays no more notes. Where every note is played in the end, the trial may have ignored the tune.

It isn't proved that a trial has the same tune and the same answer as you'd get by editing the piece and running the command again. Comparisons with such a second run are only tested.

The proofs don't cover reading the text, the module, or writing the report, which includes adding up the scores. They don't show that the command succeeds, or that an unplayable note really had to go. Nor do they show that the search ever improves on the old split, or spares a limb a single note.

### What's checked on every run
These depend on the module, so the command checks them, and prints no assignment if one fails. It's proved that no assignment gets past them unchecked.
- No limb has two bells at once, or too little time for its stroke and the way between two keys. No two hands or feet strike further apart than your reach, plus what one could have moved in between. The check uses your measurements and the module's key positions, but none of its prices. It's proved to pass just when this is true of every two notes.
- The new assignment's efforts are those that the module gives when it prices the whole piece at once.
- Each of those efforts is the sum of the module's three prices. The comparison itself is only tested.
- The module's measurements are whole numbers, and so are its prices unless they're `None`. Each time it splits or prices a list of notes, it gives one answer for each.

### What's only tested
The generated pieces vary the tower, the measurements, the pitches and the limb to spare. They also change the tempo, meter and tune from bar to bar.

**Reading and writing**
- The arrangement is read as it was written, and the notes, the scores and the demanding bars are printed correctly.
- Two ways of writing the same bells, with the same pedals among them, get the same answer.
- A note's time is exact until it's rounded down to a millisecond, through any changes of tempo and meter. So repeating a setting changes nothing.

**The module**
- The module, and the Python that passes calls to it, give the expected answers, and those pass the checks above.
- A rest is as long as this page says.
- Your feet never cross, and your hands cross by no more than a quarter of your reach, beyond what the other could have moved since its note.

**Which notes go**
- No note is unplayable while a limb is free for it, with every other note played as it's printed. This is also tried with generated rules in the module. With one in any place, the command either refuses the module or leaves no limb free.
- No more marked notes are unplayable than in a second run with the unmarked notes taken out.
- No more tune notes are unplayable than in a second run with the unmarked accompaniment taken out, unless fewer marked notes are.
- Taking out the unmarked notes wouldn't make room for an unplayable marked note, and taking out the unmarked accompaniment wouldn't free a limb for an unplayable tune note.
- Naming the tune changes only a phrase that has a tune note and had an unplayable note, and then for the better.
- A piece with no tune note prints the same as one that says nothing of a tune.

**How good the answer is**
- On generated phrases of up to five notes, the answer matches the best of all assignments, with or without a spared limb.
- On those of up to sixteen notes, it matches the best in the four counts. Some of them have slow limbs and wide keyboards.
- Generated lines of 22 notes that lead to a chord lose no note if all can be played.

**Sparing a limb**
- Sparing does no worse than a second run without `spare`, in the four counts and then in that limb's notes. [NOTES.md](NOTES.md#choosing-the-limbs) has the one case in which the limb's notes aren't guaranteed.
- Where effort limits the sparing, the answer matches that of an exact search, on short generated phrases and on a few of 100 to 400 notes. Elsewhere, [the limb may get a note](#where-the-search-can-miss) that it could have been spared.

## For the next programmer
[NOTES.md](NOTES.md) has the rules that must always hold, and the finer points that this page leaves out. `stet prove --thorough` checks the proofs, and `stet test --thorough --scripts` runs every test.

| To find | Look in src/ at |
|-|-|
| How an arrangement is read | arrangement.stet, timing.stet and chords.stet |
| What's claimed of a whole piece, and how it's cut into phrases | plan.stet, with its terms in promises.stet and rules.stet |
| The order in which a phrase is worked on | phrase.stet, then stages.stet and essentials.stet |
| How limbs are searched for | search.stet, foresight.stet, sparing.stet and free_limbs.stet |
| Which of two assignments is better | cost.stet |
| How the module is called and checked | old_module.stet, assignment.stet, pricer.stet, checks.stet and body.stet |
| How the report is written | report.stet and demands.stet |
| Tests of the whole command, by subject | command/ |
| The tests' generated pieces, and their own ranking of an assignment | testing/ |
