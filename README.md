# Hands and Feet for Bells

Gives each note of a carillon arrangement to a fist or a foot. The carillonneur's old Python module, [legacy/carillon.py](legacy/carillon.py), prices her movements and splits the notes at fixed pitches. This command keeps its prices, and searches each whole phrase for an easier way, with alternating hands and pedal substitutions. It prints the annotated notes, both effort scores and the bars that remain too demanding.

The module's prices, the pitches at which it splits, and the measurements and the effort limit below are estimates, for her to check.

## Running it
Building needs Python 3.11 or later and a C compiler. Keep the whole of out/ together, and build again after changing her module. Its prices and measurements have to stay whole numbers, and not be negative, and [a new rule has its place](#a-rule-in-her-module).

    stet release -o out/bells
    out/bells examples/air.txt

That prints [examples/air.out](examples/air.out). With no file, it reads standard input:

    $ printf '1 1 G4 C5 E5\n1 3 A4 D5 F5:RH\n' | out/bells
    bar  beat  note  limb  effort  old  remarks
      1  1     G4    RF        18  LH   pedal for baton
      1  1     C5    LH        10  RH   other hand
      1  1     E5    RH        10  RH!
      1  3     A4    LH        10  LH
      1  3     D5    -          -  RH   UNPLAYABLE: no limb is free within reach
      1  3     F5    RH        10  RH!  marked RH

                    effort  unplayable
    old split           40           2
    new assignment      58           1
    Unplayable notes add no effort, so playing more of them can raise the score.

    Too demanding:
      bar 1: 1 unplayable note

`old` is the old split's limb, with `!` where she couldn't play that. The exit code is 0 even if notes are unplayable. It's 1 if her module fails or contradicts itself, 2 for a mistake in the arguments or the arrangement, and 3 if the output can't be written.

## A rule in her module
**A rule belongs in one of the three prices** that the search goes by: `strike` for the stroke, `move` or `stance`. If the search gives a note to a limb, and the module's whole price for it isn't the sum of those, the module contradicts itself. That includes "can't". The command then prints no assignment, names the note and its bar, and exits with 1. **A rule that's put elsewhere, such as in `_effort`, may go unnoticed,** since only the limbs that the search chose are checked.

Any price may be `None`, for "can't". If `strike` says that, the limb never gets that bell, and the old split is unplayable where it asks for that. A note that's marked for such a limb is flagged "her module rules it out", unless there's no such bell or no such pedal.

A rest has to free every limb, so a rule in `move` or `stance` goes below the line that returns 0 after one. Otherwise the module may be refused for that too.

## An arrangement
A line of notes has a bar, a beat and one or more pitches, as in `12 2.5 C3 F#4 Bb5:RH`. A beat is written `2`, `2.5` or `2+1/3`, and C4 is middle C. She marks a note with `:LH`, `:RH`, `:LF` or `:RF`. Lines may come in any order, and a word that starts with `#` begins a comment. Any other line is a setting:

| Setting | Meaning | If it's left out |
|-|-|-|
| `tempo 96`, `tempo 72 from 9` | Beats a minute, from the start or from a bar | 60 |
| `beats 3`, `beats 2 from 9` | Beats in a bar | 4 |
| `tune top`, `tune bottom C3-B4 from 9` | Which note of each chord is [the tune](#the-tune) | `none` |
| `spare LH` | A hand or foot [to spare](#sparing-a-limb), for the whole piece | No limb is spared |
| `bells Bb2 C3-C7` | The tower's bells | `C3 D3-C7` |
| `pedals C3-A4` | Those that have pedals. `pedals` alone means none, and a pitch that isn't in `bells` is ignored | `C3 D3-G4` |
| `hands reach 1100`, `feet reach 700` | How far apart the pair can strike, in mm | 1150, 800 |
| `hands speed 1800`, `feet speed 1000` | Sideways speed, in mm a second | 2000, 1200 |
| `hands stroke 150`, `feet stroke 300` | The quickest repeat by one limb, in ms | 140, 250 |
| `limit 300` | The effort a second that she can keep up for a bar | 400 |

A pedal exists only where the tower has its bell. That goes for the usual pedals as well as written ones, whichever line comes first, and nothing is printed about the others. So `bells C4-C7` by itself has the pedals C4-G4, and `bells C5-C7` has none. The pedalboard runs from the lowest to the highest pedal that has a bell, and the time to cross it counts toward the rest that ends a phrase, for both scores. A note that the tower lacks is flagged "no such bell", even if it's marked for a foot.

A pickup goes on the last beats of bar 0, as in `0 4 G4`. Its effort is judged against her limit over the whole of bar 0, like that of any bar that begins with rests. To have it judged alone, give bar 0 just the pickup's beats, and count them from 1:

    beats 1
    beats 4 from 1
    0 1 G4
    1 1 C5

## The tune
When notes have to go, naming the tune has the chords thinned around it. A chord is all the notes at one time, on one line or several, and may be a single note.
- `tune top` makes the highest note of each chord the tune, `tune bottom` the lowest, and `tune none` none.
- `top` and `bottom` may be followed by pitches and ranges, written as for `bells`. With `tune top C5-C7` only those pitches are considered, so a chord without any has no tune.
- The setting may end in `from 9`, and lasts until the next change. Two from the same bar are refused, unless they mean the same.
- A star after a pitch puts that note in the tune: `D5*`, or with a marking `D5*:RH`. In a chord with stars, they alone are the tune, whatever the setting. A star chooses no limb.
- A note that the tower lacks can be the tune. It's flagged, and no other note takes its place.

The other notes are accompaniment. In a chord that has a tune note, one of them is a *double* if it's whole octaves away from a tune note or a lower note of that chord, and the tower has that other note's bell. The chord's lowest note is never a double. Doubles depend on the notes as written, whichever get played.

The best assignment of a phrase flags the fewest marked notes, then the fewest tune notes, then the fewest notes, then the fewest that aren't doubles. After those four counts, it takes the least effort, unless [a limb is spared](#sparing-a-limb). So several accompaniment notes may go to save one tune note, but a marked note never does. A phrase that has nothing flagged without a tune keeps exactly those limbs.

    $ printf 'tune top\n1 1 C3 C5 G5 C6\n1 2 G3 B4 D5* G5\n1 3 A4 E5 D7\n' | out/bells
    bar  beat  note  limb  effort  old  remarks
      1  1     C3    LF        22  LF
      1  1     C5    -          -  RH   double, UNPLAYABLE: no limb is free within reach
      1  1     G5    LH        14  RH!  other hand
      1  1     C6    RH        10  RH!  tune
      1  2     G3    RF        19  RF
      1  2     B4    LH        27  LH
      1  2     D5    RH        30  RH   tune
      1  2     G5    -          -  RH!  double, UNPLAYABLE: no limb is free within reach
      1  3     A4    LH        14  LH
      1  3     E5    RH        14  RH
      1  3     D7    -          -  RH!  tune, UNPLAYABLE: no such bell

                    effort  unplayable  in the tune
    old split          103           4            2
    new assignment     150           3            1
    Unplayable notes add no effort, so playing more of them can raise the score.

    Too demanding:
      bar 1: 3 unplayable notes (1 in the tune)

A tune note's remarks begin with `tune`, and a flagged double's with `double`. If any note is in the tune, a column of the scores says how many of the unplayable notes are, and so does a demanding bar that flags any.

## Sparing a limb
`spare LH` rests a sore hand or foot for the whole piece. It names exactly one of `LH`, `RH`, `LF` and `RF`, on any line. Any other form is refused, and so is a second `spare`, even for the same limb.

Which notes have to go is still settled first, by the four counts above. Among a phrase's assignments that are equal in those, the best gives the spared limb the fewest notes, and then takes the least effort. So the sore limb still plays a note that's marked for it, or that would otherwise be lost. A phrase keeps the old split unless something is strictly better in that order.

    $ printf 'spare LH\ntempo 80\n1 1 C4\n1 2 G4\n1 3 B4\n1 4 C5\n' | out/bells
    bar  beat  note  limb  effort  old  remarks
      1  1     C4    RF        18  LH   pedal for baton
      1  2     G4    RH        13  LH   other hand
      1  3     B4    RH        21  LH   other hand
      1  4     C5    RH        16  RH

                    effort  unplayable  by LH
    old split           78           0      3
    new assignment      68           0      0

    No bar is too demanding.

Without `spare`, the left fist would play two of these, for an effort of 49. The scores' last column says how many notes the spared limb plays, and doesn't count unplayable ones.

**A phrase that she could play with the old split never takes more effort than that did,** even to spare a limb. There the limb is spared as far as the old split's effort allows, which may be not at all. With `spare RH`, a lone C6 stays with the right fist, which takes 10 where the left would take 18. She can still move it by marking it `C6:LH`.

## Where the search can miss
The search follows the 1,000 easiest positions of her limbs from note to note. If that leaves a note flagged, it searches the phrase again with foresight: it works back from the end to find what each position will cost in notes, and follows only those that lose the fewest.

**In a phrase of up to sixteen notes, no assignment does better in the four counts,** whatever her measurements and tower. In a longer phrase, a note can still be flagged that other limbs for its neighbors would have saved:
- where one note can keep a limb from another that's more than 64 notes later, which is as far as foresight goes, or
- where there are more than 128 ways to go on from some note, of which none is as good as another for both the notes that it loses and the limbs that it needs free.

In a phrase of any length, the search can miss the least effort, or the fewest notes for a spared limb, where there are more than 1,000 positions. Where the old split's effort limits the sparing, it can miss those in any long phrase.

The rest depends on how many notes come within the time that a limb needs to cross its keyboard, which is about a second at her usual measurements and tower. So there it takes a thick or fast passage. **Slow limbs and wide keyboards lengthen that time, and then a slow, thin passage can be enough.** At `feet speed 100` it's nearly ten seconds, and a slow stroke or a wider pedalboard adds to it too. If she suspects a miss, she can try marking the flagged note or its neighbors.

## What's proved
When the command succeeds, it has read the arrangement, made an assignment, and printed its report on that assignment. These hold of the notes as they were read, whatever the search and her module answer. A *phrase* runs from one long rest to the next, and her module says how long that is.
- Every note comes back unchanged, with one limb or flagged as unplayable.
- A foot is only given a bell that has a pedal, and no limb is given a bell that the tower lacks.
- Every pedal that her module is told of has a bell.
- A marked note is never given to another limb.
- The old split and its prices are her module's, for these notes, this tower and these measurements. It's unplayable at a note only if the limb has no key for it, goes against her marking, or gets no price.
- If the old split plays every note of a phrase, so does the new assignment, with no more effort, even when a limb is spared. The same goes for the whole piece.
- Each phrase keeps the old split, unless it gets something strictly better. That means, in this order: fewer marked notes flagged, fewer tune notes, fewer notes, fewer that aren't doubles, fewer notes for the spared limb, less effort.
- The list of demanding bars has each bar with an unplayable note or more effort a second than her limit, once and with the right figures, and no other bar. Finding a bar's tempo and meter is only tested.
- Given a chord and each note's star or setting, the tune and the doubles follow the rules above. Finding the chords and the settings, and passing the answer on to the notes, are only tested.

Three more rules compare a phrase with a trial assignment of it, which the command makes in the same run wherever the rule could be broken:
- **Marked notes don't give way to unmarked ones.** No more of them are flagged than in a trial of the marked notes alone.
- **The tune doesn't give way to unmarked accompaniment.** No more tune notes are flagged than in a trial without that accompaniment, unless fewer marked notes are flagged in return.
- **Sparing a limb costs no note.** The phrase does no worse in the four counts than in a trial without `spare`. If it does the same, the spared limb plays no more notes. Where no note is flagged in the end, the trial may have ignored the tune.

It isn't proved that a trial has the same tune and the same answer as she'd get by editing the piece and running the command again. Comparisons with a second run are only tested.

The proofs don't cover reading the text, her module, or writing the report, which includes adding up the scores. They don't show that the command succeeds, that a flagged note really had to go, or that the search ever improves on the old split or spares a limb a single note.

## What's checked on every run
These depend on her module, so the command checks them, and prints no assignment if one fails. It's proved that no assignment gets past them unchecked.
- No limb has two bells at once, or too little time for its stroke and the way between two keys. No two hands or feet strike further apart than her reach, plus what one could have moved in between. The check uses her measurements and her module's key positions, but none of its prices, and is proved to pass just when that's true of every two notes.
- The new assignment's efforts are those that her module gives when it prices the whole piece at once.
- Each of those efforts is the sum of its prices for the stroke, the move and the stance. The comparison itself is only tested.
- Her module's measurements are whole numbers, and so are its prices unless they're `None`, and each time it splits or prices a list of notes, it gives one answer for each.

## What's only tested
The generated pieces vary the tower, her measurements, the pitches, the limb to spare, and the tempo, meter and tune from bar to bar.
- Reading the arrangement, and writing the notes, the scores and the demanding bars as text.
- That two ways of writing the same bells, with the same pedals among them, get the same answer, and that a phrase ends at a rest of a second, or of the time to cross the batons or the pedals that have bells if that's longer.
- That a note's time is exact until it's rounded down to a millisecond, through any changes of tempo and meter, so that repeating a setting changes nothing.
- Her module, the Python that passes calls to it, and that its answers pass the checks above.
- That her feet never cross, and her hands cross by no more than a quarter of her reach, beyond what the other could have moved since its note.
- That no more marked notes are flagged than in a second run with the unmarked notes taken out of the piece. It's also only tested that leaving out the unmarked notes wouldn't make room for a marked one that's flagged.
- That no more tune notes are flagged than in a second run with the unmarked accompaniment taken out, unless fewer marked notes are. It's also only tested that leaving out that accompaniment wouldn't free a limb for a flagged tune note.
- That naming the tune changes only a phrase that has a tune note and had a note flagged, and then for the better, and that a piece with no tune note prints the same as one that says nothing of a tune.
- That sparing a limb does no worse than a second run without `spare`, in the four counts and then in that limb's notes. NOTES.md has the one case in which the limb's notes aren't guaranteed.
- That a limb is spared as much as it can be. On generated phrases of up to five notes, the answer matches the best of all assignments. Within a budget of effort it matches an exact search, on short generated phrases and on a few of 100 to 400 notes. Elsewhere, [the limb may get a note](#where-the-search-can-miss) that it could have been spared.
- That no note is flagged while a limb is free for it, with every other note played as it's printed. That includes generated rules in her module: with one in any place, the command either refuses the module or leaves no limb free.
- That the search finds a good answer. On generated phrases of up to five notes, it matches the best of all assignments. On those of up to sixteen, with slow limbs and wide keyboards among them, it matches the best in the four counts. Generated lines of 22 notes that lead to a chord lose no note if all can be played.

## Time and memory
A piece of 3,000 notes takes 2 or 3 seconds, and one of 50,000 about 20 seconds and 170 MB. If it's far too thick and fast to play, and has to be searched again, 50,000 notes can take a minute and 270 MB. Searching a phrase with foresight adds little at her usual measurements, but with very slow limbs it can double the time and the memory. A phrase that has a tune and loses notes is searched with and without its tune, which takes two or three times as long, and little more memory. Sparing a limb takes two or three times as long again: 50,000 notes that are far too thick, with a tune, took 72 seconds. Where the old split's effort limits the sparing, it can take twice the memory, and in a very fast phrase nine times as long. Slow feet make even a thin passage costly: 10,000 notes at `feet speed 100`, with a foot spared, take about 10 seconds and 50 MB.
