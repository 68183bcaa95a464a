# Hands and Feet for Bells

Gives each note of a carillon arrangement to a fist or a foot. The carillonneur's old Python module, [legacy/carillon.py](legacy/carillon.py), prices her movements and splits the notes at fixed pitches. This command keeps its prices, and searches each whole phrase for an easier way, with alternating hands and pedal substitutions. It prints the annotated notes, both effort scores and the bars that remain too demanding.

The module's prices, the pitches at which it splits, and the measurements and the effort limit below are estimates, for her to check.

## Running it
Building needs Python 3.11 or later and a C compiler. Keep the whole of out/ together, and build again after changing her module.

    stet release -o out/bells
    out/bells examples/air.txt

That prints [examples/air.out](examples/air.out). With no file, it reads standard input:

    $ printf '1 1 G4 C5 E5\n1 3 A4 D5 F5:RH\n' | out/bells
    bar  beat  note  limb  effort  old  remarks
      1  1     G4    RF        18  LH   pedal for baton
      1  1     C5    LH        10  RH   other hand
      1  1     E5    RH        10  RH!
      1  3     A4    LH        10  LH
      1  3     D5    -          -  RH   UNPLAYABLE: no limb is free within reach
      1  3     F5    RH        10  RH!  marked RH

                    effort  unplayable
    old split           40           2
    new assignment      58           1
    Unplayable notes add no effort, so playing more of them can raise the score.

    Too demanding:
      bar 1: 1 unplayable note

`old` is the old split's limb, with `!` where she couldn't play that. The exit code is 0 even if notes are unplayable. It's 1 if her module fails, 2 for a mistake in the arguments or the arrangement, and 3 if the output can't be written.

## An arrangement
A line of notes has a bar, a beat and one or more pitches, as in `12 2.5 C3 F#4 Bb5:RH`. A beat is written `2`, `2.5` or `2+1/3`, and C4 is middle C. She marks a note with `:LH`, `:RH`, `:LF` or `:RF`. Lines may come in any order, and a word that starts with `#` begins a comment. Any other line is a setting:

| Setting | Meaning | If it's left out |
|-|-|-|
| `tempo 96`, `tempo 72 from 9` | Beats a minute, from the start or from a bar | 60 |
| `beats 3`, `beats 2 from 9` | Beats in a bar | 4 |
| `bells Bb2 C3-C7` | The tower's bells | `C3 D3-C7` |
| `pedals C3-A4` | Those that have pedals. `pedals` alone means none | `C3 D3-G4` |
| `hands reach 1100`, `feet reach 700` | How far apart the pair can strike, in mm | 1150, 800 |
| `hands speed 1800`, `feet speed 1000` | Sideways speed, in mm a second | 2000, 1200 |
| `hands stroke 150`, `feet stroke 300` | The quickest repeat by one limb, in ms | 140, 250 |
| `limit 300` | The effort a second that she can keep up for a bar | 400 |

## What's proved
These hold of the assignment that's made from the notes as they were read, whatever the search and her module answer:
- Every note comes back unchanged, with one limb or flagged as unplayable.
- A foot is only given a bell that has a pedal, and no limb is given a bell that the tower lacks.
- A marked note is never given to another limb.
- If the old split plays every note of the piece, so does the new assignment, with no more effort.

## What's only tested
- Reading the arrangement, and printing the notes, the scores and the demanding bars.
- That a note's time is exact until it's rounded down to a millisecond, through any changes of tempo and meter, so that repeating a setting changes nothing.
- Her module, and that its split and prices are the ones used. So it's only tested that no limb has two bells at once, or goes beyond her reach or speed.
- That a marked note never gives way to unmarked ones: no more marked notes are flagged than with the unmarked notes taken out, and leaving those out wouldn't make room for one that's flagged. Where a phrase flags a marked note, the command assigns its marked notes alone, and searches again if that saves any. That last step is proved to flag no more than the assignment that it's given, but the rule as a whole is only tested.
- That the search finds a good answer. On generated phrases of up to five notes, it matches the best of all assignments. It follows the best 1,000 positions from note to note, so in a thick, fast passage it can miss the very best, or flag a note that could have been saved.

Each time her module splits or prices a list of notes, the number of answers is checked. A piece of 3,000 notes takes 2 or 3 seconds, and one of 50,000 about 20 seconds and 170 MB. If it's far too thick and fast to play, and has to be searched again, 50,000 notes can take a minute and 270 MB.
