bar  beat  note  limb  effort  old  remarks
  1  1     C3    LF        22  LF
  1  1     E4    RF        18  LH   pedal for baton
  1  1     C5    RH        10  RH
  1  2     G4    LH        10  LH
  1  2     E5    RH        26  RH
  1  3     G3    RF        19  RF
  1  3     G5    RH        26  RH   marked RH
  2  1     F3    LF        20  LF
  2  1     A5    LH        15  RH   other hand
  2  1.25  G5    RH        49  RH!
  2  1.5   F5    LH        65  RH   other hand
  2  1.75  E5    RH        97  RH!
  2  2     D5    LH        63  RH   other hand
  2  3     G3    LF        19  RF   other foot
  2  3     B4    LH        26  LH
  3  1     G3    LF        40  RF   other foot
  3  1     G4    RF        18  LH   pedal for baton
  3  1     C5    LH        21  RH   other hand
  3  1     E5    RH        10  RH!
  3  3     A4    LH        10  LH
  3  3     D5    RH        10  RH
  3  3     F5    -          -  RH!  UNPLAYABLE: no limb is free within reach
  4  1     C3    LF        22  LF
  4  1     E4    RF        18  LH   pedal for baton
  4  1     C5    RH        21  RH

                effort  unplayable
old split          511           4
new assignment     655           1
Unplayable notes add no effort, so playing more of them can raise the score.

Too demanding:
  bar 3: 1 unplayable note
