# A short air, with a quick run, full chords and one bar that asks too much.
tempo 112
beats 3

1 1    C3 E4 C5
1 2    G4 E5
1 3    G3 G5:RH

2 1    F3 A5
2 1.25 G5
2 1.5  F5
2 1.75 E5
2 2    D5
2 3    G3 B4

3 1    G3 G4 C5 E5
3 3    A4 D5 F5

4 1    C3 E4 C5
