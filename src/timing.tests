expect read_beat("1") == Offset { beats: 0, parts: 0, whole: 1 }
expect read_beat("2.05") == Offset { beats: 1, parts: 5, whole: 100 }
expect read_beat("3+2/3") == Offset { beats: 2, parts: 2, whole: 3 }

test "other texts aren't beats" {
  text = each("", "0", "0.5", "-1", "+1", "1.", ".5", "1+1", "1+1/0", "1+3/3", "1/2", "1.5+1/4")
  expect read_beat(text) is none
}

fn ms(timeline: Timeline, bar: Bar, beat: Str) -> Size? {
  timeline.times([(bar, read_beat(beat) else panic("that's a beat"))])[0]
}

test "time runs on through changes of tempo and meter, given in any order" {
  tempos = Map.of_pairs<Bar, Tempo>([(4, 30), (0, 120)])
  timeline = Timeline(tempos, Map.of_pairs<Bar, Meter>([(2, 3), (4, 2)]))
  expect ms(timeline, 1, "1") == 2000 and ms(timeline, 1, "4.5") == 3750
  expect ms(timeline, 2, "1+1/3") == 4166 and ms(timeline, 3, "1") == 5500
  expect ms(timeline, 4, "2") == 9000 and ms(timeline, 5, "1") == 11_000
  expect ms(timeline, 2, "4") is none and ms(timeline, 4, "3") is none
}

test "no tempo, meter or bar overflows" (tempo: Tempo, meter: Meter, bar: Bar, offset: Offset) {
  timeline =
    Timeline(Map.of_pairs<Bar, Tempo>([(0, tempo)]), Map.of_pairs<Bar, Meter>([(0, meter)]))
  expect (timeline.times([(bar, offset)])[0] is none) == (offset.beats >= meter)
}

test "the latest and finest beat has its exact time" {
  timeline = Timeline(Map.of_pairs<Bar, Tempo>([(0, 1)]), Map.of_pairs<Bar, Meter>([(0, 999)]))
  expect ms(timeline, 999_999, "999+4294967294/4294967295") == 999_000_000 * 60_000 - 1
}
