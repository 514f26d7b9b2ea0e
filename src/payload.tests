// "abc", "de" and "fghi", from two batches that hold other bytes too.
fn sample_fragments() -> List<Fragment> {
  first = Frozen.of(copy "..abc..de".bytes)
  second = Frozen.of(copy "fghi..".bytes)
  [
    Fragment { batch: first, start: 2, size: 3 },
    Fragment { batch: first, start: 7, size: 2 },
    Fragment { batch: second, start: 0, size: 4 },
  ]
}

fn Payload.shown(self) -> Text { @slices().map(slice => slice.utf8_lossy()).join("|") }

test "a payload has a slice for each fragment" {
  expect Payload.of(sample_fragments(), 9).shown() == "abc|de|fghi"
  expect Payload.of([], 0).slices().count() == 0
}

test "a cut may fall inside a fragment or between two" {
  fragments = sample_fragments()
  var rest = Payload.of(fragments, 9)
  expect rest.cut_front(1).shown() == "a"
  expect rest.cut_front(2).shown() == "bc"
  expect rest.cut_front(3).shown() == "de|f"
  expect rest.shown() == "ghi"
}

test "no two cuts lose a byte or leave an empty slice" {
  fragments = sample_fragments()
  first = each(0..=9)
  second = each(first..=9)
  var rest = Payload.of(fragments, 9)
  front = rest.cut_front(first)
  middle = rest.cut_front(second - first)
  all = "abcdefghi"
  for (part, expected) in [
    (front, all[..first]),
    (middle, all[first..second]),
    (rest, all[second..]),
  ] {
    expect part.shown().replace("|", "") == expected and part.size == expected.size
    expect part.slices().all(slice => not slice.is_empty())
  }
}
