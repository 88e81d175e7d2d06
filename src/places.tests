import random
import ./arrays { Array }

const word_count = 5

fn observe_call(edit places: Places, words: [Int], items: [Int]) {
  var array = Array(items)
  array.open_version()
  places.observe(words, array.view(0, is_old: true))
}

test "a word that leaves its group may be the one that stays at the place" {
  var places = Places(3)
  observe_call(edit places, [1, 7, 7], [4, 7])
  expect places.has_held(0, 1) and places.has_held(0, 2)
  observe_call(edit places, [0, 7, 4], [4, 7])
  expect not places.has_held(0, 1) and places.has_held(0, 2)
}

// The numbers are few and the calls are alike, so that words are often equal and candidates last.
test "it knows just which pairs held, however the calls are shared out and merged" (seed: Int) {
  var rng = random.new(seed), parts = List.filled(3, Places(word_count))
  var words = List.filled_by(word_count, _ => rng.below(2))
  var items = List.filled_by(2, _ => rng.below(2)), calls = List<(List<Int>, List<Int>)>()
  for _ in 0..rng.below(7) {
    words[rng.below(word_count)] = rng.between(-1, 2)
    if rng.chance(0.3) { items[rng.below(2)] = rng.between(-1, 2) }
    observe_call(edit parts[rng.below(3)], words, items)
    calls.push((words, items))
  }

  var merged = Places(word_count)
  for part in parts { merged.merge(part) }
  for index in 0..word_count {
    for word in 0..word_count {
      expect merged.has_held(index, word)
        == calls.all(((seen, array)) => array.get(seen[index]) == seen[word])
    }
  }
}
