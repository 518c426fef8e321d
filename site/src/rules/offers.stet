// The pairs that a tutor may still be dealt, in a turn or in a pack.
import ./pairs { Pair, Showing }
import ./round { Round }

pub fn pairs_on_offer(round: Round, tutor: Size) -> List<Pair> {
  claim every pair: Pair { result.has(pair) == is_on_offer(round, tutor, pair) }

  originals = round.originals()
  read = pairs_read(round, tutor, originals)
  var pairs = List<Pair>()
  for second in 0..round.essays.size {
    for first in 0..second {
      invariant every found: Pair {
        was_tried = found.second < second or (found.second == second and found.first < first)
        pairs.has(found) == (was_tried and is_on_offer(round, tutor, found))
      }

      pair = Pair { first, second }
      prove read.has((originals[first], originals[second]))
        == round.has_read(Showing { tutor, pair })
      is_new = originals[first] != originals[second]
        and not read.has((originals[first], originals[second]))
      are_examples = round.essays[first].is_example() and round.essays[second].is_example()
      if is_new and round.is_in_play(pair) and not are_examples { pairs.push(pair) }
    }
  }

  pairs
}

// Two examples are never paired, since their grades already say which is the stronger.
pub spec fn is_on_offer(round: Round, tutor: Size, pair: Pair) -> Bool {
  second = round.essays.get(pair.second) else return false
  first = round.essays[pair.first]
  not first.is_set_aside
    and not second.is_set_aside
    and (first.known_grade is none or second.known_grade is none)
    and not round.read_alike(pair.first, pair.second)
    and not round.has_read(Showing { tutor, pair })
}

// The originals of each pair that the tutor has been dealt, both ways round.
fn pairs_read(round: Round, tutor: Size, originals: [Size]) -> Set<(Size, Size)> {
  require originals.size == round.essays.size
  claim every found: (Size, Size) {
    result.has(found) == any seen, _ in round.answers {
      (first, second) = (originals[seen.pair.first], originals[seen.pair.second])
      seen.tutor == tutor and (found == (first, second) or found == (second, first))
    }
  }

  var read = Set<(Size, Size)>()
  for seen, _ in round.answers {
    if seen.tutor != tutor { continue }
    (first, second) = (originals[seen.pair.first], originals[seen.pair.second])
    _ = read.add((first, second))
    _ = read.add((second, first))
  }

  read
}
