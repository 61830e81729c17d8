// Finds the pairs of slots that have the most people in common, without the whole overlap table.
import parallel
import ./bit_rows { BitRows }
import ./market { Market }

pub data Pair { first: Size, second: Size, people: Int }

// Returns up to `count` pairs that have people in common, largest first. Ties are in the order of
// the slots. `audiences` has the number of people who saw each slot.
pub fn largest(market: Market, audiences: [Int], count: Int) -> List<Pair> {
  by_size = List.filled_by(audiences.size, slot => slot).sorted_by(slot => audiences[slot])

  // The pairs among a few large slots set a floor, which rules out every slot that's smaller.
  large = by_size.last_items(trial_slots + 2 * count.isqrt())
  trial = largest_among(market, audiences, large.sorted(), count, floor: 1)
  if large.size == by_size.size { return trial }
  floor = if trial.size == count { trial.last()?.people else 1 } else { 1 }

  slots = by_size.filter(slot => audiences[slot] >= floor)
  largest_among(market, audiences, slots.sorted(), count, floor)
}

const trial_slots = 96

// The floor can rise after each batch of this many slots.
const batch_slots = 512

// Returns the same for the pairs of these slots, which are in order, that have at least `floor`
// people in common.
fn largest_among(
  market: Market,
  audiences: [Int],
  slots: [Int],
  count: Int,
  floor: Int,
) -> List<Pair> {
  rows = BitRows.of(market, slots)

  // The heap's first pair is the weakest of those that are kept.
  var kept = Heap<Pair>()
  for start in 0..slots.size by batch_slots {
    least = if kept.size == count { kept.peek()?.people else floor } else { floor }
    found = parallel.filled_by(min(batch_slots, slots.size - start), index => {
      pairs_from(market, audiences, rows, slots, start + index, least)
    })

    for pairs in found {
      for pair in pairs {
        if kept.size < count {
          kept.push(pair, ranks_below)
        } else if kept.peek() is some(weakest) and ranks_below(weakest, pair) {
          _ = kept.replace_first(pair, ranks_below)
        }
      }
    }
  }

  kept.unordered().sorted_by(pair => rank(pair))
}

fn rank(pair: Pair) -> (Int, Size, Size) { (-pair.people, pair.first, pair.second) }

fn ranks_below(a: Pair, b: Pair) -> Bool { rank(a) > rank(b) }

// Returns the pairs of this row's slot and a later one that have at least `floor` people in common.
fn pairs_from(
  market: Market,
  audiences: [Int],
  rows: BitRows,
  slots: [Int],
  row: Size,
  floor: Int,
) -> List<Pair> {
  slot = slots[row]
  viewers = market.slots[slot].viewers.unpack()
  var people = List.filled(slots.size, 0), uncounted = audiences[slot], done: Size = 0
  while done < viewers.size {
    // A pair can gain no more than the people who are still to be counted.
    needed = floor - most(people[row + 1..])
    if uncounted < needed { return [] }

    start = done
    while done < viewers.size and (uncounted >= needed or done < start + fewest_to_count) {
      uncounted -= market.weights[viewers[done]]
      done += 1
    }

    rows.add_people(viewers[start..done], row + 1, edit people)
  }

  var pairs = List<Pair>()
  for other in row + 1..slots.size {
    if people[other] >= floor {
      pairs.push(Pair { first: slot, second: slots[other], people: people[other] })
    }
  }

  pairs
}

// Fewer members than this aren't worth an intersection of their own.
const fewest_to_count = 64

simd fn most(people: [Int]) -> Int {
  var largest_so_far = 0
  for count in people { largest_so_far = max(largest_so_far, count) }
  largest_so_far
}
