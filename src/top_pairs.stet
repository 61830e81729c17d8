// Finds the pairs of slots that have the most people in common, without the whole overlap table.
import parallel
import ./bit_rows { BitRows }
import ./market { Market }
import ./plain_count {
  overlap_is_mutual, overlap_is_within_audience, total_weight, total_weight_is_plain, weight_in_row,
  weight_in_row_is_plain,
}

pub data Pair { first: Size, second: Size, people: Int }

// The pair is of two slots in order, and has the plain count of their overlap.
pub spec fn Pair.is_true(self, market: Market) -> Bool {
  @first < @second < market.slots.size and @people == market.overlap(@first, @second)
}

// This is the order of the list: the most people first, and then by the slots.
spec fn Pair.is_ahead_of(self, other: Pair) -> Bool {
  @people > other.people
    or (@people == other.people and (@first, @second) < (other.first, other.second))
}

// The pair is in the list, or else the list is full of pairs that are ahead of it.
spec fn is_accounted_for(pair: Pair, list: [Pair], count: Int) -> Bool {
  list.has(pair) or (list.size == count and every listed in list { listed.is_ahead_of(pair) })
}

spec fn is_ranked(list: [Pair]) -> Bool {
  every j in 0..list.size {
    every i in 0..j { list[i].is_ahead_of(list[j]) }
  }
}

// Returns up to `count` pairs that have people in common, largest first. Ties are in the order of
// the slots. `audiences` has the number of people who saw each slot.
pub fn largest(market: Market, audiences: [Int], count: Int) -> List<Pair> {
  proved require market.has_audiences(audiences), count >= 0
  claim every pair in result { pair.is_true(market) and pair.people > 0 }
  claim result.size <= count and is_ranked(result)

  // No pair is wrongly ruled out.
  claim every pair: Pair {
    if pair.is_true(market) and pair.people > 0 { is_accounted_for(pair, result, count) }
  }

  by_size = List.filled_by(audiences.size, slot => slot).sorted_by(slot => audiences[slot])

  // The pairs among a few large slots set a floor, which rules out every slot that's smaller.
  large = by_size.last_items(trial_slots + 2 * count.isqrt())
  prove are_different_slots(by_size, market)
    and every slot in 0..audiences.size { by_size.has(slot) }
  trial = largest_among(market, audiences, in_order(large, proof_only(market)), count, floor: 1)
  if large.size == by_size.size { return trial }
  floor = if trial.size == count { trial.last()?.people else 1 } else { 1 }

  slots = slots_with_at_least(audiences, floor)
  pairs = largest_among(market, audiences, slots, count, floor)
  proof small_slots_have_small_overlaps(market, audiences, slots, floor)
  proof if floor > 1 { list_is_full(trial, pairs, count) }
  pairs
}

spec fn are_different_slots(slots: [Int], market: Market) -> Bool {
  slots.all_distinct(slot => slot) and every slot in slots { 0 <= slot < market.slots.size }
}

spec fn are_slots_in_order(slots: [Int], slot_count: Int) -> Bool {
  slots.strictly_sorted((a, b) => a < b) and every slot in slots { 0 <= slot < slot_count }
}

fn in_order(slots: [Int], market: ProofOnly<Market>) -> List<Int> {
  proved require are_different_slots(slots, market)
  claim are_slots_in_order(result, market.slots.size) and every slot in slots { result.has(slot) }

  slots.sorted()
}

fn slots_with_at_least(audiences: [Int], people: Int) -> List<Int> {
  claim are_slots_in_order(result, audiences.size)
  claim every slot, audience in audiences {
    if audience >= people { result.has(slot) }
  }

  List.filled_by(audiences.size, slot => slot).filter(slot => audiences[slot] >= people)
}

spec fn Pair.is_among(self, market: Market, slots: [Int], floor: Int) -> Bool {
  @is_true(market) and @people >= floor and slots.has(@first) and slots.has(@second)
}

proof fn small_slots_have_small_overlaps(
  market: Market,
  audiences: [Int],
  slots: [Int],
  floor: Int,
) {
  require market.has_audiences(audiences)
  require every slot, audience in audiences {
    if audience >= floor { slots.has(slot) }
  }

  claim every pair: Pair {
    if pair.is_true(market) and pair.people >= floor { pair.is_among(market, slots, floor) }
  } by {
    overlap_is_within_audience(
      market.weights,
      market.viewers(pair.first),
      market.viewers(pair.second),
    )
    overlap_is_within_audience(
      market.weights,
      market.viewers(pair.second),
      market.viewers(pair.first),
    )
  }
}

proof fn list_is_full(trial: [Pair], list: [Pair], count: Int) {
  require trial.size == count, is_ranked(trial), list.size <= count
  require every pair in trial { is_accounted_for(pair, list, count) }
  claim list.size == count

  if list.size < count { pigeonhole(trial, pair => pair, list) }
}

const trial_slots = 96

// The floor can rise after each batch of this many slots.
const batch_slots = 512

// Returns the same for the pairs of these slots, which are in order, that have at least `floor`
// people in common.
fn largest_among(
  market: Market,
  audiences: [Int],
  slots: [Int],
  count: Int,
  floor: Int,
) -> List<Pair> {
  proved require market.has_audiences(audiences),
    are_slots_in_order(slots, market.slots.size),
    count >= 0
  claim every pair in result { pair.is_among(market, slots, floor) }
  claim result.size <= count and is_ranked(result)
  claim every pair: Pair {
    if pair.is_among(market, slots, floor) { is_accounted_for(pair, result, count) }
  }

  rows = BitRows.of(market, slots)
  var leaders = Leaders { count }
  var start: Size = 0
  while start < slots.size {
    invariant are_leaders_before(leaders.pairs(), count, market, slots, floor, start)

    least = leaders.least() else floor
    found = parallel.filled_by(min(batch_slots, slots.size - start), index => {
      pairs_from(market, audiences, rows, slots, start + index, least)
    })

    for index, pairs in found {
      invariant are_leaders_before(leaders.pairs(), count, market, slots, floor, start + index)
      invariant every pair: Pair {
        if floor <= pair.people < least { is_accounted_for(pair, leaders.pairs(), count) }
      }

      leaders.offer_all(pairs)
    }

    start += found.size
  }

  leaders.ranked()
}

// These are the best of the pairs whose first slot is in a row before `row`.
spec fn are_leaders_before(
  kept: [Pair],
  count: Int,
  market: Market,
  slots: [Int],
  floor: Int,
  row: Int,
) -> Bool {
  next = slots.get(row) else market.slots.size
  (every pair in kept { pair.is_among(market, slots, floor) and pair.first < next })
    and every pair: Pair {
      if pair.is_among(market, slots, floor) and pair.first < next {
        is_accounted_for(pair, kept, count)
      }
    }
}

// The best `count` pairs so far. The heap's first pair is the weakest of them.
type Leaders { count: Int, kept: Heap<Pair> = Heap() }
  claim @kept.size <= @count and is_heap(@kept.items(), ranks_below)
  claim @kept.items().all_distinct(pair => pair)

spec fn Leaders.pairs(self) -> [Pair] { @kept.items() }

// It has only taken pairs from `offered`, and each pair that it has left out is behind a full list.
spec fn Leaders.follow(self, earlier: Leaders, offered: [Pair]) -> Bool {
  @count == earlier.count
    and (every pair in @pairs() { earlier.pairs().has(pair) or offered.has(pair) })
    and every pair: Pair {
      if offered.has(pair) or is_accounted_for(pair, earlier.pairs(), @count) {
        is_accounted_for(pair, @pairs(), @count)
      }
    }
}

// Returns the fewest people that a pair needs to get in, or none if there's still room.
fn Leaders.least(self) -> Int? {
  claim if result is some(least) {
    @kept.size == @count
      and @pairs().any(pair => pair.people == least)
      and every pair in @pairs() { pair.people >= least }
  }

  if @kept.size == @count { @kept.peek()?.people } else { none }
}

fn Leaders.offer_all(edit self, pairs: [Pair]) {
  proved require pairs.all_distinct(pair => pair), every pair in pairs { not @pairs().has(pair) }
  claim @follow(old self, pairs)

  for pair in pairs { @offer(pair) }
}

inline fn Leaders.offer(edit self, pair: Pair) {
  proved require not @pairs().has(pair)
  claim @follow(old self, [pair])

  proof weakest_is_first(@pairs())
  if @kept.size < @count {
    @kept.push(pair, ranks_below)
  } else if @kept.peek() is some(weakest) and ranks_below(weakest, pair) {
    _ = @kept.replace_first(pair, ranks_below)
  }
}

fn Leaders.ranked(self) -> List<Pair> {
  claim is_ranked(result) and result.size == @kept.size
  claim every pair: Pair { result.has(pair) == @pairs().has(pair) }

  @kept.unordered().sorted_by(pair => rank(pair))
}

proof fn weakest_is_first(heap: [Pair]) {
  require is_heap(heap, ranks_below)
  claim every i in 0..heap.size { not ranks_below(heap[i], heap[0]) }
}

fn rank(pair: Pair) -> (Int, Size, Size) { (-pair.people, pair.first, pair.second) }

fn ranks_below(a: Pair, b: Pair) -> Bool {
  (a.people, b.first, b.second) < (b.people, a.first, a.second)
}

// Returns the pairs of this row's slot and a later one that have at least `floor` people in common.
fn pairs_from(
  market: Market,
  audiences: [Int],
  rows: BitRows,
  slots: [Int],
  row: Size,
  floor: Int,
) -> List<Pair> {
  proved require market.has_audiences(audiences), are_slots_in_order(slots, market.slots.size)
  proved require rows.weights == market.weights, rows.viewers == market.viewers_of(slots)
  claim result.all_distinct(pair => pair)
  claim every pair: Pair {
    result.has(pair) == (pair.first == slots[row] and pair.is_among(market, slots, floor))
  }

  people = overlaps_from(market, audiences, rows, slots, row, floor) else return []
  prove every slot in slots { slot <= slots[slots.size - 1] }
  var pairs = List<Pair>()
  for other in row + 1..slots.size {
    invariant pairs.all_distinct(pair => pair)
    invariant every pair: Pair {
      pairs.has(pair)
        == (pair.first == slots[row]
          and pair.is_among(market, slots, floor)
          and pair.second <= slots[other - 1])
    }

    if people[other] >= floor {
      pairs.push(Pair { first: slots[row], second: slots[other], people: people[other] })
    }
  }

  pairs
}

// Returns this row's overlap with each later one, or gives up if none can come to `floor`.
fn overlaps_from(
  market: Market,
  audiences: [Int],
  rows: BitRows,
  slots: [Int],
  row: Size,
  floor: Int,
) -> List<Int>? {
  proved require market.has_audiences(audiences)
  proved require rows.weights == market.weights, rows.viewers == market.viewers_of(slots)
  claim every other in row + 1..slots.size {
    if result is some(counts) {
      counts.get(other) == market.overlap(slots[row], slots[other])
    } else {
      market.overlap(slots[row], slots[other]) < floor
    }
  }

  slot = slots[row]
  viewers = market.slots[slot].viewers.unpack()
  var people = List.filled(slots.size, 0), uncounted = audiences[slot], done: Size = 0
  proof total_weight_is_plain(market.weights, viewers)
  prove every other in row + 1..slots.size {
    market.overlap(slot, slots[other])
      == weight_in_row(market.weights, viewers, rows.viewers[other])
  } by {
    weight_in_row_is_plain(market.weights, viewers, rows.viewers[other])
  }

  while done < viewers.size {
    invariant done <= viewers.size and uncounted == total_weight(market.weights, viewers[done..])
    invariant every other in row + 1..slots.size {
      people[other] == weight_in_row(market.weights, viewers[..done], rows.viewers[other])
    }

    // A pair can gain no more than the people who are still to be counted.
    prove every other in row + 1..slots.size {
      market.overlap(slot, slots[other]) <= people[other] + uncounted
    }

    needed = floor - most(people[row + 1..])
    if uncounted < needed { return none }

    start = done
    while done < viewers.size and (uncounted >= needed or done < start + fewest_to_count) {
      invariant start <= done <= viewers.size
        and uncounted == total_weight(market.weights, viewers[done..])

      uncounted -= market.weights[viewers[done]]
      done += 1
    }

    rows.add_people(viewers[start..done], row + 1, edit people)
  }

  people
}

// Fewer members than this aren't worth an intersection of their own.
const fewest_to_count = 64

simd fn most(people: [Int]) -> Int {
  claim every count in people { count <= result }

  var largest_so_far = 0
  for count in people { largest_so_far = max(largest_so_far, count) }
  largest_so_far
}
