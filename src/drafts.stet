// Proposes sets of slots that reach people together, though no one of them looks good alone.
//
// A draft starts from a seed slot, and fills the budget by credit per price. An exposure earns more
// credit the nearer it brings someone to having enough, so a draft follows its own slots' viewers.
// Members who are out of reach earn none, since they'd only lead it astray.
import parallel
import ./audience { block_members }
import ./catalog { Catalog, Offer }
import ./market { Member }
import ./plan { Plan, Score }
import ./prospects { Prospects }
import ./purchase { Move }

// The last exposure that someone needs earns their weight, and each one before it this share of
// the next. Neither share is the better in every market, so each seed is tried with both.
const discounts = [0.5, 0.25]

// This is fixed so that the number of cores can't change the plan.
const seeds_at_once = 4

// How many of the drafts are worth improving by swaps, which is slower than drafting.
const finalists = 4

// Drafting stops after about as much work as this many passes over all of the sightings. A small
// market gets as much as one with `least_sightings`, which takes a fraction of a second.
const passes = 12
const least_sightings = 30_000_000

// Returns the best drafts, each as the slots to add to the bookings.
pub fn best(catalog: Catalog, booked: Plan) -> List<List<Size>> {
  prospects = Prospects(catalog, booked)
  if prospects.members.is_empty() { return [] }

  blanks =
    parallel.map(discounts, discount => Drafter(catalog, booked, prospects.members, discount))
  var seeds = blanks[0].seeds(catalog), drafts = List<Draft>()
  var starts: List<List<Size>> = [prospects.slots_for_heaviest]
  var effort = Effort(booked)
  while effort.left > 0 and not seeds.is_empty() {
    while starts.size < seeds_at_once and seeds.pop() is some(seed) { starts.push([seed]) }
    batch = parallel.filled_by(starts.size * blanks.size, number => {
      (copy blanks[number % blanks.size]).draft(catalog, starts[number / blanks.size])
    })

    // A slot that's in one draft would mostly lead to that draft again.
    drafted = Set.of(batch.flat_map(draft => draft.slots))
    seeds.retain(seed => not drafted.has(seed))
    for draft in batch { effort.spend(booked, draft) }
    drafts.append(batch)
    starts.clear()
  }

  drafts.sort_with((a, b) => a.score.beats(b.score))
  drafts.dedup_by(draft => draft.score)
  drafts.first_items(finalists).map(draft => draft.slots)
}

type Draft { slots: List<Size>, score: Score }

// Work is counted in sightings read, and not by the clock, so that every run gives the same plan.
type Effort { left: Int, sightings_per_member: Int }

fn Effort.new(booked: Plan) -> Effort {
  sightings = booked.purchase.slots.sum(slot => slot.viewers.member_count())
  Effort {
    left: passes * max(sightings, least_sightings),
    sightings_per_member: sightings.ceil_div(booked.tally.weights.size),
  }
}

// A draft copies the tally. For each slot that it adds, it reads the sightings of each viewer, and
// does about ten sightings' work on each viewer and each slot of the market.
fn Effort.spend(edit self, booked: Plan, draft: Draft) {
  slots = booked.purchase.slots
  viewers = draft.slots.sum(slot => slots[slot].viewers.member_count())
  @left -= booked.tally.weights.size + viewers * @sightings_per_member
  @left -= 10 * (viewers + draft.slots.size * slots.size)
}

type Drafter {
  plan: Plan,
  discount: F64,
  within_reach: List<u64>,  // A bit for each member.
  credits: List<F64>,       // What adding each slot would earn.
  added: List<Size> = [],
}

fn Drafter.new(catalog: Catalog, booked: Plan, prospects: [Member], discount: F64) -> Drafter {
  var within_reach = List.filled(booked.tally.weights.size.round_up(block_members) / 64, u64(0))
  for member in prospects { within_reach[member / 64] |= u64(1) << (member % 64) }

  credits = List.filled(catalog.audiences.size, 0.0)
  var drafter = Drafter { plan: booked, discount, within_reach, credits }
  for times_seen, members in drafter.short_by_times_seen(prospects) {
    drafter.add_credit(catalog, members, drafter.credit_after(times_seen))
  }

  drafter
}

// Returns the credit for a person's next exposure.
fn Drafter.credit_after(self, times_seen: Size) -> F64 {
  short = @plan.tally.exposures - times_seen
  if short > 0 { @discount.powi(short - 1) } else { 0.0 }
}

// Returns those of the members who are short of exposures, in a list for each number of slots seen.
fn Drafter.short_by_times_seen(self, members: [Member]) -> List<List<Member>> {
  var lists = List<List<Member>>()
  for member in members {
    times_seen = Int(@plan.tally.times_seen[member])
    if times_seen >= @plan.tally.exposures { continue }
    while lists.size <= times_seen { lists.push([]) }
    lists[times_seen].push(member)
  }

  lists
}

// Credits each slot with this much for each of these people who saw it.
simd fn Drafter.add_credit(edit self, catalog: Catalog, members: [Member], per_person: F64) {
  if members.is_empty() { return }
  people = catalog.rows.people_in(members)
  for slot, edit credit in @credits { credit += per_person * F64(people[slot]) }
}

// A free slot comes before any other, unless it would earn nothing.
inline fn Drafter.credit_per_price(self, offer: Offer) -> F64 {
  credit = @credits[offer.slot]
  if credit > 0.0 { credit / F64(offer.price.units) } else { 0.0 }
}

// Returns the slots that a draft could start from, with the most promising last.
fn Drafter.seeds(self, catalog: Catalog) -> List<Size> {
  offers = catalog.shelves.flat_map(shelf => shelf.affordable(@plan.purchase))
  offers.sorted_by(offer => @credit_per_price(offer)).map(offer => offer.slot)
}

fn Drafter.draft(take self, catalog: Catalog, start: [Size]) -> Draft {
  for slot in start { @add(catalog, slot) }
  while @best_addition(catalog) is some(slot) { @add(catalog, slot) }
  Draft { slots: @added, score: @plan.score() }
}

fn Drafter.best_addition(self, catalog: Catalog) -> Size? {
  var best: Size? = none
  var best_ratio = 0.0
  for shelf in catalog.shelves {
    for offer in shelf.affordable(@plan.purchase) {
      ratio = @credit_per_price(offer)
      if ratio > best_ratio and not @plan.purchase.is_bought[offer.slot] {
        (best, best_ratio) = (offer.slot, ratio)
      }
    }
  }

  best
}

fn Drafter.add(edit self, catalog: Catalog, slot: Size) {
  helped = @short_by_times_seen(@plan.purchase.slots[slot].viewers.members_in(@within_reach))
  if not @plan.try_move(Move { added: slot }) {
    @credits[slot] = 0.0  // It helps nobody, so any credit was left by rounding.
    return
  }

  @added.push(slot)
  for times_seen, members in helped {
    @add_credit(catalog, members, @credit_after(times_seen + 1) - @credit_after(times_seen))
  }
}
