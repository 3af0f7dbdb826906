// Chooses the parties for one sheet, and where each of them stands.
import ./deals { Obligation }
import ./grids { Seat, pitch }

// Each party's seat, by its position in the deal.
pub type Seating = Map<Size, Seat>

// Starts with the first waiting obligation, and keeps adding whoever has most to do with the
// parties so far. If nobody has, another obligation starts a group of its own.
pub fn choose_parties(waiting: [Obligation], seat_count: Size) -> List<Size> {
  var chosen = List<Size>()
  while chosen.size < seat_count {
    if closest_outsider(waiting, chosen) is some(party) {
      chosen.push(party)
    } else {
      if chosen.size + 2 > seat_count { break }
      next = waiting.first_where(obligation => not chosen.has(obligation.from)) else break
      chosen.extend([next.from, next.to])
    }
  }

  chosen
}

fn closest_outsider(waiting: [Obligation], chosen: [Size]) -> Size? {
  var ties = Map<Size, Int>()
  for obligation in waiting {
    has_from = chosen.has(obligation.from)
    if has_from != chosen.has(obligation.to) {
      ties.increment(if has_from { obligation.to } else { obligation.from })
    }
  }

  ties.entry_list().min_by(entry => -entry.value)?.key
}

// Seats the parties so that their lines are short. A party stays where it was in `earlier` unless
// moving helps, since the reader will look for it there first.
pub fn arrange(parties: [Size], waiting: [Obligation], seats: [Seat], earlier: Seating) -> Seating {
  require parties.size <= seats.size

  var ties = Map<(Size, Size), Int>()
  for Obligation { from, to, .. } in waiting {
    if parties.has(from) and parties.has(to) { ties.increment((min(from, to), max(from, to))) }
  }

  // Swapping gets stuck short of the best seating, so it's tried from several starts.
  tries = List.filled_by(seats.size, shift => {
    start = List.filled_by(seats.size, index => parties.get((index + shift) % seats.size))
    improved(start, seats, seating => cost(seating, ties, seats, earlier))
  })

  tries.min_by(seating => cost(seating, ties, seats, earlier)) else panic("every paper has seats")
}

// Swaps two seats' occupants for as long as that lowers the cost.
fn improved(
  take occupants: List<Size?>,
  seats: [Seat],
  cost_of: fn(Seating) -> (Int, Int),
) -> Seating {
  var best = cost_of(seating_of(occupants, seats))
  loop {
    before = best
    for i in 0..seats.size {
      for j in 0..i {
        if occupants[i] == occupants[j] { continue }
        occupants.swap(i, j)
        tried = cost_of(seating_of(occupants, seats))
        if tried < best { best = tried } else { occupants.swap(i, j) }
      }
    }

    if best == before { return seating_of(occupants, seats) }
  }
}

fn seating_of(occupants: [Size?], seats: [Seat]) -> Seating {
  var seating = Seating()
  for index, occupant in occupants {
    if occupant is some(party) { seating[party] = seats[index] }
  }

  seating
}

// Moving a party is as bad as making one line this much longer.
const moving_cost = 3 * pitch

// Ties are settled by the distance from the middle of the sheet, where lines have most room.
fn cost(
  seating: Seating,
  ties: Map<(Size, Size), Int>,
  seats: [Seat],
  earlier: Seating,
) -> (Int, Int) {
  middle = seats[(seats.size - 1) / 2].corner
  var total = 0, spread = 0
  for (a, b), count in ties { total += count * distance(seating, a, b) }
  for party, seat in seating {
    if earlier.get(party) is some(before) and before != seat { total += moving_cost }
    spread += seat.corner.distance_to(middle)
  }

  (total, spread)
}

pub fn distance(seating: Seating, a: Size, b: Size) -> Int {
  seating[a].corner.distance_to(seating[b].corner)
}
