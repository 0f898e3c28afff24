// Draws from a range of numbers that may be too large to list.
import random { Rng }

// Returns the wanted numbers below count, in order. If there are more than the limit, it returns
// that many, and each is as likely as any other.
pub fn draw(count: Size, limit: Size?, edit rng: Rng, is_wanted: fn(Size) -> Bool) -> List<Size> {
  claim every number in result { number < count and is_wanted(number) }
  claim every i in 1..result.size { result[i - 1] < result[i] }
  claim if limit is some(most) { result.size <= most }

  // A wanted number is only left out if the limit was reached.
  claim limit == result.size or every number in 0..count {
    if is_wanted(number) { result.has(number) }
  }

  var drawn = List<Size>()
  if limit is some(most) and most < count {
    // This is a Fisher-Yates shuffle that only stores the places whose number has changed.
    var moved = Map<Size, Size>()
    spec var places = range_list(0, count)  // Where each number is in the shuffle.
    for place in 0..count {
      // The numbers from this place on are just those not yet looked at, and each is there once.
      invariant every at in place..count {
        0 <= (moved.get(at) else at) < count and places[moved.get(at) else at] == at
      }

      invariant every number in 0..count {
        if places[number] >= place {
          places[number] < count and (moved.get(places[number]) else places[number]) == number
        } else {
          not is_wanted(number) or drawn.has(number)
        }
      }

      invariant every number in drawn {
        number < count and is_wanted(number) and places[number] < place
      }

      invariant every i in 0..drawn.size {
        every j in 0..i { drawn[j] != drawn[i] }
      }

      if drawn.size == most { break }
      other = place + rng.below(count - place)
      number = moved.get(other) else other
      spec places =
        places.with_item_at(moved.get(place) else place, other).with_item_at(number, place)
      moved[other] = moved.get(place) else place
      if is_wanted(number) { drawn.push(number) }
    }

    drawn.sort()
  } else {
    for number in 0..count {
      if is_wanted(number) { drawn.push(number) }
    }
  }

  drawn
}
