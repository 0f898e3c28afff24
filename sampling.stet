// Draws from a range of numbers that may be too large to list.
import random { Rng }

// Returns the wanted numbers below count, in order. If there are more than the limit, it returns
// that many, and each is as likely as any other.
pub fn draw(count: Size, limit: Size?, edit rng: Rng, is_wanted: fn(Size) -> Bool) -> List<Size> {
  var drawn = List<Size>()
  if limit is some(most) and most < count {
    // This is a Fisher-Yates shuffle that only stores the places whose number has changed.
    var moved = Map<Size, Size>()
    for place in 0..count {
      if drawn.size == most { break }
      other = place + rng.below(count - place)
      number = moved.get(other) else other
      moved[other] = moved.get(place) else place
      if is_wanted(number) { drawn.push(number) }
    }

    drawn.sort()
  } else {
    for number in 0..count {
      if is_wanted(number) { drawn.push(number) }
    }
  }

  drawn
}
