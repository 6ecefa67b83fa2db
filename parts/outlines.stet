// What's known of a run of keys without reading them.
import ./tries { Direction }

// It `rises` if some key is above the one before it, and `falls` if some key is below.
pub data Outline { first: Int, last: Int, rises: Bool, falls: Bool }

// Returns the outline of keys that are in order, in one direction or the other.
pub fn Outline.sorted(first: Int, last: Int) -> Outline {
  Outline { first, last, rises: first < last, falls: first > last }
}

pub fn Outline.running(direction: Direction, lowest: Int, highest: Int) -> Outline {
  match direction {
    :ascending => Outline.sorted(lowest, highest)
    :descending => Outline.sorted(highest, lowest)
  }
}

pub fn Outline.first_key(self) -> Outline { Outline.sorted(@first, @first) }

pub fn Outline.last_key(self) -> Outline { Outline.sorted(@last, @last) }

// Returns the outline of these keys followed by the next.
pub fn Outline.then(self, next: Outline) -> Outline {
  Outline {
    first: @first,
    last: next.last,
    rises: @rises | next.rises | (@last < next.first),
    falls: @falls | next.falls | (@last > next.first),
  }
}

// Returns the outline of some pieces, one after another. It stops reading them once it has seen
// both a rise and a fall, which for keys that aren't in order is almost at once.
pub inline fn Outline.of<P>(pieces: [P], outline_of: fn(P) -> Outline) -> Outline {
  var outline = outline_of(pieces[0])
  for piece in pieces[1..] {
    if outline.rises & outline.falls { break }
    outline = outline.then(outline_of(piece))
  }

  Outline { ..outline, last: outline_of(pieces[pieces.size - 1]).last }
}

pub fn Outline.is_sorted(self, direction: Direction) -> Bool {
  if direction is :ascending { not @falls } else { not @rises }
}
