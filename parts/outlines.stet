// What's known of a run of keys without reading them.
import ./tries { Direction }

// It `rises` if some key is above the one before it, and `falls` if some key is below.
pub data Outline { first: Int, last: Int, rises: Bool, falls: Bool }

// Returns the outline of keys that are in order, in one direction or the other.
pub fn Outline.sorted(first: Int, last: Int) -> Outline {
  Outline { first, last, rises: first < last, falls: first > last }
}

pub fn Outline.running(direction: Direction, lowest: Int, highest: Int) -> Outline {
  match direction {
    :ascending => Outline.sorted(lowest, highest)
    :descending => Outline.sorted(highest, lowest)
  }
}

pub fn Outline.first_key(self) -> Outline { Outline.sorted(@first, @first) }

pub fn Outline.last_key(self) -> Outline { Outline.sorted(@last, @last) }

// Returns the outline of these keys followed by the next.
pub fn Outline.then(self, next: Outline) -> Outline {
  Outline {
    first: @first,
    last: next.last,
    rises: @rises | next.rises | (@last < next.first),
    falls: @falls | next.falls | (@last > next.first),
  }
}

pub fn Outline.is_sorted(self, direction: Direction) -> Bool {
  if direction is :ascending { not @falls } else { not @rises }
}
