// These lie on both sides of the edges of words, at each of four levels.
const spots: List<Int> = [0, 1, 63, 64, 65, 127, 128, 4095, 4096, 4160, 262_143, 262_144, 262_208]

type Spot = Int where 0 <= it < 13
type Step = add(Spot) | remove(Spot)

test "it finds what a search of a plain list finds" (steps: List<Step>) {
  var set = PositionSet.new(262_209), members = List<Int>()
  for step in steps {
    match step {
      :add(spot) => {
        set.add(spots[spot])
        members.push(spots[spot])
      }
      :remove(spot) => {
        set.remove(spots[spot])
        members.retain(member => member != spots[spot])
      }
    }

    for spot in spots {
      expect set.last_up_to(spot) == members.filter(member => member <= spot).max()
    }
  }
}

test "the last position can be a member, whatever the size" {
  size = each(1, 2, 63, 64, 65, 4096, 4097)
  var set = PositionSet.new(size)
  expect set.last_up_to(size - 1) is none
  set.add(size - 1)
  expect set.last_up_to(size - 1) == size - 1
  set.remove(size - 1)
  set.add(0)
  expect set.last_up_to(size - 1) == 0
}
