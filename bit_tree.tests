const limit = 1 << 27

// These are on both sides of a word's edge at every level.
const numbers = [0, 1, 63, 64, 65, 4095, 4096, 262_143, 262_144, (1 << 24) - 1, 1 << 24, limit]

type Pick = Int where 0 <= it < 12
type Change = add(Pick) | remove(Pick)

test "it agrees with a plain list" (changes: List<Change>) {
  var tree = BitTree.new(limit), members = List<Int>()
  for change in changes {
    match change {
      :add(pick) => {
        tree.add(numbers[pick])
        members.push(numbers[pick])
      }
      :remove(pick) => {
        tree.remove(numbers[pick])
        members.retain(n => n != numbers[pick])
      }
    }

    for n in numbers {
      expect tree.has(n) == members.has(n)
      expect tree.last_before(n) == members.filter(member => member < n).max()
    }
  }
}

test "a number past the limit isn't a member" {
  expect not BitTree.new(10).has(each(11, 64, 1 << 50))
}
