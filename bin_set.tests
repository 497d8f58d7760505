// These are on both sides of a word's edge, at each end of the set.
const bins = [0, 1, 63, 64, 65, bin_count - 65, bin_count - 64, bin_count - 1]

type Pick = Int where 0 <= it < 8
type Change = add(Pick) | remove(Pick)

test "it agrees with a plain list" (changes: List<Change>) {
  var set = BinSet.new(), members = List<Int>()
  for change in changes {
    match change {
      :add(pick) => {
        set.add(bins[pick])
        members.push(bins[pick])
      }
      :remove(pick) => {
        set.remove(bins[pick])
        members.retain(bin => bin != bins[pick])
      }
    }

    for bin in bins {
      expect set.first_after(bin) == members.filter(member => member > bin).min()
    }
  }
}
