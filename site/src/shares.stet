// Shares out whole units in proportion, and loses none of them to rounding.
import ./grid { cell_count }
import ./stock { capacity }

pub type Wish = Int where 0 <= it <= capacity

// Nobody gets more than they wish for, so if there's enough to go round, the rest is left over.
pub fn share_out(available: stock.Units, wishes: [Wish]) -> List<Wish> {
  proved require wishes.size <= cell_count
  claim result.size == wishes.size and result.sum() == min(available, wishes.sum())
  claim every i in 0..wishes.size { result[i] <= wishes[i] }

  wished = wishes.sum()
  if wished <= available { return wishes }

  var shares = List<Wish>(), carry = 0
  for index, wish in wishes {
    invariant 0 <= carry < wished
    invariant shares.sum() * wished + carry == available * wishes[..index].sum()

    due = available * wish + carry
    shares.push(due / wished)
    carry = due % wished
  }

  shares
}
