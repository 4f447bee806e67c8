// Shares out whole units in proportion, and loses none of them to rounding.
import ./grid { cell_count }
import ./stock { capacity }

pub type Wish = Int where 0 <= it <= capacity

// Nobody gets more than they wish for, so if there's enough to go round, the rest is left over.
pub fn share_out(available: stock.Units, wishes: [Wish]) -> List<Int> {
  proved require wishes.size <= cell_count
  claim result.size == wishes.size and result.sum() == min(available, wishes.sum())
  claim every i in 0..wishes.size { 0 <= result[i] <= wishes[i] }

  wished = wishes.sum()
  if wished <= available { return wishes }

  var shares = List<Int>(), carry = 0
  for wish in wishes {
    due = available * wish + carry
    shares.push(due / wished)
    carry = due % wished
  }

  shares
}
