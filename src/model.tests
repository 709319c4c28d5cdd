// A slow model of the spec, which calls none of the program's code, and small appeals to try it on.
import ./rules { Appeal, Condition, Gift, Pledge }

// With so few donors, funds and amounts, pledges often depend on each other.
pub type Who = Int where 0 <= it <= 3
pub type Where = Int where 0 <= it <= 1
pub type Amount = Int where 1 <= it <= 4
pub type Goal = Int where 1 <= it <= 12
pub type Wish = reaches(Where, Goal) | trustees(Amount) | gives(Who)
pub data SmallPledge { donor: Who, fund: Where, cents: Amount, wish: Wish }
pub data SmallGift { donor: Who?, fund: Where, cents: Amount }
pub type SmallPledges = List<SmallPledge> where it.size <= 6
pub type SmallGifts = List<SmallGift> where it.size <= 3

pub const trustees: List<Int> = [0, 1, 2]

pub fn SmallGift.gift(self) -> Gift { Gift { donor: @donor, fund: @fund, cents: @cents } }

// A pledge's id is its position.
pub fn appeal_of(pledges: [SmallPledge], gifts: [SmallGift]) -> Appeal {
  var appeal = Appeal { trustees: Set.of(trustees) }
  for id, small in pledges {
    condition: Condition = match small.wish {
      :reaches(fund, goal) => :fund_reaches(fund, goal)
      :trustees(count) => :trustees_give(count)
      :gives(donor) => :donor_gives(donor)
    }

    appeal.pledges.push(
      Pledge { id, donor: small.donor, fund: small.fund, cents: small.cents, condition }
    )
  }

  for small in gifts { appeal.record(small.gift()) }
  appeal
}

pub data World { pledges: List<Pledge>, gifts: List<Gift> }

pub fn world_of(pledges: [SmallPledge], gifts: [SmallGift]) -> World {
  World { pledges: appeal_of(pledges, []).pledges, gifts: gifts.map(small => small.gift()) }
}

// Whether the gifts, and the pledges with these ids other than this one, meet its condition.
fn World.others_meet(self, ids: [Int], pledge: Pledge) -> Bool {
  given = @gifts + @pledges
    .filter(other => ids.has(other.id) and other.id != pledge.id)
    .map(other => Gift { donor: other.donor, fund: other.fund, cents: other.cents })

  match pledge.condition {
    :fund_reaches(fund, cents) =>
      given.filter(gift => gift.fund == fund).sum(gift => Int(gift.cents)) >= cents
    :trustees_give(count) => trustees.count(who => given.any(gift => gift.donor == who)) >= count
    :donor_gives(who) => given.any(gift => gift.donor == who)
  }
}

// The ids of the pledges that fall due, in ascending order.
pub fn World.due(self) -> List<Int> {
  var due = List<Int>()
  while @pledges.first_where(each => not due.has(each.id) and @others_meet(due, each))?.id
    is some(id) {
    due.push(id)
  }

  due.sorted()
}
