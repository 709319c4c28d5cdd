// A slow model of the spec, which calls none of the program's code, and small appeals to try it on.
import random
import ./rules { Appeal, Condition, Gift, Pledge }

// With so few donors, funds and amounts, pledges often depend on each other.
pub type Who = Int where 0 <= it <= 3
pub type Where = Int where 0 <= it <= 1
pub type Amount = Int where 1 <= it <= 4
pub const largest_goal = 12
pub type Goal = Int where 1 <= it <= largest_goal
pub type Wish = reaches(Where, Goal) | trustees(Amount) | gives(Who)
pub data SmallPledge { donor: Who, fund: Where, cents: Amount, wish: Wish, is_agreed: Bool }
pub data SmallGift { donor: Who?, fund: Where, cents: Amount }
pub type SmallPledges = List<SmallPledge> where it.size <= 6
pub type SmallGifts = List<SmallGift> where it.size <= 3

pub const trustees: List<Int> = [0, 1, 2]

pub fn SmallGift.gift(self) -> Gift { Gift { donor: @donor, fund: @fund, cents: @cents } }

// A pledge's id is its position.
pub fn appeal_of(pledges: [SmallPledge], gifts: [SmallGift]) -> Appeal {
  var appeal = Appeal { trustees: Set.of(trustees) }
  for id, small in pledges {
    condition: Condition = match small.wish {
      :reaches(fund, goal) => :fund_reaches(fund, goal)
      :trustees(count) => :trustees_give(count)
      :gives(donor) => :donor_gives(donor)
    }

    SmallPledge { donor, fund, cents, is_agreed, .. } = small
    appeal.pledges.push(Pledge { id, donor, fund, cents, condition, is_agreed })
  }

  for small in gifts { appeal.record(small.gift()) }
  appeal
}

// Generated lists are often short, so this makes full ones, in which circles are common.
pub fn crowded(seed: Int) -> SmallPledges {
  var rng = random.new(u64(seed))
  List.filled_by(6, _ => {
    wish: Wish = match rng.below(4) {
      0 => :trustees(1 + rng.below(3))
      1 => :gives(rng.below(4))
      else => :reaches(rng.below(2), 1 + rng.below(8))
    }

    SmallPledge {
      donor: rng.below(4),
      fund: rng.below(2),
      cents: 1 + rng.below(4),
      wish,
      is_agreed: rng.below(3) == 0,
    }
  })
}

pub data World { trustees: List<Int>, pledges: List<Pledge> = [], gifts: List<Gift> = [] }

pub fn world_of(pledges: [SmallPledge], gifts: [SmallGift]) -> World {
  World {
    trustees,
    pledges: appeal_of(pledges, []).pledges,
    gifts: gifts.map(small => small.gift()),
  }
}

pub fn World.pledge(self, id: Int) -> Pledge {
  @pledges.first_where(pledge => pledge.id == id) else panic("no such pledge")
}

pub fn World.with_gift(self, gift: Gift) -> World { World { ..copy self, gifts: @gifts + [gift] } }

// The gifts, and the pledges with these ids other than this one.
pub fn World.given_by_others(self, ids: [Int], pledge: Pledge) -> List<Gift> {
  @gifts + @pledges
    .filter(other => ids.has(other.id) and other.id != pledge.id)
    .map(other => Gift { donor: other.donor, fund: other.fund, cents: other.cents })
}

// The trustees, or the donor, that this pledge waits for and that have given.
pub fn World.givers_for(self, ids: [Int], pledge: Pledge) -> List<Int> {
  awaited: List<Int> = match pledge.condition {
    :fund_reaches(_, _) => []
    :trustees_give(_) => copy @trustees
    :donor_gives(who) => [who]
  }

  awaited.filter(who => @given_by_others(ids, pledge).any(gift => gift.donor == who))
}

fn World.others_meet(self, ids: [Int], pledge: Pledge) -> Bool {
  given = @given_by_others(ids, pledge)
  match pledge.condition {
    :fund_reaches(fund, cents) =>
      given.filter(gift => gift.fund == fund).sum(gift => Int(gift.cents)) >= cents
    :trustees_give(count) => @trustees.count(who => given.any(gift => gift.donor == who)) >= count
    :donor_gives(who) => given.any(gift => gift.donor == who)
  }
}

// Every set of the pledges that aren't due, apart from the empty one.
fn World.waiting_sets(self, due: [Int]) -> List<List<Int>> {
  var sets: List<List<Int>> = [[]]
  for pledge in @pledges {
    if not due.has(pledge.id) { sets += sets.map(ids => ids + [pledge.id]) }
  }

  sets.filter(ids => not ids.is_empty())
}

fn World.stands(self, due: [Int], ids: [Int]) -> Bool {
  ids.all(id => @others_meet(due + ids, @pledge(id)))
}

// A pledge needs nobody's agreement to fall due by itself.
fn World.may_release(self, due: [Int], ids: [Int]) -> Bool {
  (ids.size == 1 or ids.all(id => @pledge(id).is_agreed)) and @stands(due, ids)
}

// The ids of the pledges that fall due, in ascending order.
pub fn World.due(self) -> List<Int> {
  var due = List<Int>()
  loop {
    sets = @waiting_sets(due)
    at = sets.find_where(ids => @may_release(due, ids)) else return due.sorted()
    due += sets[at]
  }
}

// Whether a pledge's condition lost anything when voiding this gift led from here to `later`.
pub fn World.has_lost(self, pledge: Pledge, voided: Gift, later: World) -> Bool {
  (before, after) = (@due(), later.due())
  suspended = before.filter(id => not after.has(id)).map(id => @pledge(id))
  match pledge.condition {
    :fund_reaches(fund, _) => voided.fund == fund or suspended.any(other => other.fund == fund)
    :donor_gives(who) => suspended.any(other => other.donor == who)
    :trustees_give(_) => suspended.any(other => @trustees.has(other.donor))
      or @givers_for(before, pledge).any(who => not later.givers_for(after, pledge).has(who))
  }
}

pub data Wave { ids: List<Int>, is_circle: Bool }

// What falls due next, step by step. Circles go only when no pledge can go by itself.
pub fn World.waves(self, due: [Int]) -> List<Wave> {
  sets = @waiting_sets(due).filter(ids => @may_release(due, ids))
  if sets.is_empty() { return [] }
  is_circle = sets.all(ids => ids.size > 1)
  ids = @pledges
    .map(pledge => pledge.id)
    .filter(id => if is_circle { sets.any(set => set.has(id)) } else { sets.has([id]) })
  [Wave { ids, is_circle }] + @waves(due + ids)
}

// The smallest gift that makes more fall due. No goal is higher than the last one that's tried.
pub fn World.smallest_gift(self, due: [Int], fund: Int, donor: Int?) -> Gift? {
  goals =
    @pledges.map(pledge => if pledge.condition is :fund_reaches(_, goal) { Int(goal) } else { 1 })
  for cents in 1..=max(largest_goal, goals.max() else 1) {
    gift = Gift { donor, fund, cents }
    if not @with_gift(gift).waves(due).is_empty() { return gift }
  }

  none
}

// Whether the second pledge would bring the first one's condition any closer.
pub fn World.waits_on(self, due: [Int], pledge: Pledge, other: Pledge) -> Bool {
  is_new_giver = not @gifts.any(gift => gift.donor == other.donor)
    and not due.any(id => @pledge(id).donor == other.donor)

  match pledge.condition {
    :fund_reaches(fund, _) => other.fund == fund
    :trustees_give(_) => is_new_giver and @trustees.has(other.donor)
    :donor_gives(who) => is_new_giver and other.donor == who
  }
}

fn World.waits_on_all(self, due: [Int], id: Int, ids: [Int]) -> Bool {
  var reached: List<Int> = [id]
  for _ in ids {
    reached = ids.filter(other => {
      reached.has(other) or reached.any(each => @waits_on(due, @pledge(each), @pledge(other)))
    })
  }

  reached.size == ids.size
}

// The groups that wait only on each other, and aren't part of a larger one.
pub fn World.circles(self) -> List<List<Int>> { @circles_after(@due()) }

pub fn World.circles_after(self, due: [Int]) -> List<List<Int>> {
  circles = @waiting_sets(due)
    .filter(ids => @stands(due, ids) and ids.all(id => @waits_on_all(due, id, ids)))
  circles
    .filter(ids => not circles.any(other => other != ids and ids.all(id => other.has(id))))
    .sorted()
}
