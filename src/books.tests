// A model of the whole service: what each write replies, and what it leaves saved. Accounts, funds,
// gifts and pledges have the ids that the server gives them.
import format { Flat }
import json { Json }
import ./model { World }
import ./rules { Gift, Pledge }
import ./wording

pub type Change = withdraw | agree | take_back

// A new pledge's id is ignored.
pub type Action = give(Gift) | enter(Pledge) | change(Change, caller: Int, id: Int)

// `appeal` is a position in `Books.appeals`.
pub data Write { appeal: Int, action: Action }

pub data Released is Json {
  pledge_id: Int,
  donor_id: Int,
  fund_id: Int,
  cents: Int,
  round: Int,
  in_circle: Bool,
  explanation: Text,
}

pub data Outcome { status: Int, released: List<Released> = [] }
pub data Due is Json { release: Flat<Released>, cause: Text, cause_id: Int }

pub data Book { path: Text, funds: List<Int>, world: World, due: List<Due> = [] }

pub fn Book.due_ids(self) -> List<Int> { @due.map(each => each.release.value.pledge_id) }

pub fn Book.gift_cents(self, fund: Int) -> Int {
  @world.gifts.filter(gift => gift.fund == fund).sum(gift => Int(gift.cents))
}

pub fn Book.due_cents(self, fund: Int) -> Int {
  @due.map(each => each.release.value).filter(each => each.fund_id == fund).sum(each => each.cents)
}

// What would fall due in `world`, beyond what has already.
pub fn Book.releases(self, world: World) -> List<Released> {
  var released = List<Released>()
  waves = world.waves(@due_ids())
  for index, wave in waves {
    for id in wave.ids {
      pledge = world.pledge(id)
      released.push(Released {
        pledge_id: id,
        donor_id: pledge.donor,
        fund_id: pledge.fund,
        cents: pledge.cents,
        round: index + 1,
        in_circle: wave.is_circle,
        explanation: wording.explanation(world, @due_ids(), waves[..=index], pledge),
      })
    }
  }

  released
}

fn Book.settle(edit self, status: Int, cause: Str, cause_id: Int) -> Outcome {
  released = @releases(@world)
  @due += released.map(each => Due { release: Flat(each), cause, cause_id })
  Outcome { status, released }
}

fn Book.change(edit self, change: Change, caller: Int, id: Int) -> Outcome {
  at = @world.pledges.find_where(pledge => pledge.id == id) else return Outcome { status: 404 }
  if @world.pledges[at].donor != caller { return Outcome { status: 403 } }
  if @due_ids().has(id) {
    return Outcome { status: if change is :agree { 200 } else { 409 } }
  }

  match change {
    :withdraw => _ = @world.pledges.remove(at)
    :take_back => @world.pledges[at].is_agreed = false
    :agree => {
      @world.pledges[at].is_agreed = true
      return @settle(200, "agreement", id)
    }
  }

  Outcome { status: 204 }
}

pub data Books { appeals: List<Book>, gift_count: Int = 0, pledge_count: Int = 0 }

pub fn Books.apply(edit self, write: Write) -> Outcome {
  edit book = @appeals[write.appeal]
  match write.action {
    :give(gift) => {
      @gift_count += 1
      book.world.gifts.push(gift)
      book.settle(201, "gift", @gift_count)
    }
    :enter(pledge) => {
      if pledge.condition is :trustees_give(count) and count > book.world.trustees.size {
        return Outcome { status: 400 }
      }

      @pledge_count += 1
      book.world.pledges.push(Pledge { ..pledge, id: @pledge_count })
      book.settle(201, "pledge", @pledge_count)
    }
    :change(change, caller, id) => book.change(change, caller, id)
  }
}

// The books after each order of the writes in which they would have these outcomes.
pub fn Books.after_any_order(self, writes: [Write], outcomes: [Outcome]) -> List<Books> {
  if writes.is_empty() { return [copy self] }
  var found = List<Books>()
  for at, first in writes {
    var books = copy self
    if books.apply(first) != outcomes[at] { continue }
    found += books.after_any_order(
      writes[..at] + writes[at + 1..],
      outcomes[..at] + outcomes[at + 1..],
    )
  }

  found
}
