// A model of the whole service: what each write replies, and what it leaves saved. Accounts, funds,
// gifts and pledges have the ids that the server gives them.
import format { Flat }
import json { Json }
import ./model { World }
import ./rules { Cents, Gift, Pledge }
import ./wording

pub type Change = withdraw | agree | take_back

// A new pledge's id is ignored. `amend` is a void whose replacement doesn't mention a donor.
pub type Action =
  | give(Gift)
  | void(id: Int, replacement: Gift?)
  | amend(id: Int, fund: Int, cents: Cents)
  | enter(Pledge)
  | change(Change, caller: Int, id: Int)
  | mark(id: Int)
  | unmark(id: Int)

// `appeal` is a position in `Books.appeals`.
pub data Write { appeal: Int, action: Action }

pub data Released is Json {
  pledge_id: Int,
  donor_id: Int,
  fund_id: Int,
  cents: Int,
  round: Int,
  in_circle: Bool,
  explanation: Text,
  restored: Bool = false,
  already_paid: Bool = false,
}

pub data Outcome { status: Int, released: List<Released> = [], suspended: List<Int> = [] }

// An entry doesn't show `already_paid`.
pub data Due is Json {
  release: Flat<Released>,
  cause: Text,
  cause_id: Int,
  status: Text,
  is_marked: Bool = false,
}

pub data Recorded { id: Int, gift: Gift, is_void: Bool = false, replacement_id: Int? = none }

// `world` has only the gifts that stand.
pub data Book {
  path: Text,
  funds: List<Int>,
  world: World,
  due: List<Due> = [],
  gifts: List<Recorded> = [],
}

// A paid pledge counts as a due one does.
fn Book.counted(self) -> List<Released> {
  @due.filter(each => each.status is "due" | "paid").map(each => copy each.release.value)
}

pub fn Book.due_ids(self) -> List<Int> { @counted().map(each => each.pledge_id) }

pub fn Book.entry_of(self, id: Int) -> Int? {
  @due.find_where(each => each.release.value.pledge_id == id)
}

pub fn Book.gift_cents(self, fund: Int) -> Int {
  @world.gifts.filter(gift => gift.fund == fund).sum(gift => Int(gift.cents))
}

pub fn Book.due_cents(self, fund: Int) -> Int {
  @counted().filter(each => each.fund_id == fund).sum(each => each.cents)
}

pub fn Book.paid_cents(self, fund: Int) -> Int {
  @due
    .filter(each => each.status == "paid" and each.release.value.fund_id == fund)
    .sum(each => each.release.value.cents)
}

pub fn Book.is_marked(self, id: Int) -> Bool { @entry_of(id) is some(at) and @due[at].is_marked }

// What would fall due in `world`, beyond what has already.
pub fn Book.releases(self, world: World) -> List<Released> { @releases_after(world, @due_ids()) }

fn Book.releases_after(self, world: World, due: [Int]) -> List<Released> {
  var released = List<Released>()
  waves = world.waves(due)
  for index, wave in waves {
    for id in wave.ids {
      pledge = world.pledge(id)
      released.push(Released {
        pledge_id: id,
        donor_id: pledge.donor,
        fund_id: pledge.fund,
        cents: pledge.cents,
        round: index + 1,
        in_circle: wave.is_circle,
        explanation: wording.explanation(world, due, waves[..=index], pledge),
        restored: @entry_of(id) is not none,
        already_paid: @is_marked(id),
      })
    }
  }

  released
}

fn Book.settle(edit self, status: Int, cause: Str, cause_id: Int) -> Outcome {
  released = @releases(@world)
  for each in released { @list(each, cause, cause_id) }
  Outcome { status, released }
}

fn Book.list(edit self, released: Released, cause: Str, cause_id: Int) {
  is_marked = @is_marked(released.pledge_id)
  status = if is_marked { "paid" } else { "due" }
  entry = Due {
    release: Flat(Released { ..released, already_paid: false }),
    cause,
    cause_id,
    status,
    is_marked,
  }

  if @entry_of(released.pledge_id) is some(at) { @due[at] = entry } else { @due.push(entry) }
}

fn Book.void(edit self, at: Int, replacement: Recorded?) -> Outcome {
  earlier = copy @world
  @gifts[at].is_void = true
  @gifts[at].replacement_id = replacement?.id
  if replacement is some(new) { @gifts.push(new) }
  @world.gifts = @gifts.filter(each => not each.is_void).map(each => each.gift)

  (before, after) = (@due_ids(), @world.due())
  suspended = before.filter(id => not after.has(id)).sorted()
  for edit entry in @due {
    if not suspended.has(entry.release.value.pledge_id) { continue }
    entry.status = "suspended"
    entry.release.value.in_circle = false
    entry.release.value.explanation = wording.suspended
  }

  for id in before.filter(id => after.has(id)) {
    pledge = @world.pledge(id)
    if not earlier.has_lost(pledge, @gifts[at].gift, @world) { continue }
    edit entry = @due[@entry_of(id) else panic("it was due")].release.value
    entry.explanation = wording.reworded(@world, after, pledge, entry.in_circle)
  }

  // Those that were due and still stand by themselves come before all that's released.
  owed = World { ..copy @world, pledges: @world.pledges.filter(pledge => before.has(pledge.id)) }
  released = @releases_after(@world, owed.due()).filter(each => not before.has(each.pledge_id))
  for each in released {
    @list(each, "gift", replacement?.id else panic("less can't release more"))
  }

  Outcome { status: 200, released, suspended }
}

fn Book.change(edit self, change: Change, caller: Int, id: Int) -> Outcome {
  at = @world.pledges.find_where(pledge => pledge.id == id) else return Outcome { status: 404 }
  if @world.pledges[at].donor != caller { return Outcome { status: 403 } }
  if @due_ids().has(id) {
    return Outcome { status: if change is :agree { 200 } else { 409 } }
  }

  if @is_marked(id) and change is not :agree { return Outcome { status: 409 } }

  match change {
    :withdraw => {
      _ = @world.pledges.remove(at)
      if @entry_of(id) is some(entry) { @due[entry].status = "withdrawn" }
    }
    :take_back => @world.pledges[at].is_agreed = false
    :agree => {
      @world.pledges[at].is_agreed = true
      return @settle(200, "agreement", id)
    }
  }

  Outcome { status: 204 }
}

fn Book.mark(edit self, id: Int) -> Outcome {
  if not @world.pledges.any(pledge => pledge.id == id) { return Outcome { status: 404 } }
  edit entry = @due[@entry_of(id) else return Outcome { status: 409 }]
  entry.is_marked = true
  if entry.status == "due" { entry.status = "paid" }
  Outcome { status: 200 }
}

fn Book.unmark(edit self, id: Int) -> Outcome {
  if not @world.pledges.any(pledge => pledge.id == id) { return Outcome { status: 404 } }
  if @entry_of(id) is some(at) {
    @due[at].is_marked = false
    if @due[at].status == "paid" { @due[at].status = "due" }
  }

  Outcome { status: 204 }
}

pub data Books { appeals: List<Book>, gift_count: Int = 0, pledge_count: Int = 0 }

pub fn Books.apply(edit self, write: Write) -> Outcome {
  edit book = @appeals[write.appeal]
  match write.action {
    :give(gift) => {
      @gift_count += 1
      book.world.gifts.push(gift)
      book.gifts.push(Recorded { id: @gift_count, gift })
      book.settle(201, "gift", @gift_count)
    }
    :void(id, replacement) => {
      at = book.gifts.find_where(each => each.id == id) else return Outcome { status: 404 }
      if book.gifts[at].is_void { return Outcome { status: 409 } }
      if replacement is not none { @gift_count += 1 }
      new_id = @gift_count
      book.void(at, replacement.map(gift => Recorded { id: new_id, gift }))
    }
    :amend(id, fund, cents) => {
      if book.gifts.any(
        each => each.id == id and not each.is_void and each.gift.donor is not none
      ) {
        return Outcome { status: 400 }
      }

      @apply(Write { ..write, action: :void(id, Gift { fund, cents }) })
    }
    :enter(pledge) => {
      if pledge.condition is :trustees_give(count) and count > book.world.trustees.size {
        return Outcome { status: 400 }
      }

      @pledge_count += 1
      book.world.pledges.push(Pledge { ..pledge, id: @pledge_count })
      book.settle(201, "pledge", @pledge_count)
    }
    :change(change, caller, id) => book.change(change, caller, id)
    :mark(id) => book.mark(id)
    :unmark(id) => book.unmark(id)
  }
}

// The books after each order of the writes in which they would have these outcomes.
pub fn Books.after_any_order(self, writes: [Write], outcomes: [Outcome]) -> List<Books> {
  if writes.is_empty() { return [copy self] }
  var found = List<Books>()
  for at, first in writes {
    var books = copy self
    if books.apply(first) != outcomes[at] { continue }
    found += books.after_any_order(
      writes[..at] + writes[at + 1..],
      outcomes[..at] + outcomes[at + 1..],
    )
  }

  found
}
