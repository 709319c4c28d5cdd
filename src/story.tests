// Sends the same writes to the server and to the model in books.tests, and compares all that they
// then show.
import format { Flat }
import json { Json }
import random
import tasks
import server/scenarios { Reply }
import ./books { Action, Book, Books, Change, Due, Outcome, Released, Write }
import ./model { Amount, SmallGift, SmallPledge, Where, Who, World }
import ./rules { Condition, Gift, Pledge }
import ./scene {
  Donor, add_appeal, add_donor, add_fund, admin, gift_body, give, if_donor_gives, if_fund_reaches,
  if_trustees_give, mark_paid, pages, take_mark_off, void,
}
import ./wording

// ## Moves

// A change picks one of the appeal's waiting pledges, latest first, and is sent by that one's
// donor. A stray change is anyone's, to any id, which may be due, withdrawn or another appeal's.
// A void picks one of the appeal's gifts in the same way, and a stray void any id. An amendment is
// a void whose replacement mentions no donor. A payment picks one of the appeal's entries in what's
// due, whatever its status, to mark or to take the mark off.
pub type Pick = Int where 0 <= it <= 5
pub type AnyId = Int where 1 <= it <= 12

pub type Move =
  | give(SmallGift)
  | enter(SmallPledge)
  | change(Change, Pick)
  | stray(Change, Who, AnyId)
  | void(Pick, replacement: SmallGift?)
  | amend(Pick, Where, Amount)
  | stray_void(AnyId)
  | payment(Pick, is_paid: Bool)
  | stray_payment(AnyId, is_paid: Bool)

// `supposed` is the gift that's previewed afterward.
pub data Turn { is_in_spring: Bool, move: Move, supposed: SmallGift }

// Generated lists are short, and seldom agree to a whole circle, so this makes long, busy ones.
pub fn busy_turns(seed: Int, count: Int, has_voids: Bool = false) -> List<Turn> {
  var rng = random.new(u64(seed))
  var turns = List<Turn>()
  while turns.size < count {
    change = Change.all[rng.below(3)]
    enter = Move.enter(model.crowded(rng.below(1_000_000))[0])
    moves: List<Move> = match rng.below(if has_voids { 20 } else { 12 }) {
      0..=1 | 12..=13 => [:give(small_gift(edit rng))]
      2..=3 => [enter]
      4..=7 => [enter, :change(:agree, 0)]
      8..=9 => [:change(change, rng.below(6))]
      10 => [:change(:agree, rng.below(6))]
      14 => [:void(rng.below(6), none), :change(change, rng.below(6))]
      15..=17 => [:void(rng.below(6), small_gift(edit rng))]
      18 => [:stray_void(1 + rng.below(6))]
      19 => [:amend(rng.below(6), rng.below(2), 1 + rng.below(4))]
      else => Change.all.map(each => Move.stray(each, rng.below(4), 1 + rng.below(6)))
    }

    is_in_spring = rng.below(5) == 0
    for move in moves {
      turns.push(Turn { is_in_spring, move, supposed: small_gift(edit rng) })
    }
  }

  turns
}

// A busy story with voids and payments. Chance seldom suspends a paid pledge, so a gift is often
// followed by voiding that gift, and marking the latest entry before or after that.
pub fn paying_turns(seed: Int, count: Int) -> List<Turn> {
  var rng = random.new(u64(seed))
  busy_turns(seed, count, has_voids: true).flat_map(turn => {
    is_paid = rng.below(3) > 0
    moves: List<Move> = match rng.below(10) {
      0..=5 if turn.move is :give(_) => [
        :payment(0, true),
        :void(0, none),
        :change(Change.all[rng.below(3)], rng.below(6)),
        :payment(0, is_paid),
      ]
      6..=8 if turn.move is :give(_) => [:void(0, none), :payment(0, true), turn.move]
      0..=2 => [:payment(rng.below(6), is_paid)]
      6 => [:stray_payment(1 + rng.below(12), is_paid)]
      else => []
    }

    [turn] + moves.map(move => Turn { ..turn, move })
  })
}

fn small_gift(edit rng: random.Rng) -> SmallGift {
  donor: Who? = if rng.below(2) == 0 { none } else { rng.below(4) }
  SmallGift { donor, fund: rng.below(2), cents: 1 + rng.below(4) }
}

// ## Writing

pub data Story { donors: List<Donor>, books: Books }

// The appeals share their donors, and have different trustees.
pub fn Story.new() -> Story {
  donors = wording.donor_names.map(name => add_donor(name))
  appeals = [donors[..3], donors[2..]].map(board => {
    trustees = board.map(donor => donor.id)
    path = add_appeal(trustees)
    Book {
      path,
      funds: wording.fund_names.map(name => add_fund(path, name)),
      world: World { trustees },
    }
  })

  Story { donors, books: Books { appeals } }
}

fn Story.donor(self, id: Int) -> read Donor {
  @donors.first_where(donor => donor.id == id) else panic("no such donor")
}

fn Story.gift(self, book: Book, small: SmallGift) -> Gift {
  Gift {
    donor: small.donor.map(who => @donors[who].id),
    fund: book.funds[small.fund],
    cents: small.cents,
  }
}

// The model tries every set of the waiting pledges.
const most_waiting = 6

pub fn Story.write_for(self, turn: Turn) -> Write {
  appeal = Int(turn.is_in_spring)
  book = @books.appeals[appeal]
  waiting = book.world.pledges.filter(pledge => not book.due_ids().has(pledge.id))
  standing = book.gifts.filter(each => not each.is_void)
  action: Action = match turn.move {
    :give(small) => :give(@gift(book, small))
    :enter(_) if waiting.size >= most_waiting => :give(@gift(book, turn.supposed))
    :enter(small) => {
      condition: Condition = match small.wish {
        :reaches(fund, goal) => {
          // A goal is set above what's been raised, or a long story would soon meet them all.
          id = book.funds[fund]
          :fund_reaches(id, book.gift_cents(id) + book.due_cents(id) + goal)
        }
        :trustees(count) => :trustees_give(count)
        :gives(who) => :donor_gives(@donors[who].id)
      }

      (donor, fund) = (@donors[small.donor].id, book.funds[small.fund])
      :enter(Pledge { id: 0, donor, fund, cents: small.cents, condition })
    }
    :change(change, _) if waiting.is_empty() => :change(change, @donors[0].id, 1)
    :change(change, pick) => {
      pledge = waiting.reversed()[pick % waiting.size]
      :change(change, pledge.donor, pledge.id)
    }
    :stray(change, who, id) => :change(change, @donors[who].id, id)
    :void(_, _) | :amend(_, _, _) if standing.is_empty() => :give(@gift(book, turn.supposed))
    :void(pick, replacement) => :void(
      standing.reversed()[pick % standing.size].id,
      replacement.map(small => @gift(book, small)),
    )
    :amend(pick, fund, cents) =>
      :amend(standing.reversed()[pick % standing.size].id, book.funds[fund], cents)
    :stray_void(id) => :void(id, none)
    :payment(_, is_paid) if book.due.is_empty() => payment(1, is_paid)
    :payment(pick, is_paid) =>
      payment(book.due.reversed()[pick % book.due.size].release.value.pledge_id, is_paid)
    :stray_payment(id, is_paid) => payment(id, is_paid)
  }

  Write { appeal, action }
}

fn payment(id: Int, is_paid: Bool) -> Action {
  if is_paid { :mark(id) } else { :unmark(id) }
}

fn terms(condition: Condition) -> Text {
  match condition {
    :fund_reaches(fund, cents) => if_fund_reaches(fund, cents)
    :trustees_give(count) => if_trustees_give(count)
    :donor_gives(donor) => if_donor_gives(donor)
  }
}

fn released_in(reply: Reply) -> List<Released> {
  json.decode<List<Released>>(reply.json_at("released"))
}

pub fn Story.send(self, write: Write) -> Outcome {
  path = @books.appeals[write.appeal].path
  reply = match write.action {
    :give(gift) => give(path, gift.fund, gift.cents, gift.donor)
    :void(id, none) => void(path, id)
    :void(id, some(gift)) => void(path, id, gift_body(gift.fund, gift.cents, some(gift.donor)))
    :amend(id, fund, cents) => void(path, id, gift_body(fund, cents))
    :enter(new) => @donor(new.donor).pledge(path, new.fund, new.cents, terms(new.condition))
    :change(:agree, caller, id) => @donor(caller).agree(path, id)
    :change(:withdraw, caller, id) => @donor(caller).client.delete("{path}/pledges/{id}")
    :change(:take_back, caller, id) => @donor(caller).client.delete("{path}/pledges/{id}/agreement")
    :mark(id) => mark_paid(path, id)
    :unmark(id) => take_mark_off(path, id)
  }

  status = reply.status()
  if status is not (200 | 201) or write.action is :mark(_) { return Outcome { status } }
  suspended = if write.action is :void(_, _) | :amend(_, _, _) {
    reply.json_at("suspended")
  } else {
    "[]"
  }

  Outcome { status, released: released_in(reply), suspended: json.decode<List<Int>>(suspended) }
}

pub fn Story.play(edit self, turn: Turn) -> Outcome {
  write = @write_for(turn)
  outcome = @send(write)
  expect outcome == @books.apply(write)

  book = @books.appeals[write.appeal]
  compare_saved(book)
  compare_outlook(book, @gift(book, turn.supposed))
  outcome
}

// Like `play`, for a test that asks less of the model. It compares nothing but the status.
pub fn Story.carry_out(edit self, write: Write) -> Int {
  status = @send(write).status
  expect status == @books.apply(write).status
  status
}

// Sends the writes all at once. Their replies, and what's left saved, have to be those of some
// order.
pub fn Story.race(edit self, turns: [Turn]) {
  writes = turns.map(turn => @write_for(turn))
  outcomes = tasks.map_index(writes.size, at => @send(writes[at]))
  saved = @books.appeals.map(book => saved_of(book))
  @books = @books.after_any_order(writes, outcomes)
      .first_where(books => books.appeals.map(book => expected_of(book)) == saved)
    else panic("no order of {writes} explains {outcomes}")
}

// ## Comparing

fn listed<T: Json + Owned + Copy>(book: Book, list: Str) -> List<T> {
  pages<T>(admin(), "{book.path}/{list}", 20, () => {}).flat_map(page => copy page)
}

data ShownPledge is Json {
  id: Int,
  donor_id: Int,
  fund_id: Int,
  cents: Int,
  condition: json.RawJson,
  is_agreed: Bool,
  status: Text,
  paid_at: Moment? = none,
}

data ShownFund is Json { id: Int, gift_cents: Int, due_cents: Int, paid_cents: Int }

data ShownGift is Json {
  id: Int,
  donor_id: Int?,
  fund_id: Int,
  cents: Int,
  reason: Text?,
  replacement_id: Int?,
}

data ShownDue is Json { entry: Flat<Due>, restored_at: Moment?, paid_at: Moment? }

fn ShownDue.due(self) -> Due {
  var due = copy @entry.value
  due.release.value.restored = @restored_at is not none
  due.is_marked = @paid_at is not none
  due
}

data Saved {
  due: List<Due>,
  pledges: List<ShownPledge>,
  gifts: List<ShownGift>,
  funds: List<ShownFund>,
}

fn saved_of(book: Book) -> Saved {
  due = listed<ShownDue>(book, "due")
  var pledges = listed<ShownPledge>(book, "pledges")

  // The model has no times, so a pledge's is compared with its entry's.
  for edit pledge in pledges {
    entry = due.first_where(shown => shown.entry.value.release.value.pledge_id == pledge.id)
    expect pledge.paid_at.take() == entry?.paid_at
  }

  Saved {
    due: due.map(shown => shown.due()),
    pledges,
    gifts: listed<ShownGift>(book, "gifts"),
    funds: listed<ShownFund>(book, "funds"),
  }
}

fn expected_of(book: Book) -> Saved {
  Saved {
    due: book.due,
    pledges: book.world.pledges.map(pledge => ShownPledge {
      id: pledge.id,
      donor_id: pledge.donor,
      fund_id: pledge.fund,
      cents: pledge.cents,
      condition: json.decode<json.RawJson>(terms(pledge.condition)),
      is_agreed: pledge.is_agreed,
      status: if book.entry_of(pledge.id) is some(at) { book.due[at].status } else { "waiting" },
    }),
    gifts: book.gifts.map(each => ShownGift {
      id: each.id,
      donor_id: each.gift.donor,
      fund_id: each.gift.fund,
      cents: each.gift.cents,
      reason: if each.is_void { "Mistyped" } else { none },
      replacement_id: each.replacement_id,
    }),
    funds: book.funds.map(id => ShownFund {
      id,
      gift_cents: book.gift_cents(id),
      due_cents: book.due_cents(id),
      paid_cents: book.paid_cents(id),
    }),
  }
}

pub fn compare_saved(book: Book) {
  expect saved_of(book) == expected_of(book)

  // However it came about, what's due is what the gifts and pledges that now stand would unlock.
  expect book.due_ids().sorted() == book.world.due()
}

data ShownCircle is Json { pledge_ids: List<Int>, cents: Int, donor_ids_yet_to_agree: List<Int> }

data ShownSmallest is Json {
  fund_id: Int,
  cents: Int?,
  released_cents: Int,
  released_pledge_ids: List<Int>,
}

fn compare_outlook(book: Book, supposed: Gift) {
  world = book.world
  circles = admin().get("{book.path}/circles").json_at("items")
  expect json.decode<List<ShownCircle>>(circles) == world.circles().map(ids => {
    pledges = ids.map(id => world.pledge(id))
    var undecided =
      pledges.filter(pledge => not pledge.is_agreed).map(pledge => pledge.donor).sorted()
    undecided.dedup()
    ShownCircle {
      pledge_ids: ids,
      cents: pledges.sum(pledge => Int(pledge.cents)),
      donor_ids_yet_to_agree: undecided,
    }
  })

  giver = if supposed.donor is some(id) { "donor_id={id}" } else { "donor_id=" }
  preview =
    admin().get("{book.path}/preview?fund_id={supposed.fund}&cents={supposed.cents}&{giver}")
  released = book.releases(world.with_gift(supposed))
  expect released_in(preview) == released
  expect preview.int_at("released_cents") == released.sum(each => each.cents)

  expect listed<ShownSmallest>(book, "smallest-gifts?{giver}") == book.funds.map(fund_id => {
    gift = world.smallest_gift(book.due_ids(), fund_id, supposed.donor)
    unlocked = if gift is some(enough) { book.releases(world.with_gift(enough)) } else { [] }
    ShownSmallest {
      fund_id,
      cents: gift.map(enough => Int(enough.cents)),
      released_cents: unlocked.sum(each => each.cents),
      released_pledge_ids: unlocked.map(each => each.pledge_id),
    }
  })
}
