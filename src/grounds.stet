// The facts that explain each pledge of a cascade. explain.stet puts them into words.
part proofs/grounds

import ./cascade { Round, due_after, is_cascade, is_prompt, may_fall_due }
import ./rules { Appeal, Condition, Pledge, has_given, is_met, waits_on, with_all }
import ./tally { Tally }

const most_named = 5

// The start of a list that may be long, and the size of it all.
pub data Few<T> { first: List<T>, count: Int }

pub fn Few.of<T: Copy>(items: [T]) -> Few<T> {
  Few { first: copy items.first_items(most_named), count: items.size }
}

spec fn are_donors(few: Few<Int>, donors: [Int]) -> Bool {
  few.count == donors.size and few.first == donors[..min(donors.size, most_named)]
}

pub type Reason =
  | fund_has(fund: Int, goal: Int, cents: Int)
  | trustees_gave(wanted: Int, givers: Few<Int>)
  | donor_gave(donor: Int)

// Whether this restates the condition, and truly shows that gifts and `others` meet it.
pub spec fn Reason.is_true(self, appeal: Appeal, others: [Bool], condition: Condition) -> Bool {
  match self {
    :fund_has(fund, goal, cents) => condition is :fund_reaches(awaited, least)
      and (fund, goal) == (awaited, Int(least))
      and cents == rules.raised(appeal, others, fund)
      and cents >= goal
    :trustees_gave(wanted, givers) => condition == :trustees_give(wanted)
      and givers.count >= wanted
      and are_donors(
        givers,
        appeal.trustees.keys().filter(trustee => has_given(appeal, others, trustee)),
      )
    :donor_gave(donor) => condition == :donor_gives(donor) and has_given(appeal, others, donor)
  }
}

// `at` is the pledge's position, and rounds are numbered from 1. Its helpers are the pledges that
// it waited on, in its own round if that's a circle, and otherwise in the round before.
pub data Grounds {
  at: Int,
  pledge: Pledge,
  round: Int,
  in_circle: Bool,
  reason: Reason,
  helpers: Few<Pledge>,
}

pub spec fn Grounds.are_true(self, appeal: Appeal, due: [Bool], rounds: [Round]) -> Bool {
  round = rounds.get(@round - 1) else return false
  before = due_after(due, rounds[..@round - 1])
  round.pledges.has(@at)
    and 0 <= @at < due.size
    and appeal.pledges.get(@at) == some(@pledge)
    and @in_circle == round.is_circle
    and @reason.is_true(
      appeal,
      counted_for(before, round).with_item_at(@at, false),
      @pledge.condition,
    )
    and if round.is_circle {
      @needed(appeal, before, round.pledges)
    } else if @round > 1 {
      @needed(appeal, due_after(due, rounds[..@round - 2]), rounds[@round - 2].pledges)
    } else {
      @helpers.count == 0
    }
}

// A circle's pledges count toward each other's conditions.
spec fn counted_for(before: [Bool], round: Round) -> [Bool] {
  if round.is_circle { with_all(before, round.pledges) } else { before }
}

// Whether the condition wasn't met `before` some pledges arrived, and the helpers are just those of
// them that it waited on.
spec fn Grounds.needed(self, appeal: Appeal, before: [Bool], arrived: [Int]) -> Bool {
  not is_met(appeal, before, @pledge.condition)
    and @helpers.count > 0
    and are_awaited(@helpers, appeal, before, arrived, @at)
}

spec fn are_awaited(
  few: Few<Pledge>,
  appeal: Appeal,
  before: [Bool],
  arrived: [Int],
  at: Int,
) -> Bool {
  opaque
  awaited = arrived.filter(other => waits_on(appeal, before, at, other))
  few.count == awaited.size
    and few.first.size == min(awaited.size, most_named)
    and every i, pledge in few.first { appeal.pledges.get(awaited[i]) == some(pledge) }
}

pub fn of_cascade(appeal: Appeal, due: [Bool], rounds: [Round]) -> List<Grounds> {
  proved require is_cascade(appeal, due, rounds) and is_prompt(appeal, due, rounds)
  claim result.map(each => each.at) == cascade.positions(rounds)
  claim every each in result { each.are_true(appeal, due, rounds) }

  var tally = Tally(appeal, due), found = List<Grounds>(), previous = Arrivals {}
  for index, round in rounds {
    invariant tally.is_of(appeal) and tally.counted == due_after(due, rounds[..index])
    invariant if index == 0 {
      previous.positions.is_empty()
    } else {
      previous.are(appeal, due_after(due, rounds[..index - 1]), rounds[index - 1].pledges)
    }

    invariant found.map(each => each.at) == cascade.positions(rounds[..index])
    invariant every each in found { each.are_true(appeal, due, rounds) }

    proof cascade.holds_at(appeal, due, rounds, index)
    spec before = tally.counted
    arrivals = Arrivals(appeal, tally, round.pledges)
    if round.is_circle { tally.add_all(appeal, round.pledges) }
    for done, at in round.pledges {
      invariant tally.is_of(appeal) and tally.counted == counted_for(before, round)
      invariant found.map(each => each.at)
        == cascade.positions(rounds[..index]) + round.pledges[..done]

      pledge = appeal.pledges[at]
      tally.set(appeal, at, false)
      reason = reason_for(appeal, tally, pledge.condition)
      tally.set(appeal, at, round.is_circle)
      helpers = (if round.is_circle { arrivals } else { previous }).helping(appeal, at)
      each = Grounds { at, pledge, round: index + 1, in_circle: round.is_circle, reason, helpers }
      proof grounds_are_true(appeal, due, rounds, each)
      found.push(each)
    }

    tally.add_all(appeal, round.pledges)
    previous = arrivals
  }

  found
}

pub fn reason_for(appeal: Appeal, others: Tally, condition: Condition) -> Reason {
  claim if others.is_of(appeal) and is_met(appeal, others.counted, condition) {
    result.is_true(appeal, others.counted, condition)
  }

  match condition {
    :fund_reaches(fund, goal) => :fund_has(fund, goal, others.raised(appeal, fund))
    :trustees_give(wanted) => {
      givers = appeal.trustees.keys().filter(trustee => others.has_given(appeal, trustee))
      :trustees_gave(wanted, Few.of(givers))
    }
    :donor_gives(donor) => :donor_gave(donor)
  }
}

// The pledges of one round, and those of their donors who hadn't given before it.
type Arrivals { positions: List<Int> = [], new_givers: Set<Int> = Set() }

spec fn Arrivals.are(self, appeal: Appeal, before: [Bool], positions: [Int]) -> Bool {
  @positions == positions and every at in positions {
    appeal.pledges.get(at) is some(pledge)
      and @new_givers.has(pledge.donor) == not has_given(appeal, before, pledge.donor)
  }
}

fn Arrivals.new(appeal: Appeal, before: Tally, positions: [Int]) -> Arrivals {
  require every at in positions { 0 <= at < appeal.pledges.size }
  claim if before.is_of(appeal) { result.are(appeal, before.counted, positions) }

  var new_givers = Set<Int>()
  for done, at in positions {
    invariant if before.is_of(appeal) {
      (every donor in new_givers { not has_given(appeal, before.counted, donor) })
        and every earlier in positions[..done] {
          new_givers.has(appeal.pledges[earlier].donor)
            or has_given(appeal, before.counted, appeal.pledges[earlier].donor)
        }
    }

    donor = appeal.pledges[at].donor
    if not before.has_given(appeal, donor) { new_givers.add(donor) }
  }

  Arrivals { positions: copy positions, new_givers }
}

// Those that count toward the condition of the pledge at this position.
fn Arrivals.helping(self, appeal: Appeal, at: Int) -> Few<Pledge> {
  proved require every other in @positions { 0 <= other < appeal.pledges.size }
  claim 0 <= result.count <= @positions.size
  claim every before: List<Bool> {
    if @are(appeal, before, @positions) { are_awaited(result, appeal, before, @positions, at) }
  }

  condition = appeal.pledges[at].condition
  found =
    @positions.filter(other => other != at and @helps(appeal, appeal.pledges[other], condition))
  prove every before: List<Bool> {
    if @are(appeal, before, @positions) {
      found == @positions.filter(other => waits_on(appeal, before, at, other))
    }
  } by {
    prove every other in @positions {
      (other != at and @helps(appeal, appeal.pledges[other], condition))
        == waits_on(appeal, before, at, other)
    }
  }

  Few {
    first: found.first_items(most_named).map(other => appeal.pledges[other]),
    count: found.size,
  }
}

fn Arrivals.helps(self, appeal: Appeal, pledge: Pledge, condition: Condition) -> Bool {
  match condition {
    :fund_reaches(fund, _) => pledge.fund == fund
    :trustees_give(_) => @new_givers.has(pledge.donor) and appeal.trustees.has(pledge.donor)
    :donor_gives(donor) => pledge.donor == donor and @new_givers.has(donor)
  }
}
