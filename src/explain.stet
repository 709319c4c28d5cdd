// Says in words why each pledge of a cascade falls due.
import ./cascade { Round }
import ./rules { Appeal, Condition, Pledge }
import ./tally { Tally }

// By id. These cover every fund and donor that the appeal's pledges or trustees name.
pub data Names { donors: Map<Int, Text>, funds: Map<Int, Text> }

fn Names.donor(self, id: Int) -> Str { @donors.get(id) else panic("each donor's name is loaded") }
fn Names.fund(self, id: Int) -> Str { @funds.get(id) else panic("each fund's name is loaded") }

// Rounds are numbered from 1.
pub data Explained { pledge: Pledge, round: Int, in_circle: Bool, explanation: Text }

// A pledge as it falls due. Only a donor's first counts toward a condition about who has given.
data Arrival { pledge: Pledge, is_donors_first: Bool }

pub fn each_pledge(appeal: Appeal, due: [Bool], rounds: [Round], names: Names) -> List<Explained> {
  var tally = Tally(appeal, due), explained = List<Explained>(), previous = List<Arrival>()
  for index, round in rounds {
    arrivals = round.pledges.map(at => {
      pledge = appeal.pledges[at]
      Arrival { pledge, is_donors_first: not tally.has_given(appeal, pledge.donor) }
    })

    // A circle's pledges count toward each other's conditions, but never toward their own.
    if round.is_circle { tally.add_all(appeal, round.pledges) }
    for at in round.pledges {
      pledge = appeal.pledges[at]
      tally.set(appeal, at, false)
      explanation = "{names.donor(pledge.donor)}'s pledge of {money(pledge.cents)} to "
        + "{names.fund(pledge.fund)} falls due because {reason(appeal, tally, pledge, names)}."
        + if round.is_circle {
          " That counts {helpers(appeal, pledge, arrivals, names)} in its circle, whose donors "
            + "have all agreed."
        } else if index > 0 {
          " It was set off by {helpers(appeal, pledge, previous, names)}."
        } else {
          ""
        }

      tally.set(appeal, at, round.is_circle)
      explained.push(Explained {
        pledge,
        round: index + 1,
        in_circle: round.is_circle,
        explanation,
      })
    }

    tally.add_all(appeal, round.pledges)
    previous = arrivals
  }

  explained
}

fn reason(appeal: Appeal, others: Tally, pledge: Pledge, names: Names) -> Text {
  match pledge.condition {
    :fund_reaches(fund, cents) =>
      "it waited for {names.fund(fund)} to reach {money(cents)}, and without it that fund has "
        + money(others.raised(appeal, fund))
    :trustees_give(count) => {
      givers = appeal.trustees.keys().filter(trustee => others.has_given(appeal, trustee))
      "it waited for {count.with_noun("trustee", "trustees")} to give, and "
        + "{listed(givers, id => copy names.donor(id))} {if givers.size == 1 { "has" } else { "have" }}"
    }
    :donor_gives(donor) => "{names.donor(donor)} has given"
  }
}

// Names the other pledges among these that count toward this one's condition.
fn helpers(appeal: Appeal, pledge: Pledge, arrivals: [Arrival], names: Names) -> Text {
  ids = arrivals.filter_map(other => {
    if other.pledge.id != pledge.id and other.helps(appeal, pledge.condition) {
      (other.pledge.id, other.pledge.donor)
    } else {
      none
    }
  })

  listed(ids, ((id, donor)) => "{names.donor(donor)}'s pledge {id}")
}

fn Arrival.helps(self, appeal: Appeal, condition: Condition) -> Bool {
  match condition {
    :fund_reaches(fund, _) => @pledge.fund == fund
    :trustees_give(_) => @is_donors_first and appeal.trustees.has(@pledge.donor)
    :donor_gives(donor) => @is_donors_first and @pledge.donor == donor
  }
}

const most_named = 5

// As in "Ann, Bo and Cy". A long list ends with a count of the rest.
fn listed<T>(items: [T], name: fn(T) -> Text) -> Text {
  require not items.is_empty()

  var words = items.first_items(most_named).map(name)
  if items.size > most_named { words.push("{items.size - most_named} more") }
  last = words[words.size - 1]
  if words.size == 1 { last } else { "{words[..words.size - 1].join(", ")} and {last}" }
}

fn money(cents: Int) -> Text { "{(cents / 100).with_commas()}.{(cents % 100).zero_pad(2)}" }
