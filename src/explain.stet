// Puts the grounds on which a pledge falls due into words.
import ./grounds { Few, Grounds, Reason }
import ./rules { Pledge }

// By id. These cover every fund and donor that the appeal's pledges or trustees name.
pub data Names { donors: Map<Int, Text>, funds: Map<Int, Text> }

fn Names.donor(self, id: Int) -> Str { @donors.get(id) else panic("each donor's name is loaded") }
fn Names.fund(self, id: Int) -> Str { @funds.get(id) else panic("each fund's name is loaded") }

pub fn in_words(given: Grounds, names: Names) -> Text {
  opening = facts(given.pledge, given.reason, names)
  if given.helpers.count == 0 { return opening }

  helpers = listed(given.helpers, other => "{names.donor(other.donor)}'s pledge {other.id}")
  if given.in_circle {
    // This pledge or its helpers may only follow that circle.
    "{opening} That counts {helpers}, released with it once a circle's donors had all agreed."
  } else {
    "{opening} It was set off by {helpers}."
  }
}

// New words for a pledge that stays due. They name no other pledge, since those that set it off may
// now be suspended. Its entry keeps `in_circle`, so they still say if a circle had released it.
pub fn after_void(pledge: Pledge, reason: Reason, in_circle: Bool, names: Names) -> Text {
  opening = facts(pledge, reason, names)
  if not in_circle { return opening }

  "{opening} It was released once a circle's donors had all agreed."
}

fn facts(pledge: Pledge, reason: Reason, names: Names) -> Text {
  "{names.donor(pledge.donor)}'s pledge of {money(pledge.cents)} to "
    + "{names.fund(pledge.fund)} falls due because {because(reason, names)}."
}

// This names nobody and no amount, and stays true if the pledge is then withdrawn.
pub const suspended: Str =
  "This pledge was suspended because a gift was corrected, so nothing is owed on it."

fn because(reason: Reason, names: Names) -> Text {
  match reason {
    :fund_has(fund, goal, cents) =>
      "it waited for {names.fund(fund)} to reach {money(goal)}, and without it that fund has "
        + money(cents)
    :trustees_gave(wanted, givers) =>
      "it waited for {wanted.with_noun("trustee", "trustees")} to give, and "
        + "{listed(givers, id => copy names.donor(id))} {if givers.count == 1 { "has" } else { "have" }}"
    :donor_gave(donor) => "{names.donor(donor)} has given"
  }
}

// As in "Ann, Bo and Cy". A long list ends with a count of the rest.
fn listed<T>(items: Few<T>, name: fn(T) -> Text) -> Text {
  require not items.first.is_empty()

  var words = items.first.map(name)
  if items.count > words.size { words.push("{items.count - words.size} more") }
  last = words[words.size - 1]
  if words.size == 1 { last } else { "{words[..words.size - 1].join(", ")} and {last}" }
}

fn money(cents: Int) -> Text { "{(cents / 100).with_commas()}.{(cents % 100).zero_pad(2)}" }
