// The model's explanations, for the stories' donors and funds.
import ./model { Wave, World }
import ./rules { Pledge }

// The admin is account 1, and each appeal has both funds.
pub const donor_names: List<Text> = ["Ann", "Bo", "Cy", "Di"]
pub const fund_names: List<Text> = ["Library", "Roof"]

pub fn donor_name(id: Int) -> Text { donor_names[id - 2] }
fn fund_name(id: Int) -> Text { fund_names[(id - 1) % 2] }
fn money(cents: Int) -> Text { (F64(cents) / 100.0).to_fixed(2) }

fn ids_in(waves: [Wave]) -> List<Int> { waves.flat_map(wave => copy wave.ids) }

// Explains a pledge of the last wave. `due` has those that fell due before the first.
pub fn explanation(world: World, due: [Int], waves: [Wave], pledge: Pledge) -> Text {
  is_circle = waves[waves.size - 1].is_circle
  counted = if is_circle { waves } else { waves[..waves.size - 1] }
  opening = facts(world, due + ids_in(counted), pledge)
  latest = counted.last() else return opening
  before = due + ids_in(counted[..counted.size - 1])
  helpers = latest.ids
    .filter(id => id != pledge.id and world.waits_on(before, pledge, world.pledge(id)))
    .map(id => "{donor_name(world.pledge(id).donor)}'s pledge {id}")

  // Such a wave has a circle in it, but this pledge or its helpers may only follow that.
  if is_circle {
    "{opening} That counts {joined(helpers)}, released with it once a circle's donors had all agreed."
  } else {
    "{opening} It was set off by {joined(helpers)}."
  }
}

// What a void says of a pledge that stays due, once its condition has lost something.
pub fn reworded(world: World, due: [Int], pledge: Pledge, in_circle: Bool) -> Text {
  facts(world, due, pledge)
    + if in_circle { " It was released once a circle's donors had all agreed." } else { "" }
}

fn facts(world: World, counted: [Int], pledge: Pledge) -> Text {
  given = world.given_by_others(counted, pledge)
  reason = match pledge.condition {
    :fund_reaches(fund, goal) => {
      total = given.filter(gift => gift.fund == fund).sum(gift => Int(gift.cents))
      "it waited for {fund_name(fund)} to reach {money(goal)}, and without it that fund has {money(total)}"
    }
    :trustees_give(count) => {
      names = world.trustees
        .filter(who => given.any(gift => gift.donor == who))
        .map(who => donor_name(who))
      "it waited for {count} {if count == 1 { "trustee" } else { "trustees" }} to give, and "
        + if names.size == 1 { "{names[0]} has" } else { "{joined(names)} have" }
    }
    :donor_gives(who) => "{donor_name(who)} has given"
  }

  "{donor_name(pledge.donor)}'s pledge of {money(pledge.cents)} to {fund_name(pledge.fund)} "
    + "falls due because {reason}."
}

pub const suspended: Str =
  "This pledge was suspended because a gift was corrected, so nothing is owed on it."

// A story's lists are too short to be cut.
fn joined(names: [Text]) -> Text {
  if names.size == 1 { return names[0] }
  "{names[0]}{if names.size == 2 { " and" } else { "," }} {joined(names[1..])}"
}
