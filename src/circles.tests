import ./cascade
import ./model { SmallGifts, SmallPledge, SmallPledges, World }
import ./rules { Condition, Pledge }

fn circles_of(pledges: [(Int, Condition)]) -> List<List<Int>> {
  var appeal = Appeal {}
  for donor, (fund, condition) in pledges {
    appeal.pledges.push(Pledge { id: donor, donor, fund, cents: 100, condition })
  }

  find(appeal, pledges.map(_ => false))
}

test "a circle leaves out a pledge that only follows it" {
  expect circles_of([(1, :donor_gives(1)), (1, :donor_gives(0)), (1, :donor_gives(0))]) == [[0, 1]]
}

test "pledges that also need a gift aren't a circle" {
  expect circles_of([(1, :fund_reaches(1, 101)), (1, :fund_reaches(1, 101))]).is_empty()
}

test "a group that another circle feeds is a circle only if it can do without that" {
  feeders: List<(Int, Condition)> = [(1, :donor_gives(1)), (1, :donor_gives(0))]
  expect circles_of(feeders + [(1, :fund_reaches(1, 100)), (1, :fund_reaches(1, 100))])
    == [[0, 1], [2, 3]]
  expect circles_of(feeders + [(1, :fund_reaches(1, 300)), (1, :fund_reaches(1, 300))]) == [[0, 1]]
}

test "the circles agree with the model" (pledges: SmallPledges, gifts: SmallGifts) {
  (appeal, world) = (model.appeal_of(pledges, gifts), model.world_of(pledges, gifts))
  due = world.due()
  expect find(appeal, appeal.pledges.map(each => due.has(each.id))) == world.circles()
}

// An explanation says so of each pledge of such a round.
test "pledges are only released together once all the donors of some circle have agreed" {
  set_time_limit(120s)
  var followers = 0
  for seed in 0..1000 {
    pledges =
      model.crowded(seed).map(pledge => SmallPledge { ..pledge, is_agreed: pledge.cents > 1 })
    appeal = model.appeal_of(pledges, [])
    var due = List<Int>()
    for round in cascade.follow(appeal, pledges.map(_ => false)) {
      if round.is_circle {
        agreed = appeal.pledges.filter(pledge => pledge.is_agreed or due.has(pledge.id))
        circles = World { trustees: model.trustees, pledges: agreed }.circles_after(due)
        expect not circles.is_empty()
        followers += round.pledges.count(id => not circles.any(circle => circle.has(id)))
      }

      due += round.pledges
    }
  }

  expect followers >= 100
}

test "the circles of crowded appeals agree with the model" {
  set_time_limit(120s)
  var found = 0
  for seed in 0..1000 {
    pledges = model.crowded(seed)
    (appeal, world) = (model.appeal_of(pledges, []), model.world_of(pledges, []))
    due = world.due()
    circles = find(appeal, appeal.pledges.map(each => due.has(each.id)))
    expect circles == world.circles()
    found += circles.size
  }

  expect found >= 300
}
