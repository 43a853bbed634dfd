import random
import ./model/exhaustive { has_ship }

// Worth `worth` from minute `first` to `last`, on a tide of 100 minutes.
fn bid(exporter: Size, first: Int, last: Int, worth: Int) -> Bid {
  Bid {
    exporter,
    worths: List.filled_by(100, at => if first <= at <= last { worth } else { none }),
  }
}

fn contest(take bids: List<Bid>) -> Contest {
  bonuses = List.filled(2, List.filled(bids.size, Worth(0)))
  Contest { bids, bonuses, gap: 30, max_departures: 99 }
}

fn order(contest: Contest) -> List<(Int, Int)> {
  solve(contest, default_effort).awards.map(award => (Int(award.bid), award.minute))
}

test "no bids win no awards" { expect order(contest([])).is_empty() }

test "a ship with a wide window makes way for one with a narrow window" {
  expect order(contest([bid(0, 0, 99, 9), bid(0, 10, 10, 1)])) == [(1, 10), (0, 40)]
}

test "two ships can outweigh one that's worth more than either" {
  expect order(contest([bid(0, 20, 20, 9), bid(0, 0, 0, 5), bid(0, 40, 40, 5)]))
    == [(1, 0), (2, 40)]
}

test "a ship that's worth nothing still sails if there's room" {
  expect order(contest([bid(0, 5, 99, 0)])) == [(0, 5)]
}

test "an exporter's second departure earns its second bonus" {
  bids = [bid(0, 0, 30, 0), bid(0, 0, 30, 0), bid(1, 30, 30, 0)]
  expect order(Contest { ..contest(bids), bonuses: [[9, 2], [3]] }) == [(0, 0), (2, 30)]
}

test "an opening goes to the ship that adds most, at the first minute at which it's worth that" {
  var rising = bid(1, 40, 45, 4)
  rising.worths[35] = 1
  bids = [bid(0, 0, 0, 1), bid(0, 30, 50, 5), rising, bid(0, 99, 99, 0)]
  problem = Contest { ..contest(bids), bonuses: [[9, 1, 0], [3]] }
  first = Award { bid: 0, minute: 0 }
  expect problem.fill_openings([first])
    == [first, Award { bid: 2, minute: 40 }, Award { bid: 3, minute: 99 }]
}

test "a ship moves ahead of others if it's worth as much there, and the next takes its place" {
  var rising = bid(0, 0, 99, 5)
  rising.worths[0] = 4
  problem = contest([bid(0, 31, 31, 1), rising, bid(0, 40, 99, 1)])
  awards = [(0, 31), (1, 61), (2, 91)].map(((bid, minute)) => Award { bid, minute })
  expect problem.bring_forward(awards).map(award => (Int(award.bid), award.minute))
    == [(1, 1), (0, 31), (2, 61)]
}

test "a ship doesn't move into an opening that another needs, and one that it leaves is filled" {
  (third_minute, expected) = each((0, [(2, 0), (0, 30), (1, 60)]), (70, [(1, 0), (0, 30), (2, 70)]))
  problem = contest([bid(0, 30, 30, 1), bid(0, 0, 99, 1), bid(0, third_minute, third_minute, 1)])
  awards = problem.close_up([Award { bid: 0, minute: 30 }, Award { bid: 1, minute: 60 }])
  expect awards.map(award => (Int(award.bid), award.minute)) == expected
}

type Small = Int where 0 <= it <= 5

data Drawn { is_second_exporter: Bool, worths: [Small?; 7] }

fn drawn_contest(drawn: [Drawn], bonuses: [[Small; 5]; 2], gap: Small, limit: Small) -> Contest {
  Contest {
    bids: drawn.first_items(5).map(each => Bid {
      exporter: if each.is_second_exporter { 1 } else { 0 },
      worths: each.worths.map(worth => worth.map(small => Int(small))),
    }),
    bonuses: bonuses.map(row => row.map(bonus => Worth(bonus)).sorted().reversed()),
    gap: gap % 3 + 1,
    max_departures: limit,
  }
}

// Returns what these awards are worth, or none if they break a rule.
fn score_of(contest: Contest, awards: [Award]) -> Score? {
  if awards.size > contest.max_departures { return none }
  var worth = 0, sailed = [0, 0]
  for at, award in awards {
    if awards[..at].any(
      other => other.bid == award.bid or other.minute + contest.gap > award.minute
    ) {
      return none
    }

    exporter = contest.bids[award.bid].exporter
    worth += (try contest.bids[award.bid].worths[award.minute])
    worth += contest.bonuses[exporter][sailed[exporter]]
    sailed[exporter] += 1
  }

  (worth, awards.size)
}

// Tries every ship at every minute after the awards so far.
fn best_by_trying_all(contest: Contest, awards: List<Award>) -> Score {
  var best = score_of(contest, awards) else return (0, 0)
  for at, each in contest.bids {
    for minute in 0..each.worths.size {
      score = best_by_trying_all(contest, awards + [Award { bid: at, minute }])
      if score > best { best = score }
    }
  }

  best
}

test "the search finds what trying every schedule does" (
  drawn: List<Drawn>,
  bonuses: [[Small; 5]; 2],
  gap: Small,
  limit: Small,
) {
  problem = drawn_contest(drawn, bonuses, gap, limit)
  best = best_by_trying_all(problem, [])
  full = solve(problem, default_effort)
  expect full.is_best and score_of(problem, full.awards) == best

  // With the least effort it still keeps the rules, and only calls an order the best if it is.
  hurried = solve(problem, 1)
  expect score_of(problem, hurried.awards) is some(score) and (score == best or not hurried.is_best)
}

const crowded_minutes = 24

// Has 9 to 13 ships with uneven worths, which is more than the search's first pass can settle.
fn crowded_contest(seed: Int) -> Contest {
  var rng = random.new(u64(seed))
  bids = List.filled_by(9 + seed % 5, _ => {
    (first, last) = (rng.below(12), crowded_minutes - 1 - rng.below(12))
    Bid {
      exporter: rng.below(2),
      worths: List.filled_by(crowded_minutes, minute => {
        if first <= minute <= last and rng.below(3) > 0 { rng.below(30) } else { none }
      }),
    }
  })

  Contest {
    bonuses: List.filled_by(
      2,
      _ => List.filled_by(13, _ => Worth(rng.below(9))).sorted().reversed(),
    ),
    bids,
    gap: 2 + rng.below(3),
    max_departures: 4 + rng.below(10),
  }
}

// Returns the score of each set of ships that can sail.
fn scores_of_sets(contest: Contest) -> List<Score> {
  worths = contest.bids.map(each => each.worths)
  var scores = List<Score>()
  for set, most in exhaustive.worth_of_each_set(worths, crowded_minutes, contest.gap) {
    var worth = most else continue, sailed = [0, 0]
    for at, each in contest.bids {
      if not has_ship(set, at) { continue }
      worth += contest.bonuses[each.exporter][sailed[each.exporter]]
      sailed[each.exporter] += 1
    }

    if sailed.sum() <= contest.max_departures { scores.push((worth, sailed.sum())) }
  }

  scores
}

test "on a crowded tide, the search finds what trying every set of ships does" {
  var improved_by_second_pass = 0
  for seed in 0..200 {
    problem = crowded_contest(seed)
    scores = scores_of_sets(problem)
    full = solve(problem, default_effort)
    expect full.is_best and score_of(problem, full.awards) == scores.max()

    room = most_departures(problem, default_effort)
    expect room.is_best and score_of(problem, room.awards)?.1 == scores.map(score => score.1).max()

    // With less effort it still keeps the rules, and only calls an order the best if it is.
    for width in [1, quick_width, quick_width + 1, 4 * quick_width] {
      hurried = solve(problem, width * problem.bids.size.pow(2))
      score = score_of(problem, hurried.awards)
      expect score is not none and (score == scores.max() or not hurried.is_best)
      if width == quick_width and score != scores.max() { improved_by_second_pass += 1 }
    }
  }

  // If the first pass found all of these by itself, they would say nothing of the second.
  expect improved_by_second_pass >= 40
}

test "the default effort drops no group of up to 17 ships" {
  ships = each(0..=17)
  var groups = 1
  for size in 0..=ships {
    expect width_for(default_effort, ships) >= groups
    groups = groups * (ships - size) / (size + 1)
  }
}
