// Chooses which ships sail and when, so that the total worth is greatest. It knows nothing of tides
// or cargo, and counts minutes from 0.
//
// Once some ships have left, only two things matter to the rest: which ships those were, and when
// the last one left. So the search builds up groups of ships, one ship at a time, and keeps for
// each group the most that it can be worth by each minute.

// A ship's worth at each minute, which is never negative, or none where it can't leave.
pub data Bid { exporter: Size, worths: List<Int?> }

pub data Contest {
  bids: List<Bid>,
  // For each exporter, what its first departure adds, then its second, and so on, with one for each
  // of its bids. They never rise, and are never negative.
  bonuses: List<List<Int>>,
  gap: Int,
  max_departures: Size,
} where gap >= 1

pub data Award { bid: Size, minute: Int }

// The worth, and then the number of ships, so that a tie goes to the plan that sails more.
type Score = (Int, Int)

// A way to sail a group, which ends with this award.
data Finish { award: Award, worth: Int }

// The positions of some bids, in increasing order.
type Group = List<Size>

// For each group of one size, its finishes. Each is later than the one before it, and worth more.
type Layer = Map<Group, List<Finish>>

// Returns the best awards, in sailing order.
pub fn solve(contest: Contest) -> List<Award> {
  var layers: List<Layer> = [contest.first_layer()]
  var best: Score = (0, 0), best_group = Group()
  while layers.size <= contest.max_departures {
    layer = contest.next_layer(layers[layers.size - 1])
    if layer.is_empty() { break }
    for group, finishes in layer {
      score = (finishes[finishes.size - 1].worth, group.size)
      if score > best { (best, best_group) = (score, group) }
    }

    layers.push(layer)
  }

  contest.retrace(layers, best_group)
}

// Returns how many ships the tide has room for, whatever they're worth.
pub fn most_departures(contest: Contest) -> Size {
  bids = contest.bids.map(bid => Bid { ..bid, worths: bid.worths.map(worth => worth.map(_ => 0)) })
  solve(Contest { ..contest, bids, bonuses: contest.bonuses.map(row => row.map(_ => 0)) }).size
}

// The empty group finishes a gap before minute 0, which leaves the channel free from the start.
fn Contest.first_layer(self) -> Layer {
  Map.of_pairs([(Group(), [Finish { award: Award { bid: 0, minute: -@gap }, worth: 0 }])])
}

// Adds each ship to each group that it can follow.
fn Contest.next_layer(self, layer: Layer) -> Layer {
  var next = Layer()
  for group, finishes in layer {
    for bid in 0..@bids.size {
      if group.has(bid) { continue }
      exporter = @bids[bid].exporter
      bonus = @bonuses[exporter][group.count(member => @bids[member].exporter == exporter)]
      found = @follow(finishes, bid, bonus)
      if found.is_empty() { continue }

      var larger = copy group
      larger.insert(group.partition_point(member => member < bid), bid)
      edit known = next.get_or_insert(larger, [])
      known = merge(known, found)
    }
  }

  next
}

// Returns the finishes in which this bid leaves after a group that has the `earlier` ones.
fn Contest.follow(self, earlier: [Finish], bid: Size, bonus: Int) -> List<Finish> {
  worths = @bids[bid].worths
  var found = List<Finish>(), ahead = 0
  for minute in earlier[0].award.minute + @gap..worths.size {
    while earlier.get(ahead + 1) is some(next) and next.award.minute + @gap <= minute { ahead += 1 }
    own = worths[minute] else continue
    keep_if_better(edit found, Finish {
      award: Award { bid, minute },
      worth: earlier[ahead].worth + own + bonus,
    })
  }

  found
}

// Combines two lists of one group's finishes.
fn merge(left: [Finish], right: [Finish]) -> List<Finish> {
  var merged = List<Finish>(), i = 0, j = 0
  while i < left.size or j < right.size {
    if j == right.size or (i < left.size and left[i].comes_before(right[j])) {
      keep_if_better(edit merged, left[i])
      i += 1
    } else {
      keep_if_better(edit merged, right[j])
      j += 1
    }
  }

  merged
}

fn Finish.comes_before(self, other: Finish) -> Bool {
  (@award.minute, other.worth) <= (other.award.minute, @worth)
}

// A later finish is only of use if it's worth more.
fn keep_if_better(edit finishes: List<Finish>, later: Finish) {
  if finishes.last() is some(last) and last.worth >= later.worth { return }
  finishes.push(later)
}

// Reads a group's best order from the layers, starting at its last ship.
fn Contest.retrace(self, layers: [Layer], take group: Group) -> List<Award> {
  var awards = List<Award>(), latest = Int.max_value()
  while not group.is_empty() {
    finish = layers[group.size][group].last_where(each => each.award.minute <= latest)
      else panic("every finish follows one in the layer before")
    awards.push(finish.award)
    latest = finish.award.minute - @gap
    group.retain(member => member != finish.award.bid)
  }

  awards.reversed()
}
