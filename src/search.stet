// Chooses which ships sail and when, so that the total worth is greatest. It knows nothing of tides
// or cargo, and counts minutes from 0.
//
// Once some ships have left, only two things matter to the rest: which ships those were, and when
// the last one left. So the search builds up groups of ships, one ship at a time, and keeps for
// each group the most that it can be worth by each minute.
//
// The groups double with each ship. So it drops those that can't beat the best order so far, and if
// there are still too many, it keeps the most promising, and says that it may have missed the best.
//
// Whichever order it finds, closing_up.stet then fills its openings and moves its ships up.
part closing_up, proofs/search

// What a departure gains.
pub type Worth = Int where it >= 0

// A ship's worth at each minute, or none where it can't leave.
pub data Bid { exporter: Size, worths: List<Worth?> }

pub data Contest {
  bids: List<Bid>,
  // For each exporter, what its first departure adds, then its second, and so on, with one for each
  // of its bids. They never rise.
  bonuses: List<List<Worth>>,
  gap: Int,
  max_departures: Size,
} where gap >= 1

pub data Award { bid: Size, minute: Int }

// Whether the ship has a worth at the minute that it's awarded.
pub spec fn Contest.can_leave(self, award: Award) -> Bool {
  @bids.get(award.bid) is some(bid) and bid.worths.get(award.minute) is some(some(_))
}

// Whether these awards keep the rules: each ship leaves once, when it can, and a gap behind all
// those ahead of it, and there are no more than the limit.
pub spec fn Contest.allows(self, awards: [Award]) -> Bool {
  awards.size <= @max_departures and every at, award in awards {
    @can_leave(award) and every ahead in 0..at {
      awards[ahead].bid != award.bid and awards[ahead].minute + @gap <= award.minute
    }
  }
}

pub data Solution {
  awards: List<Award>,  // in sailing order
  is_best: Bool,        // false if the effort ran out before every better order was ruled out
}

// Roughly how many times a search may add a ship to a group.
pub type Effort = Int where it >= 1

// This is enough to try every group of 17 ships.
pub const default_effort = 10_000_000

// A first pass with this few groups finds a good order, so that the second has one to beat.
const quick_width = 16

// The worth, and then the number of ships, so that a tie goes to the plan that sails more.
type Score = (Int, Int)

// A way to sail a group, which ends with this award.
data Finish { award: Award, worth: Worth }

// The positions of some bids, in increasing order.
type Group = List<Size>

// For each group of one size, its finishes. Each is later than the one before it, and worth more.
type Layer = Map<Group, List<Finish>>

// The best order so far.
type Leader { score: Score = (0, 0), awards: List<Award> = [] }

pub fn solve(contest: Contest, effort: Effort) -> Solution {
  claim contest.allows(result.awards) and contest.leaves_no_opening(result.awards)
  claim contest.holds_no_ship(result.awards)

  outlooks = contest.bids.map(bid => Outlook(bid))
  width = width_for(effort, contest.bids.size)
  var leader = Leader {}
  is_best = contest.improve(edit leader, outlooks, min(quick_width, width))
    or contest.improve(edit leader, outlooks, width)

  Solution { awards: contest.close_up(leader.awards), is_best }
}

// Returns how many groups of each size the effort pays for.
fn width_for(effort: Effort, bid_count: Size) -> Int { max(1, effort / max(1, bid_count).pow(2)) }

// Returns an order with as many ships as the tide has room for, whatever they're worth.
pub fn most_departures(contest: Contest, effort: Effort) -> Solution {
  bids = contest.bids.map(bid => Bid { ..bid, worths: bid.worths.map(worth => worth.map(_ => 0)) })
  solve(Contest { ..contest, bids, bonuses: contest.bonuses.map(row => row.map(_ => 0)) }, effort)
}

// Looks for a better order than the leader's, keeping `width` groups of each size. Returns whether
// the leader is now sure to be the best.
fn Contest.improve(self, edit leader: Leader, outlooks: [Outlook], width: Int) -> Bool {
  claim if @allows(old leader.awards) { @allows(leader.awards) }

  var layers: List<Layer> = [@first_layer()]
  var best_dropped: Score = (0, 0)
  while layers.size <= @max_departures and not layers[layers.size - 1].is_empty() {
    invariant layers.size >= 1 and @can_retrace(layers)

    var hopefuls = List<Hopeful>()
    for (group, finishes) in take @next_layer(layers[layers.size - 1]).into_list() {
      invariant every hopeful in hopefuls {
        hopeful.group.size == layers.size
          and @can_finish_all(layers[layers.size - 1], hopeful.group, hopeful.finishes)
      }

      last = finishes[finishes.size - 1]
      if (last.worth, group.size) > leader.score {
        leader = Leader { score: (last.worth, group.size), awards: @retrace(layers, group, last) }
      }

      hopefuls.push(Hopeful { ceiling: @ceiling(outlooks, group, finishes), group, finishes })
    }

    hopefuls.retain(hopeful => hopeful.ceiling > leader.score)
    hopefuls.sort_by(hopeful => hopeful.rank())
    if hopefuls.get(width) is some(dropped) { best_dropped = max(best_dropped, dropped.ceiling) }
    layers.push(Map.of(hopefuls.first_items(width), hopeful => (hopeful.group, hopeful.finishes)))
  }

  best_dropped <= leader.score
}

// A group, with a score that no order that starts with it can exceed.
data Hopeful { ceiling: Score, group: Group, finishes: List<Finish> }

// The highest ceilings come first, and then the groups that free the channel soonest.
fn Hopeful.rank(self) -> (Int, Int, Int) { (-@ceiling.0, -@ceiling.1, @finishes[0].award.minute) }

// For each minute up to the last at which a ship can leave, the most that it's worth from then on.
data Outlook { best_from: List<Int> }

fn Outlook.new(bid: Bid) -> Outlook {
  var best_from = List<Int>()
  for worth in reverse bid.worths {
    if best_from.last() is some(later) {
      best_from.push(max(later, worth else later))
    } else if worth is some(last) {
      best_from.push(last)
    }
  }

  Outlook { best_from: best_from.reversed() }
}

// Supposes that the group is at its best and yet finishes at its earliest, and that each other ship
// is at its best in any turn before its window closes. Ships with deadlines are then best chosen
// greedily, each taking the latest turn that's free.
fn Contest.ceiling(self, outlooks: [Outlook], group: Group, finishes: [Finish]) -> Score {
  start = finishes[0].award.minute + @gap
  var sailed = List.filled(@bonuses.size, 0)
  for bid in group { sailed[@bids[bid].exporter] += 1 }

  var others = List<(Int, Int)>(), bonuses = List<Int>()
  for bid, outlook in outlooks {
    best = outlook.best_from.get(start) else continue
    if group.has(bid) { continue }
    others.push((best, (outlook.best_from.size - 1 - start) / @gap))
    exporter = @bids[bid].exporter
    bonuses.push(@bonuses[exporter][sailed[exporter]])
    sailed[exporter] += 1
  }

  others.sort_by_int(other => -other.0)
  var is_taken = List.filled(min(others.size, @max_departures - group.size), false)
  var worth = finishes[finishes.size - 1].worth, added = 0
  for (best, last_turn) in others {
    turn = is_taken.first_items(last_turn + 1).find_last_where(taken => not taken) else continue
    is_taken[turn] = true
    worth += best
    added += 1
  }

  bonuses.sort()
  (worth + bonuses.last_items(added).sum(), group.size + added)
}

// The empty group finishes a gap before minute 0, which leaves the channel free from the start.
fn Contest.first_layer(self) -> Layer {
  Map.of_pairs([(Group(), [Finish { award: Award { bid: 0, minute: -@gap }, worth: 0 }])])
}

// Adds each ship to each group that it can follow.
fn Contest.next_layer(self, layer: Layer) -> Layer {
  claim @is_next_layer(layer, result)

  var next = Layer()
  for group, finishes in layer {
    invariant @is_next_layer(layer, next)

    for bid in 0..@bids.size {
      invariant @is_next_layer(layer, next)

      if group.has(bid) { continue }
      exporter = @bids[bid].exporter
      bonus = @bonuses[exporter][group.count(member => @bids[member].exporter == exporter)]
      found = @follow(finishes, bid, bonus)
      if found.is_empty() { continue }

      var larger = copy group
      larger.insert(group.partition_point(member => member < bid), bid)
      prove larger.filter(member => member != bid) == group
      prove @can_finish_all(layer, larger, found)
      edit known = next.get_or_insert(larger, [])
      known = merge(known, found)
    }
  }

  next
}

// Returns the finishes in which this bid leaves after a group that has the `earlier` ones.
fn Contest.follow(self, earlier: [Finish], bid: Size, bonus: Worth) -> List<Finish> {
  claim every finish in result {
    finish.award.bid == bid and @can_leave(finish.award) and @can_follow(earlier, finish)
  }

  worths = @bids[bid].worths
  var found = List<Finish>(), ahead = 0
  for minute in earlier[0].award.minute + @gap..worths.size {
    while earlier.get(ahead + 1) is some(next) and next.award.minute + @gap <= minute { ahead += 1 }
    own = worths[minute] else continue
    keep_if_better(edit found, Finish {
      award: Award { bid, minute },
      worth: earlier[ahead].worth + own + bonus,
    })
  }

  found
}

// Combines two lists of one group's finishes.
fn merge(left: [Finish], right: [Finish]) -> List<Finish> {
  claim every finish in result { left.has(finish) or right.has(finish) }

  var merged = List<Finish>(), i = 0, j = 0
  while i < left.size or j < right.size {
    if j == right.size or (i < left.size and left[i].comes_before(right[j])) {
      keep_if_better(edit merged, left[i])
      i += 1
    } else {
      keep_if_better(edit merged, right[j])
      j += 1
    }
  }

  merged
}

fn Finish.comes_before(self, other: Finish) -> Bool {
  (@award.minute, other.worth) <= (other.award.minute, @worth)
}

// A later finish is only of use if it's worth more.
fn keep_if_better(edit finishes: List<Finish>, later: Finish) {
  if finishes.last() is some(last) and last.worth >= later.worth { return }
  finishes.push(later)
}

// Reads from the layers the order in which a group reaches this finish.
fn Contest.retrace(self, layers: [Layer], take group: Group, last: Finish) -> List<Award> {
  proved require 1 <= layers.size <= @max_departures, group.size == layers.size
  proved require @can_retrace(layers), @can_finish(layers[layers.size - 1], group, last)
  claim @allows(result) and result.size == layers.size
  claim never panics  // So the gap rests on the layers, and not on the panic below.

  var awards: List<Award> = [last.award]
  spec var finish = last
  while group.size > 1 {
    invariant awards.size >= 1 and group.size >= 1 and awards.size + group.size == layers.size + 1
    invariant awards[awards.size - 1] == finish.award
    invariant @can_finish(layers[group.size - 1], group, finish)
    invariant every at in 0..awards.size - 1 { not group.has(awards[at].bid) }
    invariant every at, award in awards {
      @can_leave(award) and every later in 0..at {
        awards[later].bid != award.bid and award.minute + @gap <= awards[later].minute
      }
    }

    behind = awards[awards.size - 1]
    group.retain(member => member != behind.bid)
    ahead = layers[group.size][group].last_where(each => each.award.minute <= behind.minute - @gap)
      else panic("every finish follows one in the layer before")
    awards.push(ahead.award)
    spec finish = ahead
  }

  awards.reversed()
}
