// What's true of the search's layers, which is why an order that's read from them keeps the rules.
part of search

// Whether a ship of the group can make this finish, a gap after one that the rest of the group has
// in the layer before.
spec fn Contest.can_finish(self, before: Layer, group: Group, finish: Finish) -> Bool {
  @can_leave(finish.award)
    and group.has(finish.award.bid)
    and before.get(group.filter(member => member != finish.award.bid)) is some(earlier)
    and @can_follow(earlier, finish)
}

spec fn Contest.can_follow(self, earlier: [Finish], finish: Finish) -> Bool {
  any ahead in earlier { ahead.award.minute + @gap <= finish.award.minute }
}

spec fn Contest.can_finish_all(self, before: Layer, group: Group, finishes: [Finish]) -> Bool {
  every finish in finishes { @can_finish(before, group, finish) }
}

// Whether each layer has the groups of its own size, and all their finishes lead back to the first.
spec fn Contest.can_retrace(self, layers: [Layer]) -> Bool {
  every size, layer in layers {
    every group, finishes in layer {
      group.size == size and (size == 0 or @can_finish_all(layers[size - 1], group, finishes))
    }
  }
}

// Whether each group is one from the layer before with another ship, which leaves last.
spec fn Contest.is_next_layer(self, before: Layer, layer: Layer) -> Bool {
  every group, finishes in layer {
    @can_finish_all(before, group, finishes)
      and any smaller, _ in before { group.size == smaller.size + 1 }
  }
}
