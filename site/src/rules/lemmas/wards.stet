// Why spreading out from the halls marks just the plots that are joined to them.
part of wards

// The halls are marked, no mark is wrong, and each has spread unless it's pending or in hand.
spec fn is_right_so_far(
  owners: Owners,
  is_marked: [Bool; plot_count],
  pending: [Plot],
  in_hand: Plot?,
) -> Bool {
  (every plot in pending { is_marked[plot] }) and every plot: Plot {
    if is_marked[plot] {
      is_joined_to_hall(owners, plot)
        and (in_hand == plot or pending.has(plot) or has_spread_from(owners, is_marked, plot))
    } else {
      plot != owners[plot].hall
    }
  }
}

// Whether each of a plot's neighbors in the same ward is marked.
spec fn has_spread_from(owners: Owners, is_marked: [Bool; plot_count], plot: Plot) -> Bool {
  every next in neighbors(plot) {
    if owners[next] == owners[plot] { is_marked[next] }
  }
}

proof fn a_walk_joins(owners: Owners, plot: Plot, walk: Walk) {
  claim if walk.steps >= 0 and is_walk_from_hall(owners, plot, walk.steps) {
    is_joined_to_hall(owners, plot)
  }
}

// Whether the halls are marked, and the marks have nowhere further to spread.
spec fn has_spread_fully(owners: Owners, is_marked: [Bool; plot_count]) -> Bool {
  every plot: Plot {
    if is_marked[plot] {
      has_spread_from(owners, is_marked, plot)
    } else {
      plot != owners[plot].hall
    }
  }
}

proof fn marks_reach_everywhere(owners: Owners, is_marked: [Bool; plot_count]) {
  require has_spread_fully(owners, is_marked)
  claim every plot: Plot { is_marked[plot] or not is_joined_to_hall(owners, plot) }

  prove every walk: Walk {
    every plot: Plot {
      is_marked[plot] or not is_walk_from_hall(owners, plot, walk.steps)
    }
  } by {
    marks_follow_walks(owners, is_marked, walk.steps)
  }
}

proof fn marks_follow_walks(owners: Owners, is_marked: [Bool; plot_count], steps: Int) {
  require has_spread_fully(owners, is_marked)
  claim every plot: Plot {
    is_marked[plot] or not is_walk_from_hall(owners, plot, steps)
  }

  decreases max(steps, 0)

  if steps > 0 { marks_follow_walks(owners, is_marked, steps - 1) }
}
