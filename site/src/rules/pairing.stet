// Why a hundred thousand meetings at once can't make anything out of nothing.

// Tip `k` and a cell meet only if each has chosen the other.
pub spec fn has_met(k: Int, targets: [Int], winners: [Int]) -> Bool {
  0 <= k < targets.size and 0 <= targets[k] < winners.size and winners[targets[k]] == k
}

// If no pair that meets comes away with more of something, and nobody gains any alone, then there's
// no more of it in all.
pub proof fn nothing_is_gained(
  tips: [Int],
  tips_after: [Int],
  cells: [Int],
  cells_after: [Int],
  targets: [Int],
  winners: [Int],
) {
  require tips.size == targets.size, tips_after.size == targets.size
  require cells.size == winners.size, cells_after.size == winners.size
  require every k, c in targets {
    if has_met(k, targets, winners) {
      tips_after[k] + cells_after[c] <= tips[k] + cells[c]
    } else {
      tips_after[k] <= tips[k]
    }
  }

  require every c in 0..winners.size { has_met(c, winners, targets) or cells_after[c] <= cells[c] }
  claim tips_after.sum() + cells_after.sum() <= tips.sum() + cells.sum()

  if tips.size == 0 { return }

  // Settle the last tip's meeting, and then all of the others.
  last = tips.size - 1
  c = targets[last]
  settled = if has_met(last, targets, winners) {
    cells.with_item_at(c, cells_after[c])
  } else {
    cells
  }

  nothing_is_gained(
    tips[..last],
    tips_after[..last],
    settled,
    cells_after,
    targets[..last],
    winners,
  )
}
