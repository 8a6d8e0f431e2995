// Why a copy only has to be tried against the candidates among a block's patterns.
part of selections

// What the block's patterns at these indexes select.
spec fn picks_at(scope: Scope, indexes: [Int], path: Text, name: Text) -> [Pick] {
  indexes.flat_map(at => if scope.edits.patterns.all.get(at) is some(statement) {
    scope.picks_by(statement, path, name)
  } else {
    []
  })
}

// Among the block's first `count` patterns, leaving out some that don't match changes nothing.
proof fn only_candidates_pick(scope: Scope, candidates: [Int], count: Int, path: Text, name: Text) {
  spec patterns = scope.edits.patterns.all

  require 0 <= count <= patterns.size, are_indexes_in_order(candidates, count)
  require every at in 0..count {
    if scope.is_matched(patterns[at].pattern, path) { candidates.has(at) }
  }

  decreases count

  claim patterns[..count].flat_map(statement => scope.picks_by(statement, path, name))
    == picks_at(scope, candidates, path, name)

  if candidates.last() == count - 1 {
    only_candidates_pick(scope, candidates[..candidates.size - 1], count - 1, path, name)
  } else if count > 0 {
    only_candidates_pick(scope, candidates, count - 1, path, name)
  }
}
