// Which line covers which. A line of cover can be defaulted on and covered in turn, so the cover
// for a line is a tree.

pub type CoverTree {
  covered_by_cover: Map<Int, Int> = Map(),
  cover_by_covered: Map<Int, List<Int>> = Map(),
}
  // Cover comes after what it covers, so it can't go round in a circle.
  claim every cover_id, covered_id in @covered_by_cover { covered_id < cover_id }

  // Each line of cover is listed once, under the line that it covers.
  claim every id: Int {
    every cover_id: Int {
      (@cover_by_covered.get(id) else []).count_of(cover_id)
        == if @covered_by_cover.get(cover_id) == id { 1 } else { 0 }
    }
  }

pub fn CoverTree.new() -> CoverTree {
  claim every id: Int { result.above(id) is none }

  CoverTree {}
}

pub fn CoverTree.add(edit self, cover_id: Int, covered_id: Int) {
  require covered_id < cover_id, @above(cover_id) is none
  claim every id: Int {
    @above(id) == if id == cover_id { some(covered_id) } else { (old self).above(id) }
  }

  @covered_by_cover[cover_id] = covered_id
  @cover_by_covered.get_or_insert(covered_id, []).push(cover_id)
}

// The line that this one covers.
pub fn CoverTree.above(self, id: Int) -> Int? { @covered_by_cover.get(id) }

// Whether `lower` covers this line, or covers a line that does, at any depth.
pub spec fn CoverTree.is_under(self, lower: Int, id: Int) -> Bool {
  decreases max(lower - id, 0)
  claim if result { id < lower }

  next = @covered_by_cover.get(lower) else return false
  next == id or (next > id and @is_under(next, id))
}

pub spec fn CoverTree.is_under_any(self, lower: Int, ids: [Int]) -> Bool {
  any id in ids { @is_under(lower, id) }
}

// All the lines that are under any of these, in no particular order.
pub spec fn CoverTree.lines_under(self, ids: [Int]) -> [Int] {
  claim every lower: Int {
    result.count_of(lower) == if @is_under_any(lower, ids) { 1 } else { 0 }
  }

  @covered_by_cover.keys().filter(lower => @is_under_any(lower, ids))
}

pub fn CoverTree.directly_under(self, id: Int) -> [Int] {
  claim every lower: Int {
    result.count_of(lower) == if @above(lower) == id { 1 } else { 0 }
  }

  @cover_by_covered.get(id) else []
}

// The cover for all of these lines together. The earliest comes first.
pub fn CoverTree.all_under(self, ids: [Int]) -> List<Int> {
  claim terminates
  claim every lower: Int {
    result.count_of(lower) == if @is_under_any(lower, ids) { 1 } else { 0 }
  }

  claim result.is_sorted() and is_permutation(result, @lines_under(ids))

  var found = Set<Int>()
  for at, id in ids {
    invariant every lower: Int { found.has(lower) == @is_under_any(lower, ids[..at]) }

    found.extend(@gather_under(id))
  }

  found.keys().sorted()
}

fn CoverTree.gather_under(self, id: Int) -> List<Int> {
  claim terminates
  claim every lower: Int {
    result.count_of(lower) == if @is_under(lower, id) { 1 } else { 0 }
  }

  decreases Int.max_value() - id

  var ids = List<Int>()
  direct = @directly_under(id)
  for at, cover_id in direct {
    invariant every lower: Int {
      ids.count_of(lower)
        == if @branch(lower, id) is some(top) { direct[..at].count_of(top) } else { 0 }
    }

    prove @above(cover_id) == id
    prove every lower: Int {
      (@branch(lower, id) == cover_id) == (lower == cover_id or @is_under(lower, cover_id))
    } by {
      branch_is_above(self, lower, cover_id, id)
    }

    ids.push(cover_id)

    // allow(deep-input): each level is another of the segment's owners, who are at most 200
    ids.append(@gather_under(cover_id))
  }

  ids
}

// The line directly under `id` that `lower` is, or is under.
spec fn CoverTree.branch(self, lower: Int, id: Int) -> Int? {
  decreases max(lower - id, 0)
  claim (result is not none) == @is_under(lower, id)
  claim if result is some(top) { @covered_by_cover.get(top) == id }

  next = try @covered_by_cover.get(lower)
  if next == id { lower } else if next > id { @branch(next, id) } else { none }
}

proof fn branch_is_above(tree: CoverTree, lower: Int, top: Int, id: Int) {
  require tree.covered_by_cover.get(top) == id
  claim (tree.branch(lower, id) == top) == (lower == top or tree.is_under(lower, top))
  decreases max(lower - id, 0)

  if tree.covered_by_cover.get(lower) is some(next) and next > id {
    branch_is_above(tree, next, top, id)
  }
}

// What's under a line of cover is under the line that it covers too.
pub proof fn cover_is_passed_up(tree: CoverTree, lower: Int, top: Int, id: Int) {
  require tree.above(top) == id, tree.is_under(lower, top)
  claim tree.is_under(lower, id)
}
