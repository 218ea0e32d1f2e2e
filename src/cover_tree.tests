test "a line's cover is found at every depth, earliest first" {
  var tree = CoverTree()
  for (cover_id, covered_id) in [(3, 1), (4, 1), (5, 2), (6, 3), (7, 6), (8, 1)] {
    tree.add(cover_id, covered_id)
  }

  expect tree.all_under([1]) == [3, 4, 6, 7, 8] and tree.directly_under(1) == [3, 4, 8]
  expect tree.all_under([3]) == [6, 7] and tree.all_under([4]).is_empty()
  expect tree.all_under([3, 2, 1]) == [3, 4, 5, 6, 7, 8]
}
