import ../rules/farm

test "every stand has trees, and no crown hangs over ground that a line can cross" {
  for stand in farm.obstacles.filter(it => it.kind == :trees) {
    trees = trees_in(stand)
    expect not trees.is_empty()
    expect trees.all(tree => fits(stand.shape, tree.at, tree.radius))
  }
}
