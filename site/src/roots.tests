import random
import ./ground { least_rise }

fn grown(tree: Tree, seed: Int) -> List<Branch> {
  var rng = random.new(seed)
  grow(tree, edit rng)
}

test "the roots come in at an edge, and stay under the floor" {
  branches = grown(each(Tree.fig, Tree.olive, Tree.cypress), each(0..20))
  expect margin(entry(branches)).is_near(0.0, 0.001)
  expect branches.all(branch => branch.nodes.all(node => margin(node.at) > -0.001))
}

test "every branch forks from an earlier one" {
  branches = grown(:cypress, each(0..20))
  for i in 1..branches.size {
    expect is_near(branches[..i], branches[i].nodes[0].at, 0.001)
  }
}

test "a tree has its own number of branches that push hard enough to show" {
  tree = each(Tree.fig, Tree.olive, Tree.cypress)
  branches = grown(tree, each(0..20))
  showing = branches.count(branch => branch.nodes.any(node => node.push >= F64(least_rise)))
  expect showing == tree.branches
}
