const europe = 0
const asia = 1
const france = 2
const spain = 3
const paris = 4

fn atlas() -> Tree {
  var tree = Tree.new()
  _ = tree.add("Europe", none)
  _ = tree.add("Asia", none)
  _ = tree.add("France", europe)
  _ = tree.add("España", europe)
  _ = tree.add("Paris", france)
  tree
}

test "a name is found however it's capitalized" {
  expect atlas().find(" ESPAÑA") == spain and atlas().name(spain) == "España"
  expect atlas().find("Atlantis") is none
}

test "a node includes what's under it at any depth, and nothing else" {
  expect atlas().includes(europe, paris) and atlas().includes(paris, paris)
  expect not atlas().includes(paris, europe) and not atlas().includes(spain, paris)
}

test "the way up ends at the root" {
  expect atlas().ancestors(paris) == [france, europe]
  expect atlas().root(paris) == europe and atlas().root(asia) == asia
}

test "a subtree keeps each branch together" {
  expect atlas().subtree(europe) == [europe, france, paris, spain]
}

test "the outermost nodes leave out repeats and what's already included" {
  expect atlas().outermost([paris, spain, asia, france, spain]) == [asia, france, spain]
}
