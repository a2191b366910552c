test "the last machine of a large cluster sorts before the next rack and the next site" {
  var numbering = Numbering.new(), last = cluster_number, around = List<Size>()
  for (count, is_machine) in [(1000, false), (1000, false), (10_000, true)] {
    parent = last
    for _ in 0..count { last = numbering.next_inside(parent, is_machine) }
    around.push(parent)
  }

  for parent in around[..2] {
    expect last < numbering.next_inside(parent, is_machine: false) < first_spare
  }
}

test "places that don't fit come after those that do, in the order that they were added" {
  var numbering = Numbering.new(), chain: List<Size> = [cluster_number]
  for depth in 0..100 {
    chain.push(numbering.next_inside(chain[depth], is_machine: false))
  }

  expect chain.is_sorted() and Set.of(chain).size == chain.size
  expect chain[50] < numbering.next_inside(cluster_number, is_machine: false) < chain[60]
  expect numbering.next_inside(chain[60], is_machine: true) > chain[100]
}
