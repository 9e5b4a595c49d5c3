type Node = Int where 0 <= it < 8

test "chains use each link once, and stop only at forks and tips" (pairs: List<(Node, Node)>) {
  links = pairs.map(((from, to)) => Link { from, to })
  degrees = List.filled_by(8, node => {
    links.count(link => link.from == node) + links.count(link => link.to == node)
  })

  var used = List<Size>()
  for chain in chains_of(8, links) {
    var node = chain.from
    for at, step in chain.steps {
      Link { from, to } = links[step.link]
      expect (node, step.to) == if step.is_backward { (to, from) } else { (from, to) }
      expect at == 0 or degrees[node] == 2
      node = step.to
      used.push(step.link)
    }

    expect node == chain.to
    expect chain.from == chain.to or (degrees[chain.from] != 2 and degrees[chain.to] != 2)
  }

  expect used.sorted() == List.filled_by(links.size, link => link)
}
