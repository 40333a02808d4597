// Why a pair's votes can be counted by going through one node's links.

part of matching

// Whether a node's neighbor is in one of the first pairs, which votes for matching it to the other.
pub spec fn Matching.is_voter(
  self,
  edges: [Edge],
  node: Node,
  neighbor: Node,
  other: Node,
  pair_count: Int,
) -> Bool {
  @entries.get(neighbor) is some(some(entry))
    and entry.position < pair_count
    and are_joined_alike(edges, node, neighbor, other, entry.partner)
}

pub proof fn links_give_votes(
  matching: Matching,
  edges: [Edge],
  links: [Link],
  node: Node,
  other: Node,
  pair_count: Int,
) {
  require are_links_of(links, edges, node), 0 <= pair_count <= matching.pairs.size
  decreases pair_count
  claim links.count(link => matching.is_voter(edges, node, link.neighbor, other, pair_count))
    == first_votes(edges, matching.pairs[..pair_count], node, other)

  if pair_count > 0 {
    last = matching.pairs[pair_count - 1]
    links_give_votes(matching, edges, links, node, other, pair_count - 1)
    by_left = are_joined_alike(edges, node, last.left, other, last.right)
    by_right = are_joined_alike(edges, node, last.right, other, last.left)

    // Each of the last pair's nodes has at most one link, so it adds at most one vote.
    count_one_neighbor(edges, links, node, last.left, by_left)
    count_one_neighbor(edges, links, node, last.right, by_right)  // The same on the right.
    counts_add(
      links,
      link => matching.is_voter(edges, node, link.neighbor, other, pair_count),
      link => matching.is_voter(edges, node, link.neighbor, other, pair_count - 1),
      link => by_left and link.neighbor == last.left,
      link => by_right and link.neighbor == last.right,
    )
  }
}

// The same two, for second votes.
pub spec fn Matching.is_seconder(
  self,
  edges: Edges,
  node: Node,
  neighbor: Node,
  other: Node,
  pair_count: Int,
) -> Bool {
  @entries.get(neighbor) is some(some(entry))
    and entry.position < pair_count
    and earn_second_vote(edges, node, neighbor, other, entry.partner)
}

pub proof fn links_give_second_votes(
  matching: Matching,
  edges: Edges,
  links: [Link],
  node: Node,
  other: Node,
  pair_count: Int,
) {
  require are_links_of(links, edges.all, node), 0 <= pair_count <= matching.pairs.size
  decreases pair_count
  claim links.count(link => matching.is_seconder(edges, node, link.neighbor, other, pair_count))
    == second_votes(edges, matching.pairs[..pair_count], node, other)

  if pair_count > 0 {
    last = matching.pairs[pair_count - 1]
    links_give_second_votes(matching, edges, links, node, other, pair_count - 1)
    by_left = earn_second_vote(edges, node, last.left, other, last.right)
    by_right = earn_second_vote(edges, node, last.right, other, last.left)

    // Each of the last pair's nodes has at most one link, so it adds at most one vote.
    count_one_neighbor(edges.all, links, node, last.left, by_left)
    count_one_neighbor(edges.all, links, node, last.right, by_right)  // The same on the right.
    counts_add(
      links,
      link => matching.is_seconder(edges, node, link.neighbor, other, pair_count),
      link => matching.is_seconder(edges, node, link.neighbor, other, pair_count - 1),
      link => by_left and link.neighbor == last.left,
      link => by_right and link.neighbor == last.right,
    )
  }
}

proof fn counts_add(
  links: [Link],
  whole: fn(Link) -> Bool,
  a: fn(Link) -> Bool,
  b: fn(Link) -> Bool,
  c: fn(Link) -> Bool,
) {
  require every link in links {
    Int(whole(link)) == Int(a(link)) + Int(b(link)) + Int(c(link))
  }

  claim links.count(whole) == links.count(a) + links.count(b) + links.count(c)
}

// A neighbor has just one link.
proof fn count_one_neighbor(
  edges: [Edge],
  links: [Link],
  node: Node,
  neighbor: Node,
  is_counted: Bool,
) {
  require are_links_of(links, edges, node)
  require not is_counted or ways_between(edges, node, neighbor) != 0
  claim links.count(link => is_counted and link.neighbor == neighbor) == Int(is_counted)
}

pub proof fn votes_of_one_more(edges: [Edge], pairs: [Pair], last: Pair, a: Node, b: Node) {
  claim first_votes(edges, pairs + [last], a, b)
    == first_votes(edges, pairs, a, b)
      + Int(are_joined_alike(edges, a, last.left, b, last.right))
      + Int(are_joined_alike(edges, a, last.right, b, last.left))
}

pub proof fn second_votes_of_one_more(edges: Edges, pairs: [Pair], last: Pair, a: Node, b: Node) {
  claim second_votes(edges, pairs + [last], a, b)
    == second_votes(edges, pairs, a, b)
      + Int(earn_second_vote(edges, a, last.left, b, last.right))
      + Int(earn_second_vote(edges, a, last.right, b, last.left))
}

pub proof fn sides_stay_apart(edges: [Edge], left_count: Int, a: Node, b: Node) {
  require keeps_sides_apart(edges, left_count)
  claim if leads(edges, a, b) or leads(edges, b, a) { (a < left_count) == (b < left_count) }
}

pub proof fn no_neighbor_between(edges: [Edge], links: [Link], node: Node, at: Int) {
  require are_links_of(links, edges, node), 0 <= at < links.size
  claim every other: Node {
    if other < links[at].neighbor and (at == 0 or links[at - 1].neighbor < other) {
      not leads(edges, node, other) and not leads(edges, other, node)
    }
  }
}

pub proof fn ways_meet(edges: [Edge], a: Node, a_end: Node, b: Node, b_end: Node) {
  claim ((ways_between(edges, b, b_end) & ways_between(edges, a, a_end)) != 0)
    == are_joined_alike(edges, a, a_end, b, b_end)
}
