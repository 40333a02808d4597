// Reports what the search left unmatched.

part of align

// What wasn't matched in one graph. Id is that graph's type of id, and Other is the other graph's.
// Nodes are listed in the order that they were added.
pub data Leftovers<Id, Other> {
  // The unmatched nodes that have a candidate with at least one vote.
  doubtful: List<Doubt<Id, Other>>,
  // The other unmatched nodes.
  unsupported: List<Id>,
  // The edges between matched nodes that the other graph doesn't have. If it has just one direction
  // of a two-way edge, this lists the other direction.
  extra_edges: List<Edge<Id>>,
  // The edges that have an unmatched end, and so can't be looked for in the other graph.
  unmatched_edges: List<Edge<Id>>,
}

pub data Edge<Id> { from: Id, to: Id, is_two_way: Bool }

// An unmatched node, a candidate that no other beats, and why that pair wasn't accepted.
pub data Doubt<Id, Other> { node: Id, candidate: Other, votes: Size, reason: Reason<Id, Other> }

pub type Reason<Id, Other> =
  // The pair has fewer votes than the margin, or than min_votes if it needs that many.
  | too_few_votes
  // The node has another candidate, with this many votes, which the pair doesn't lead by the
  // margin.
  | other_candidate(Other, Size)
  // The same is true of another node that could be the candidate's partner.
  | other_suitor(Id, Size)

fn leftovers<Id: Key + Copy + Owned, Other: Key + Copy + Owned>(
  here: Side<Id>,
  there: Side<Other>,
  both: Network,
  matched: Matching,
  polls: [Poll],
  bar: Bar,
) -> Leftovers<Id, Other> {
  spec end = here.first + here.ids.size
  proved require search.are_only_for_unmatched(polls, matched)
  claim result.has_nodes(here, matched, end) and result.has_edges(here, both.edges, matched, end, 0)
  claim result.reports(here, there, both.edges, polls, bar)

  var found = Leftovers<Id, Other> {
    doubtful: [],
    unsupported: [],
    extra_edges: [],
    unmatched_edges: [],
  }

  for number in here.first..here.first + here.ids.size {
    // The report is complete for the earlier nodes.
    invariant found.has_nodes(here, matched, number)
      and found.has_edges(here, both.edges, matched, number, 0)

    node = u32(number)
    found.add_node(here, there, both, matched, polls, bar, node)
    found.add_edges(here, both, matched, node)
  }

  found
}

// Lists a node if it's unmatched.
fn Leftovers.add_node<Id: Key + Copy + Owned, Other: Key + Copy + Owned>(
  edit self,
  here: Side<Id>,
  there: Side<Other>,
  both: Network,
  matched: Matching,
  polls: [Poll],
  bar: Bar,
  node: Node,
) {
  proved require search.are_only_for_unmatched(polls, matched), @has_nodes(here, matched, node)
  proved require @reports(here, there, both.edges, polls, bar)
  claim @has_nodes(here, matched, node + 1) and @reports(here, there, both.edges, polls, bar)
  claim @extra_edges == old @extra_edges and @unmatched_edges == old @unmatched_edges

  if doubt(here, there, both, polls, bar, node) is some(doubted) {
    @doubtful.push(doubted)
  } else if matched.is_free(node) {
    @unsupported.push(here.id(node))
  }
}

// Lists the edges at a node that aren't on both sides. An edge is listed from its earlier end.
fn Leftovers.add_edges<Id: Key + Copy + Owned, Other: Key + Copy + Owned>(
  edit self,
  here: Side<Id>,
  both: Network,
  matched: Matching,
  node: Node,
) {
  proved require @has_edges(here, both.edges, matched, node, 0)
  claim @has_edges(here, both.edges, matched, node + 1, 0)
  claim @doubtful == old @doubtful and @unsupported == old @unsupported

  links = both.links(node)
  for at, link in links {
    invariant @has_edges(
      here,
      both.edges,
      matched,
      node,
      if at == 0 { 0 } else { links[at - 1].neighbor + 1 },
    )

    proof no_neighbor_between(both.edges, links, node, at)
    if link.neighbor < node { continue }
    if matched.partner(node) is some(from) and matched.partner(link.neighbor) is some(to) {
      missing = link.ways & ~both.ways(from, to)
      proof ways_missing(both.edges, node, link.neighbor, from, to)
      if missing != 0 {
        edge = here.edge(node, link.neighbor, missing)
        proof lists_one_more(@extra_edges, edge)
        @extra_edges.push(edge)
      }
    } else {
      edge = here.edge(node, link.neighbor, link.ways)
      proof lists_one_more(@unmatched_edges, edge)
      @unmatched_edges.push(edge)
    }
  }
}

fn Side.edge(self, node: Node, neighbor: Node, ways: network.Ways) -> Edge<Id> {
  proved require 1 <= ways <= 3
  claim every a: Id {
    every b: Id {
      result.leads(a, b)
        == ((ways != network.inward and @number(a) == Int(node) and @number(b) == Int(neighbor))
          or (ways != network.outward and @number(a) == Int(neighbor) and @number(b) == Int(node)))
    }
  }

  (from, to) = if ways == network.inward { (neighbor, node) } else { (node, neighbor) }
  Edge { from: @id(from), to: @id(to), is_two_way: ways == network.both_ways }
}

// Says why a node's best candidate wasn't accepted, or returns none if its poll is empty.
fn doubt<Id: Key + Copy + Owned, Other: Key + Copy + Owned>(
  here: Side<Id>,
  there: Side<Other>,
  both: Network,
  polls: [Poll],
  bar: Bar,
  node: Node,
) -> Doubt<Id, Other>? {
  claim (result is none) == (polls.get(node)?.leader is none)
  claim if result is some(found) {
    here.number(found.node) == Int(node) and found.reports(here, there, both.edges, polls, bar)
  }

  best = try polls[node].leader
  fewest_votes = bar.fewest_votes(bar.is_lowered(both, node) and bar.is_lowered(both, best.node))
  reason: Reason<Id, Other> = if best.votes < fewest_votes {
    :too_few_votes
  } else if polls[node].winner(fewest_votes) is none {
    rival = polls[node].best_except(best.node) else panic("only a rival stops a win")
    :other_candidate(there.id(rival.node), rival.votes)
  } else {
    rival = polls[best.node].best_except(node) else panic("a pair with no rival is accepted")
    :other_suitor(here.id(rival.node), rival.votes)
  }

  Doubt { node: here.id(node), candidate: there.id(best.node), votes: best.votes, reason }
}
