// Finds a best account of a match, as a minimum-cost flow.
//
// Each place in the team is one unit of flow. It runs through the spans along the track of
// whichever child holds it, and between two spans it can switch tracks, through a pair of nodes
// that stand for going off and coming on. Each mistake that this implies has a cost.
import graph
import ./accounts { Lineup, Span }
import ./certificate { Bias, Prices, mistake_cost, placement_cost }

// What it costs to go against a confirmation. Swapping two children for one span takes at most two
// wrong numbers, two missed substitutions and some time, so it's always cheaper to obey.
const disobedience_cost = 5 * mistake_cost

// The flow library takes no negative costs, so this is added for each place in each span. Every
// account fills the same number of places, so it changes no comparison.
const place_surcharge = 2 * mistake_cost + disobedience_cost

const unlimited = 1 << 30

data Edge { from: Size, to: Size, capacity: Size, cost: Int }

// Numbers the nodes. Boundary `at` is just before span `at`, and there's one after the last span.
data Layout { span_count: Size, child_count: Size }

fn Layout.track(self, at: Size, child: Size) -> Size { at * (@child_count + 2) + child }
fn Layout.going_off(self, at: Size) -> Size { @track(at, @child_count) }
fn Layout.coming_on(self, at: Size) -> Size { @track(at, @child_count + 1) }
fn Layout.source(self) -> Size { @track(@span_count + 1, 0) }
fn Layout.sink(self) -> Size { @source() + 1 }
fn Layout.node_count(self) -> Size { @sink() + 1 }

// The edges for playing come first, span by span.
fn Layout.playing_edge(self, at: Size, child: Size) -> Size { at * @child_count + child }

fn cost_of_placing(span: Span, bias: Bias, child: Size, is_on: Bool) -> Int {
  placement_cost(span, bias, child, is_on)
    + if span.confirms(child, not is_on) { disobedience_cost } else { 0 }
}

fn playing_edges(layout: Layout, spans: [Span], bias: Bias) -> List<Edge> {
  var edges = List<Edge>()
  for at, span in spans {
    for child, mark in span.marks {
      cost = cost_of_placing(span, bias, child, true) - cost_of_placing(span, bias, child, false)
      edges.push(Edge {
        from: layout.track(at, child),
        to: layout.track(at + 1, child),
        capacity: if mark == :absent { 0 } else { 1 },
        cost: cost + place_surcharge,
      })
    }
  }

  edges
}

// The edges for changing the lineup at one boundary, where the team gains `growth` places.
fn changing_edges(layout: Layout, at: Size, free_entries: Size, growth: Int) -> List<Edge> {
  off = layout.going_off(at)
  on = layout.coming_on(at)
  var edges: List<Edge> = [
    Edge { from: off, to: on, capacity: free_entries, cost: 0 },
    Edge { from: off, to: on, capacity: unlimited, cost: mistake_cost },
  ]
  for child in 0..layout.child_count {
    edges.push(Edge { from: layout.track(at, child), to: off, capacity: unlimited, cost: 0 })
    edges.push(Edge { from: on, to: layout.track(at, child), capacity: unlimited, cost: 0 })
  }

  if growth > 0 {
    edges.push(Edge { from: layout.source(), to: off, capacity: growth, cost: 0 })
  }

  if growth < 0 {
    edges.push(Edge { from: off, to: layout.sink(), capacity: -growth, cost: 0 })
  }

  edges
}

fn network_of(layout: Layout, edges: [Edge]) -> graph.Network {
  graph.Network.from_edges(layout.node_count(), edges.map(edge => (Int(edge.from), Int(edge.to))))
    else panic("a match's network has fewer than 2^30 edges")
}

pub type Solution { layout: Layout, edges: List<Edge>, flows: List<u32> }

// Every span has to have the same roster, and some lineup that's allowed.
pub fn solve(spans: [Span], bias: Bias) -> Solution {
  layout = Layout { span_count: spans.size, child_count: spans.first()?.marks.size else 0 }
  var edges = playing_edges(layout, spans, bias), team_size = 0
  for at, span in spans {
    edges.append(changing_edges(layout, at, span.free_entries, span.team_size - team_size))
    team_size = span.team_size
  }

  edges.append(changing_edges(layout, spans.size, 0, -team_size))
  flow = network_of(layout, edges).min_cost_flow(
    layout.source(),
    layout.sink(),
    edges.map(edge => u32(edge.capacity)),
    edges.map(edge => u32(edge.cost)),
    Int.max_value(),
  )

  Solution { layout, edges, flows: flow.edge_flows }
}

pub fn Solution.account(self) -> List<Lineup> {
  List.filled_by(@layout.span_count, at => {
    List.filled_by(@layout.child_count, child => @flows[@layout.playing_edge(at, child)] == 1)
  })
}

// The ways in which the flow could still be changed by one unit, each with what that would cost.
fn Solution.residual_edges(self) -> List<Edge> {
  var residual = List<Edge>()
  for at, edge in @edges {
    if @flows[at] < edge.capacity { residual.push(edge) }
    if @flows[at] > 0 {
      residual.push(Edge { from: edge.to, to: edge.from, capacity: @flows[at], cost: -edge.cost })
    }
  }

  residual
}

// A number for each node, which no residual edge raises by more than it costs.
fn Solution.potentials(self) -> List<Int> {
  residual = @residual_edges()
  nodes = List.filled_by(@layout.node_count(), node => Int(node))

  // allow(slow-guard): the search itself visits every node.
  paths = network_of(@layout, residual)
      .bellman_ford(nodes, residual.map(edge => i32(edge.cost))) catch _ {
    panic("a cheapest flow has no cycle that would make it cheaper")
  }

  nodes.map(node => paths.cost(node) else panic("every node is a start"))
}

// For each span and child, whether an equally cheap account puts a child who's there in the other
// place. That's so when the child's edge is on a residual cycle that costs nothing.
pub fn Solution.alternatives(self) -> List<List<Bool>> {
  potentials = @potentials()
  tight = @residual_edges().filter(edge => edge.is_tight(potentials))
  component = network_of(@layout, tight).graph.strongly_connected_components().labels
  List.filled_by(@layout.span_count, at => {
    List.filled_by(@layout.child_count, child => {
      edge = @edges[@layout.playing_edge(at, child)]
      edge.is_tight(potentials) and component[edge.from] == component[edge.to]
    })
  })
}

fn Edge.is_tight(self, potentials: [Int]) -> Bool { potentials[@from] + @cost == potentials[@to] }

// The prices that show this flow's account to be the cheapest.
pub fn Solution.prices(self) -> List<Prices> {
  potentials = @potentials()
  List.filled_by(@layout.span_count, at => {
    base = potentials[@layout.going_off(at)]
    Prices {
      place: potentials[@layout.going_off(at + 1)] - base - place_surcharge,
      change: potentials[@layout.coming_on(at)] - base,
      entry: List.filled_by(
        @layout.child_count,
        child => potentials[@layout.track(at, child)] - base,
      ),
    }
  })
}
