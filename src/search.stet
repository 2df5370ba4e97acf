// Searches for a setting of the switches that feeds the wanted buildings.
//
// Take a part of the network that's starved, because it's dark or its feed is overloaded. Any
// answer has to close one of the open switches around it, and if that makes a loop or joins two
// sources, open another on the same path. The search tries each such move, and repeats. A move also
// fixes the switches that its elder siblings moved, so no setting is reached twice, and running out
// of moves shows that there's no answer.
import ./capacity
import ./demand { Assessment }
import ./network { LinkId, Network, PartId }

// How many settings one search may try.
pub type Effort = Int where it >= 1

pub data Problem {
  start: List<Bool>,      // free of loops and joined sources
  is_fixed: List<Bool>,   // for each link, whether it has to stay as it starts
  is_wanted: List<Bool>,  // for each part
}

// For each link, whether some setting has it closed.
pub fn Problem.usable_links(self) -> List<Bool> {
  List.filled_by(@start.size, link => @start[link] or not @is_fixed[link])
}

// A setting that's found meets the demand, but has yet to be settled.
pub type Outcome = found(List<Bool>) | impossible | gave_up

// Fixes one switch. Decisions form chains, each of which stands for a setting.
data Decision { link: LinkId, is_closed: Bool, earlier: Chain }

// The position of a chain's last decision, or none for the start.
type Chain = Size?

// `least_steps` is the fewest switches that any answer which follows from it can have moved.
data Candidate { chain: Chain, shortfall: Int, least_steps: Int }

// `steps` counts the switches that differ from the start once the setting is settled.
data Answer { closed: List<Bool>, steps: Int }

type Search {
  decisions: List<Decision> = [],
  // Taking from each queue in turn follows a promising lead a long way, and still tries all the
  // small changes early, including those that only pay off later.
  by_shortfall: Heap<Candidate> = Heap.of([], has_less_shortfall),
  by_steps: Heap<Candidate> = Heap.of([], has_fewer_steps),
  expanded: Set<Chain> = Set(),
  tried: Int = 0,
  answer: Answer? = none,  // the shortest so far
}

fn has_less_shortfall(a: Candidate, b: Candidate) -> Bool {
  (a.shortfall, a.least_steps) < (b.shortfall, b.least_steps)
}

fn has_fewer_steps(a: Candidate, b: Candidate) -> Bool {
  (a.least_steps, a.shortfall) < (b.least_steps, b.shortfall)
}

pub fn any_setting(network: Network, problem: Problem, effort: Effort) -> Outcome {
  var search = Search {}
  search.consider(network, problem, none)
  if search.answer is none
      and not capacity.might_suffice(network, problem.usable_links(), problem.is_wanted) {
    return :impossible
  }

  loop {
    if search.answer is some(answer) { return :found(answer.closed) }
    candidate = search.next_candidate() else return :impossible
    if search.tried >= effort { return :gave_up }
    search.expand(network, problem, candidate.chain)
  }
}

// Returns `known`, which meets the demand, or another such setting that takes fewer steps to reach.
pub fn nearest_setting(
  network: Network,
  problem: Problem,
  known: [Bool],
  effort: Effort,
) -> List<Bool> {
  var search = Search {}
  search.offer(network, problem, known, demand.assess(network, known, problem.is_wanted))
  search.consider(network, problem, none)
  while search.tried < effort and search.next_candidate() is some(candidate) {
    if search.would_improve(candidate.least_steps) {
      search.expand(network, problem, candidate.chain)
    }
  }

  search.answer?.closed else panic("the known setting was an answer")
}

fn Search.would_improve(self, steps: Int) -> Bool {
  if @answer is some(best) { steps < best.steps } else { true }
}

fn Search.offer(edit self, network: Network, problem: Problem, closed: [Bool], met: Assessment) {
  var steps = 0
  for link, is_closed in met.settle(network, problem.start) {
    if is_closed != problem.start[link] { steps += 1 }
  }

  if @would_improve(steps) { @answer = Answer { closed, steps } }
}

fn Search.next_candidate(edit self) -> Candidate? {
  loop {
    candidate = try if @expanded.size % 2 == 0 {
      @by_shortfall.pop(has_less_shortfall)
    } else {
      @by_steps.pop(has_fewer_steps)
    }

    if not @expanded.has(candidate.chain) {
      @expanded.add(candidate.chain)
      return candidate
    }
  }
}

// Offers a setting as the answer, or queues it to be improved.
fn Search.consider(edit self, network: Network, problem: Problem, chain: Chain) {
  var closed = copy problem.start, moved = 0
  @each_decision(chain, decision => {
    if closed[decision.link] != decision.is_closed { moved += 1 }
    closed[decision.link] = decision.is_closed
  })

  if not @would_improve(moved) { return }

  @tried += 1
  assessment = demand.assess(network, closed, problem.is_wanted)
  if assessment.is_met() { return @offer(network, problem, closed, assessment) }

  // Each dark tree needs a switch closed, and an overload needs one opened and another closed.
  least_steps = moved
    + assessment.dark_roots.size
    + if assessment.overloaded.is_empty() { 0 } else { 2 }
  candidate = Candidate { chain, shortfall: assessment.shortfall, least_steps }
  @by_shortfall.push(candidate, has_less_shortfall)
  @by_steps.push(candidate, has_fewer_steps)
}

// Considers every move that could relieve one starved part.
fn Search.expand(edit self, network: Network, problem: Problem, chain: Chain) {
  var closed = copy problem.start, is_fixed = copy problem.is_fixed
  @each_decision(chain, decision => {
    closed[decision.link] = decision.is_closed
    is_fixed[decision.link] = true
  })

  assessment = demand.assess(network, closed, problem.is_wanted)
  forest = assessment.forest
  var ties_refused = chain
  for tie in fewest_ties(network, assessment, closed, is_fixed) {
    (a, b) = (network.links[tie].a, network.links[tie].b)
    var tie_closed = @decide(ties_refused, tie, is_closed: true)
    if forest.is_unsafe_to_join(network, a, b) {
      for link in forest.path_between(a, b) {
        if is_fixed[link] { continue }
        @consider(network, problem, @decide(tie_closed, link, is_closed: false))
        tie_closed = @decide(tie_closed, link, is_closed: true)
      }
    } else {
      @consider(network, problem, tie_closed)
    }

    ties_refused = @decide(ties_refused, tie, is_closed: false)
  }
}

// The open switches around the starved part that has the fewest, so that dead ends show early.
fn fewest_ties(
  network: Network,
  assessment: Assessment,
  closed: [Bool],
  is_fixed: [Bool],
) -> List<LinkId> {
  is_tie = List.filled_by(closed.size, link => not closed[link] and not is_fixed[link])
  tie_counts = assessment.forest.carried(part => network.links_at(part).count(link => is_tie[link]))
  starved: PartId = (assessment.dark_roots + assessment.overloaded).min_by(part => tie_counts[part])
    else panic("only a setting that falls short is expanded")

  is_starved = assessment.forest.fed_through(starved)
  var ties = List<LinkId>()
  for id, link in network.links {
    if is_tie[id] and (is_starved[link.a] or is_starved[link.b]) { ties.push(id) }
  }

  ties
}

fn Search.decide(edit self, earlier: Chain, link: LinkId, is_closed: Bool) -> Chain {
  @decisions.push(Decision { link, is_closed, earlier })
  @decisions.size - 1
}

fn Search.each_decision(self, chain: Chain, visit: fn(Decision)) {
  var rest = chain
  while rest is some(last) {
    visit(@decisions[last])
    rest = @decisions[last].earlier
  }
}
