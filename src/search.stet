// Searches for a setting of the switches that feeds the wanted buildings.
//
// Take a part of the network that's starved, because it's dark or its feed is overloaded. Any
// answer has to bring power into it through a switch that's now open, called a tie. If closing that
// makes a loop or joins two sources, the answer also opens a switch further along, and feeds all
// that's between the two from the tie. The search tries each such move, and repeats. A move also
// rules out its elder siblings, so no answer is reached twice, and running out of moves shows that
// there's none.
import ./capacity
import ./demand { Assessment }
import ./network { LinkId, Network, PartId }
import ./supply { Inlet }

// How many settings one search may try.
pub type Effort = Int where it >= 1

pub data Problem {
  start: List<Bool>,      // free of loops and joined sources
  is_fixed: List<Bool>,   // for each link, whether it has to stay as it starts
  is_wanted: List<Bool>,  // for each part
}

// For each link, whether some setting has it closed.
pub fn Problem.usable_links(self) -> List<Bool> {
  List.filled_by(@start.size, link => @start[link] or not @is_fixed[link])
}

// A setting that's found meets the demand, but has yet to be settled.
pub type Outcome = found(List<Bool>) | impossible | gave_up

type Ruling = feeds(Inlet) | never_feeds(Inlet) | opens(LinkId)

// Decisions form chains, each of which stands for a setting and the answers that can follow from
// it.
data Decision { ruling: Ruling, earlier: Chain }

// The position of a chain's last decision, or none for the start.
type Chain = Size?

// What a chain has decided.
type Branch {
  closed: List<Bool>,
  is_fixed: List<Bool>,
  feeds: Map<PartId, LinkId> = Map(),
  refused: Set<Inlet> = Set(),
}

// `least_steps` is the fewest switches that any answer which follows from it can have moved.
data Candidate { chain: Chain, shortfall: Int, least_steps: Int }

// `steps` counts the switches that differ from the start once the setting is settled.
data Answer { closed: List<Bool>, steps: Int }

type Search {
  decisions: List<Decision> = [],
  // Taking from each queue in turn follows a promising lead a long way, and still tries all the
  // small changes early, including those that only pay off later.
  by_shortfall: Heap<Candidate> = Heap.of([], has_less_shortfall),
  by_steps: Heap<Candidate> = Heap.of([], has_fewer_steps),
  expanded: Set<Chain> = Set(),
  tried: Int = 0,
  answer: Answer? = none,  // the shortest so far
}

fn has_less_shortfall(a: Candidate, b: Candidate) -> Bool {
  (a.shortfall, a.least_steps) < (b.shortfall, b.least_steps)
}

fn has_fewer_steps(a: Candidate, b: Candidate) -> Bool {
  (a.least_steps, a.shortfall) < (b.least_steps, b.shortfall)
}

pub fn any_setting(network: Network, problem: Problem, effort: Effort) -> Outcome {
  var search = Search {}
  search.consider(network, problem, none)
  if search.answer is none
      and not capacity.might_suffice(network, problem.usable_links(), problem.is_wanted) {
    return :impossible
  }

  loop {
    if search.answer is some(answer) { return :found(answer.closed) }
    candidate = search.next_candidate() else return :impossible
    if search.tried >= effort { return :gave_up }
    search.expand(network, problem, candidate.chain)
  }
}

// Returns `known`, which meets the demand, or another such setting that takes fewer steps to reach.
pub fn nearest_setting(
  network: Network,
  problem: Problem,
  known: [Bool],
  effort: Effort,
) -> List<Bool> {
  var search = Search {}
  search.offer(network, problem, known, demand.assess(network, known, problem.is_wanted))
  search.consider(network, problem, none)
  while search.tried < effort and search.next_candidate() is some(candidate) {
    if search.would_improve(candidate.least_steps) {
      search.expand(network, problem, candidate.chain)
    }
  }

  search.answer?.closed else panic("the known setting was an answer")
}

fn Search.would_improve(self, steps: Int) -> Bool {
  if @answer is some(best) { steps < best.steps } else { true }
}

fn Search.offer(edit self, network: Network, problem: Problem, closed: [Bool], met: Assessment) {
  var steps = 0
  for link, is_closed in met.settle(network, problem.start) {
    if is_closed != problem.start[link] { steps += 1 }
  }

  if @would_improve(steps) { @answer = Answer { closed, steps } }
}

fn Search.next_candidate(edit self) -> Candidate? {
  loop {
    candidate = try if @expanded.size % 2 == 0 {
      @by_shortfall.pop(has_less_shortfall)
    } else {
      @by_steps.pop(has_fewer_steps)
    }

    if not @expanded.has(candidate.chain) {
      @expanded.add(candidate.chain)
      return candidate
    }
  }
}

// Offers a setting as the answer, or queues it to be improved.
fn Search.consider(edit self, network: Network, problem: Problem, chain: Chain) {
  var closed = copy problem.start, moved = 0
  @each_ruling(chain, ruling => {
    (link, is_closed) = match ruling {
      :feeds(inlet) => (inlet.link, true)
      :opens(opened) => (opened, false)
      :never_feeds(_) => return
    }

    if closed[link] != is_closed { moved += 1 }
    closed[link] = is_closed
  })

  if not @would_improve(moved) { return }

  @tried += 1
  assessment = demand.assess(network, closed, problem.is_wanted)
  if assessment.is_met() { return @offer(network, problem, closed, assessment) }

  // Each dark tree needs a switch closed, and an overload needs one opened and another closed.
  least_steps = moved
    + assessment.dark_roots.size
    + if assessment.overloaded.is_empty() { 0 } else { 2 }
  candidate = Candidate { chain, shortfall: assessment.shortfall, least_steps }
  @by_shortfall.push(candidate, has_less_shortfall)
  @by_steps.push(candidate, has_fewer_steps)
}

// Considers every move that could relieve one starved part.
fn Search.expand(edit self, network: Network, problem: Problem, chain: Chain) {
  branch = @branch(problem, chain)
  assessment = demand.assess(network, branch.closed, problem.is_wanted)
  var without_ties = chain
  for tie in branch.fewest_ties(network, assessment) {
    var with_tie = @decide(without_ties, :feeds(tie))
    without_ties = @decide(without_ties, :never_feeds(tie))
    outside = network.links[tie.link].other_end(tie.into)
    if not assessment.forest.is_unsafe_to_join(network, tie.into, outside) {
      @consider(network, problem, with_tie)
      continue
    }

    // Follow the power from the tie. Each link on its way is either opened, or passes it on.
    for inlet in assessment.forest.path_between(tie.into, outside) {
      if not branch.is_fixed[inlet.link] {
        @consider(network, problem, @decide(with_tie, :opens(inlet.link)))
      }

      if not branch.allows(network, inlet) { break }
      with_tie = @decide(with_tie, :feeds(inlet))
    }
  }
}

fn Search.branch(self, problem: Problem, chain: Chain) -> Branch {
  var branch = Branch { closed: problem.start, is_fixed: problem.is_fixed }
  @each_ruling(chain, ruling => match ruling {
    :feeds(inlet) => {
      branch.closed[inlet.link] = true
      branch.is_fixed[inlet.link] = true
      branch.feeds[inlet.into] = inlet.link
    }
    :opens(link) => {
      branch.closed[link] = false
      branch.is_fixed[link] = true
    }
    :never_feeds(inlet) => branch.refused.add(inlet)
  })

  branch
}

// A source is never fed, and any other part is fed in just one way.
fn Branch.allows(self, network: Network, inlet: Inlet) -> Bool {
  not network.parts[inlet.into].is_source()
    and not @refused.has(inlet)
    and (@feeds.get(inlet.into) else inlet.link) == inlet.link
}

// The ties into the starved part that has the fewest, so that dead ends show early.
fn Branch.fewest_ties(self, network: Network, assessment: Assessment) -> List<Inlet> {
  proved require assessment.is_for(network, @closed)

  var ties = List<Inlet>(), ties_into = List.filled(network.parts.size, 0)
  for id, link in network.links {
    if @closed[id] or @is_fixed[id] { continue }
    for into in [link.a, link.b] {
      tie = Inlet { link: id, into }
      if not @allows(network, tie) { continue }
      ties.push(tie)
      ties_into[into] += 1
    }
  }

  tie_counts = assessment.forest.carried(part => ties_into[part])
  starved: PartId = assessment.starved().min_by(part => tie_counts[part])
    else panic("only a setting that falls short is expanded")
  is_starved = assessment.forest.fed_through(starved)
  ties.filter(tie => is_starved[tie.into])
}

fn Search.decide(edit self, earlier: Chain, ruling: Ruling) -> Chain {
  @decisions.push(Decision { ruling, earlier })
  @decisions.size - 1
}

fn Search.each_ruling(self, chain: Chain, visit: fn(Ruling)) {
  var rest = chain
  while rest is some(last) {
    visit(@decisions[last].ruling)
    rest = @decisions[last].earlier
  }
}
