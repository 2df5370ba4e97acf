// Searches for a setting of the switches that feeds the wanted buildings.
//
// Take a part of the network that's starved, because it's dark or its feed is overloaded. Any
// answer has to bring power into it through a switch that's now open, called a tie. If closing that
// makes a loop or joins two sources, the answer also opens a switch further along, and feeds all
// that's between the two from the tie. The search tries each such move, and repeats. A move also
// rules out its elder siblings, so no answer is reached twice, and running out of moves shows that
// there's none.
import ./aim { Aim, Cost, NearNormal, NearStart }
import ./capacity
import ./demand { Assessment, Gap }
import ./exchange { Circuit, Exchanges }
import ./interruption { Spared }
import ./network { LinkId, Network, PartId }
import ./normal
import ./routing { Routing }
import ./safety
import ./supply { Forest, Inlet }
import ./trial { Trial }

part proofs/search

// How many settings one search may try.
pub type Effort = Int where it >= 1

// The best that a search found. If it stopped at its effort, there may be a better one.
pub data Best<T> { found: T, stopped_early: Bool }

pub data Problem {
  start: List<Bool>,      // free of loops and joined sources
  is_fixed: List<Bool>,   // for each link, whether it has to stay as it starts
  is_wanted: List<Bool>,  // for each part
}

// For each link, whether some setting has it closed.
pub fn Problem.usable_links(self) -> List<Bool> {
  List.filled_by(@start.size, link => @start[link] or not @is_fixed[link])
}

// Settling may open the end of a cable that was only fixed to save work, so that one is freed.
pub fn Problem.starting_at(self, settled: [Bool]) -> Problem {
  is_fixed = List.filled_by(@start.size, link => @is_fixed[link] and settled[link] == @start[link])
  Problem { start: settled, is_fixed, is_wanted: @is_wanted }
}

pub fn Problem.leaves_fixed_links(self, setting: [Bool]) -> Bool {
  claim if result {
    setting.size == @start.size and every link, is_fixed in @is_fixed {
      if is_fixed and link < setting.size { setting[link] == @start[link] }
    }
  }

  if setting.size != @start.size { return false }
  for link, is_closed in setting {
    if @is_fixed[link] and is_closed != @start[link] { return false }
  }

  true
}

pub spec fn Problem.is_solved_by(self, network: Network, routing: Routing) -> Bool {
  routing.meets(network, @is_wanted) and routing.obeys(network, @start, @is_fixed)
}

// The routing is safe and moves no fixed link, though it may not feed all that's wanted.
pub spec fn Problem.permits(self, network: Network, routing: Routing) -> Bool {
  routing.leads_from_sources(network)
    and routing.fits_limits(network)
    and routing.obeys(network, @start, @is_fixed)
}

// A setting that's found meets the demand, but has yet to be settled.
pub type Outcome = found(List<Bool>) | impossible | gave_up

type Ruling = feeds(Inlet) | never_feeds(Inlet) | opens(LinkId)

// Decisions form chains, each of which stands for a setting and the answers that can follow from
// it.
data Decision { ruling: Ruling, earlier: Chain }

// The position of a chain's last decision, or none for the start.
type Chain = Size?

// What a chain has decided.
type Branch {
  closed: List<Bool>,
  is_fixed: List<Bool>,
  feeds: Map<PartId, LinkId> = Map(),
  refused: Set<Inlet> = Set(),
}

// No answer that follows from it costs less than `least`.
data Candidate { chain: Chain, shortfall: Int, least: Cost }

data Answer { closed: List<Bool>, cost: Cost }

type Search<A: Aim> {
  network: read Network,
  problem: read Problem,
  aim: A,
  decisions: List<Decision> = [],
  // Taking from each queue in turn follows a promising lead a long way, and still tries all the
  // small changes early, including those that only pay off later.
  by_shortfall: Heap<Candidate> = Heap.of([], has_less_shortfall),
  by_cost: Heap<Candidate> = Heap.of([], costs_less),
  expanded: Set<Chain> = Set(),
  tried: Int = 0,
  answer: Answer? = none,  // the best so far
}
  claim every id, decision in @decisions { is_among(decision.earlier, id) }
  claim every chain in @expanded { is_among(chain, @decisions.size) }
  claim every candidate in @by_shortfall.items() { is_among(candidate.chain, @decisions.size) }
  claim every candidate in @by_cost.items() { is_among(candidate.chain, @decisions.size) }

fn has_less_shortfall(a: Candidate, b: Candidate) -> Bool {
  (a.shortfall, a.least) < (b.shortfall, b.least)
}

fn costs_less(a: Candidate, b: Candidate) -> Bool {
  (a.least, a.shortfall) < (b.least, b.shortfall)
}

pub fn any_setting(network: Network, problem: Problem, effort: Effort) -> Outcome {
  claim if result is :impossible {
    every routing: Routing { not problem.is_solved_by(network, routing) }
  }

  aim = NearStart { start: problem.start, spared: Spared.nobody() }
  var search = Search { network, problem, aim }
  search.consider(none, Trial(problem.start, problem.start))
  if search.answer is none
      and not capacity.might_suffice(network, problem.usable_links(), problem.is_wanted) {
    return :impossible
  }

  loop {
    invariant every routing: Routing {
      if problem.is_solved_by(network, routing) { search.leads_to(routing) }
    }

    if search.answer is some(answer) { return :found(answer.closed) }
    candidate = search.next_candidate() else return :impossible
    if search.tried >= effort { return :gave_up }
    search.expand(candidate.chain)
  }
}

// Returns `known`, which meets the demand, or another such setting that interrupts fewer of the
// spared buildings, or as few in fewer steps.
pub fn best_setting(
  network: Network,
  problem: Problem,
  known: [Bool],
  take spared: Spared,
  effort: Effort,
) -> Best<List<Bool>> {
  aim = NearStart { start: problem.start, spared }
  Search { network, problem, aim }.improve_on(known, effort)
}

// The same, except that the fewest switches off normal comes first. The problem has to start at
// `normal.nearest_setting`.
pub fn most_normal_setting(
  network: Network,
  problem: Problem,
  known: [Bool],
  take spared: Spared,
  effort: Effort,
) -> Best<List<Bool>> {
  has_loop = normal.switches_off(network, problem.start).any(link => not problem.is_fixed[link])
  Search { network, problem, aim: NearNormal { has_loop, spared } }.improve_on(known, effort)
}

fn Search.improve_on(take self, known: [Bool], effort: Effort) -> Best<List<Bool>> {
  var stopped_early = false
  @offer(known, demand.assess(@network, known, @problem.is_wanted))
  @consider(none, Trial(@problem.start, @problem.start))
  while not stopped_early and @next_candidate() is some(candidate) {
    if not @would_improve(candidate.least) { continue }
    stopped_early = @tried >= effort
    if not stopped_early { @expand(candidate.chain) }
  }

  Best { found: @answer?.closed else panic("the known setting was an answer"), stopped_early }
}

fn Search.would_improve(self, cost: Cost) -> Bool {
  if @answer is some(best) { cost < best.cost } else { true }
}

fn Search.offer(edit self, closed: [Bool], met: Assessment) {
  claim @answer is not none and identical(self, Search { ..old self, answer: @answer })

  cost = @aim.cost_of(@network, closed, met)
  if @would_improve(cost) { @answer = Answer { closed, cost } }
}

fn Search.next_candidate(edit self) -> Candidate? {
  claim if result is some(candidate) { is_among(candidate.chain, @decisions.size) }
  claim every chain: Chain {
    if (old self).is_waiting(chain) {
      @is_waiting(chain) or (result is some(candidate) and candidate.chain == chain)
    }
  }

  claim if result is none {
    every chain: Chain { not (old self).is_waiting(chain) }
  }

  loop {
    invariant every chain: Chain {
      if (old self).is_waiting(chain) { @is_waiting(chain) }
    }

    candidate = try if @expanded.size % 2 == 0 {
      @by_shortfall.pop(has_less_shortfall)
    } else {
      @by_cost.pop(costs_less)
    }

    if not @expanded.has(candidate.chain) {
      @expanded.add(candidate.chain)
      return candidate
    }
  }
}

// Queues a chain's setting to be improved, unless it already costs too much.
fn Search.consider(edit self, chain: Chain, trial: Trial, foreseen: Gap? = none) {
  proved require is_among(chain, @decisions.size)
  claim @builds_on(old self) and @decisions == old @decisions
  claim @answer is not none or @is_waiting(chain) or @expanded.has(chain)

  so_far = @aim.cost_so_far(@network, trial)
  is_promising = @would_improve(so_far)
  if is_promising or A.counts_ruled_out { @tried += 1 }
  if not is_promising { return }

  // If it's foreseen to fall short, it needn't be assessed until its turn comes.
  gap = if foreseen is some(known) and not known.is_met() {
    known
  } else {
    @try_as_answer(trial.closed)
  }

  @queue(@candidate_for(chain, so_far, gap))
}

// Offers the setting if it meets the demand. Returns how far it is from that.
fn Search.try_as_answer(edit self, closed: [Bool]) -> Gap {
  claim @builds_on(old self) and @decisions == old @decisions

  assessment = demand.assess(@network, closed, @problem.is_wanted)
  if assessment.is_met() { @offer(closed, assessment) }
  assessment.gap()
}

fn Search.candidate_for(self, chain: Chain, so_far: Cost, gap: Gap) -> Candidate {
  claim result.chain == chain

  if gap.is_met() {
    // Going round a bus takes three steps, which can be fewer than switching off each unwanted
    // building on it. That's rare, so it's the least promising of leads.
    Candidate { chain, shortfall: Int.max_value(), least: @aim.cost_after(so_far, 0, 3) }
  } else {
    // Each dark tree needs a switch closed, and an overload needs one opened and another closed.
    to_relieve = if gap.is_overloaded { 2 } else { 0 }
    least = @aim.cost_after(so_far, gap.dark_trees, to_relieve)
    Candidate { chain, shortfall: gap.shortfall, least }
  }
}

fn Search.queue(edit self, take candidate: Candidate) {
  proved require is_among(candidate.chain, @decisions.size)
  claim @builds_on(old self) and @decisions == old @decisions
  claim @is_waiting(old candidate.chain) or @expanded.has(old candidate.chain)

  @by_shortfall.push(candidate, has_less_shortfall)
  @by_cost.push(candidate, costs_less)
}

// Considers every move that could relieve one starved part, or else could better an answer.
fn Search.expand(edit self, chain: Chain) {
  proved require is_among(chain, @decisions.size)
  claim @builds_on(old self)
  claim every routing: Routing {
    if @problem.is_solved_by(@network, routing) and (old self).describes(chain, routing) {
      @leads_to(routing)
    }
  }

  branch = @narrowed(@branch(chain))
  prove every routing: Routing {
    if @answer is none and @problem.is_solved_by(@network, routing) and @describes(chain, routing) {
      branch.describes(@network, routing)
    }
  }

  assessment = demand.assess(@network, branch.closed, @problem.is_wanted)
  ties = if @answer is not none and assessment.is_met() {
    branch.ties(@network)
  } else {
    branch.fewest_ties(@network, assessment)
  }

  exchanges = Exchanges(@network, assessment, @problem.is_wanted)
  var trial = Trial(@problem.start, branch.closed)
  var without_ties = chain
  for index, tie in ties {
    invariant @builds_on(old self) and is_among(without_ties, @decisions.size)
    invariant every routing: Routing {
      if @problem.is_solved_by(@network, routing) and (old self).describes(chain, routing) {
        @leads_to(routing)
          or (@describes(without_ties, routing)
            and any i in index..ties.size { routing.feeds(ties[i].link, ties[i].into) })
      }
    }

    with_tie = @decide(without_ties, :feeds(tie))
    without_ties = @decide(without_ties, :never_feeds(tie))
    outside = @network.links[tie.link].other_end(tie.into)
    trial.move(tie.link)
    if assessment.forest.is_unsafe_to_join(@network, tie.into, outside) {
      circuit = exchanges.circuit(@network, tie)
      proof circuit_is_broken(@network, branch, assessment.forest, circuit)
      @consider_openings(branch, circuit, with_tie, trial)
    } else {
      @consider(with_tie, trial, exchanges.gap_after_closing(@network, tie.link))
    }

    trial.move_back(tie.link)
  }
}

// Follows the power from a tie that can't just be closed. Each link on its way is either opened, or
// passes it on.
fn Search.consider_openings(
  edit self,
  branch: Branch,
  circuit: Circuit,
  with_tie: Chain,
  take trial: Trial,  // with the tie closed
) {
  proved require is_among(with_tie, @decisions.size)
  proved require branch.must_break(@network, circuit.tie, circuit.path())
  claim @builds_on(old self)
  claim every routing: Routing {
    if branch.describes(@network, routing)
        and (old self).describes(with_tie, routing)
        and routing.feeds(circuit.tie.link, circuit.tie.into) {
      @leads_to(routing)
    }
  }

  var passed_on = with_tie
  for index, opening in circuit.openings {
    invariant every routing: Routing {
      if branch.describes(@network, routing)
          and (old self).describes(with_tie, routing)
          and routing.feeds(circuit.tie.link, circuit.tie.into) {
        @leads_to(routing)
          or (@describes(passed_on, routing)
            and follows_path(routing, circuit.tie, circuit.path(), index))
      }
    }

    inlet = opening.inlet
    if not branch.is_fixed[inlet.link] {
      opened = @decide(passed_on, :opens(inlet.link))
      trial.move(inlet.link)
      @consider(opened, trial, opening.gap)
      trial.move_back(inlet.link)
    }

    if not branch.allows(@network, inlet) { return }
    passed_on = @decide(passed_on, :feeds(inlet))
  }
}

fn Search.branch(self, chain: Chain) -> Branch {
  proved require is_among(chain, @decisions.size)
  claim every routing: Routing {
    if @problem.is_solved_by(@network, routing) and @describes(chain, routing) {
      result.describes(@network, routing)
    }
  }

  var branch = Branch { closed: @problem.start, is_fixed: @problem.is_fixed }
  for ruling in @rulings(chain) {
    match ruling {
      :feeds(inlet) => {
        branch.closed[inlet.link] = true
        branch.is_fixed[inlet.link] = true
        branch.feeds[inlet.into] = inlet.link
      }
      :opens(link) => {
        branch.closed[link] = false
        branch.is_fixed[link] = true
      }
      :never_feeds(inlet) => branch.refused.add(inlet)
    }
  }

  branch
}

// Fixes each link that can't be moved without costing more than the best answer does.
fn Search.narrowed(self, take branch: Branch) -> Branch {
  claim if @answer is none { identical(result, old branch) }

  best = @answer else return branch
  held = @aim.held_by(@network, branch.closed, best.cost)
  for link in held.links { branch.is_fixed[link] = true }
  for inlet in held.feeds {
    branch.is_fixed[inlet.link] = true
    branch.feeds[inlet.into] = inlet.link
  }

  branch
}

// A source is never fed, and any other part is fed in just one way.
fn Branch.allows(self, network: Network, inlet: Inlet) -> Bool {
  claim every routing: Routing {
    if @describes(network, routing) and routing.feeds(inlet.link, inlet.into) { result }
  }

  not network.parts[inlet.into].is_source()
    and not @refused.has(inlet)
    and (@feeds.get(inlet.into) else inlet.link) == inlet.link
}

// Each tie that an answer on this branch could use.
fn Branch.ties(self, network: Network) -> List<Inlet> {
  claim every tie in result { is_tie(network, @closed, tie) }
  claim every id, link in network.links {
    @has_listed(network, result, id, link.a) and @has_listed(network, result, id, link.b)
  }

  var ties = List<Inlet>()
  for id, link in network.links {
    invariant every tie in ties { is_tie(network, @closed, tie) }

    if @closed[id] or @is_fixed[id] { continue }
    for into in [link.a, link.b] {
      tie = Inlet { link: id, into }
      if @allows(network, tie) { ties.push(tie) }
    }
  }

  ties
}

// The ties into the starved part that has the fewest, so that dead ends show early.
fn Branch.fewest_ties(self, network: Network, assessment: Assessment) -> List<Inlet> {
  proved require assessment.is_for(network, @closed)
  claim every tie in result { is_tie(network, @closed, tie) }
  claim every routing: Routing {
    if @describes(network, routing) and assessment.has_ties_in(network, @closed, routing) {
      any tie in result { routing.feeds(tie.link, tie.into) }
    }
  }

  ties = @ties(network)
  var ties_into = List.filled(network.parts.size, 0)
  for tie in ties { ties_into[tie.into] += 1 }

  tie_counts = assessment.forest.carried(part => ties_into[part])
  starved: PartId = assessment.starved().min_by(part => tie_counts[part])
    else panic("a setting that falls short has a starved part")
  is_starved = assessment.forest.parts_below(starved)
  proof @one_of_the_ties_is_used(network, assessment.forest, ties, starved)
  ties.filter(tie => is_starved[tie.into])
}

fn Search.decide(edit self, earlier: Chain, ruling: Ruling) -> Chain {
  proved require is_among(earlier, @decisions.size)
  claim @builds_on(old self) and is_among(result, @decisions.size) and not @expanded.has(result)
  claim every routing: Routing {
    if (old self).describes(earlier, routing) and ruling.holds(routing) {
      @describes(result, routing)
    }
  }

  @decisions.push(Decision { ruling, earlier })
  @decisions.size - 1
}

// The latest comes first.
fn Search.rulings(self, chain: Chain) -> List<Ruling> {
  claim every routing: Routing {
    if @describes(chain, routing) {
      every ruling in result { ruling.holds(routing) }
    }
  }

  var rulings = List<Ruling>(), rest = chain
  while rest is some(last) {
    rulings.push(@decisions[last].ruling)
    rest = @decisions[last].earlier
  }

  rulings
}
