// What's settled so far about which events came before which, and why. It starts from the radio
// log, and grows by one accepted statement at a time. An event is known by its index in `events`.
import ./events { Event, is_all_before }

// `support` accounts say that one event came before another.
pub data Statement { earlier: Int, later: Int, support: Int }

pub type Basis = radio_log | memory(support: Int)

// One step in a chain, which leads from an event to a later one.
pub data Link { earlier: Int, later: Int, basis: Basis }

type Chains = List<List<List<Link>?>>

// `chains[a][b]` shows that a came before b, or is none if that isn't settled. An event's chain to
// itself is empty.
pub type Precedence {
  pub readonly events: List<Event>,
  pub readonly accepted: List<Statement>,
  chains: Chains,
}
  claim is_partial_order(@chains, @events.size)
  claim every a, first in @events {
    every b, second in @events {
      if first.is_logged_before(second) { @chains[a][b] is not none }
    }
  }
  claim every statement in @accepted {
    statement.is_about(@events) and @chains[statement.earlier][statement.later] is not none
  }
  claim every a in 0..@events.size {
    every b in 0..@events.size {
      if @chains[a][b] is some(chain) { leads(chain, a, b) and rests_on(chain, @events, @accepted) }
    }
  }
  // Each chain is as strong as any single link between its ends, and as any way round.
  claim every a, first in @events {
    every b, second in @events {
      if a == b or first.is_logged_before(second) { grip(@chains[a][b]) == Int.max_value() }
    }
  }
  claim every statement in @accepted {
    grip(@chains[statement.earlier][statement.later]) >= statement.support
  }
  claim has_no_stronger_detour(@chains, @events.size)

pub fn Precedence.new(events: [Event]) -> Precedence {
  claim identical(result.events[..], events) and result.accepted.is_empty()

  chains =
    List.filled_by(events.size, a => List.filled_by(events.size, b => logged_chain(events, a, b)))
  Precedence { events, accepted: [], chains }
}

fn logged_chain(events: [Event], earlier: Int, later: Int) -> List<Link>? {
  if earlier == later { return some([]) }
  if not events[earlier].is_logged_before(events[later]) { return none }
  some([Link { earlier, later, basis: :radio_log }])
}

pub fn Precedence.chain(self, from: Int, to: Int) -> List<Link>? { @chains[from][to] }

// Whether `from` came before `to`, or is the same event.
pub fn Precedence.reaches(self, from: Int, to: Int) -> Bool {
  0 <= from < @events.size and 0 <= to < @events.size and @chains[from][to] is not none
}

pub fn Precedence.accept(edit self, statement: Statement) {
  require statement.is_about(@events) and not @reaches(statement.later, statement.earlier)
  claim @accepted == old @accepted + [statement] and identical(@events, old @events)
  claim every a in 0..@events.size {
    every b in 0..@events.size {
      if (old self).reaches(a, b) { @reaches(a, b) }
    }
  }

  claim every a in 0..@events.size {
    every b in 0..@events.size {
      @strength_between(a, b) <= max((old self).strength_between(a, b), statement.support)
    }
  }

  link = Link {
    earlier: statement.earlier,
    later: statement.later,
    basis: :memory(statement.support),
  }

  size = @events.size
  @chains = List.filled_by(size, a => List.filled_by(size, b => chain_with(@chains, link, a, b)))
  @accepted.push(statement)
}

// The best chain between two events, once `link` may be part of it.
fn chain_with(chains: Chains, link: Link, from: Int, to: Int) -> List<Link>? {
  claim if chains[from][link.earlier] is some(head) and chains[link.later][to] is some(tail) {
    grip(result)
      == max(grip(chains[from][to]), min(min(strength(head), strength(tail)), weight(link)))
  }

  known = chains[from][to]
  head = chains[from][link.earlier] else return known
  tail = chains[link.later][to] else return known
  joined = join(head, link, tail)
  if known is some(chain) and not is_better(joined, chain) { known } else { joined }
}

fn join(head: [Link], link: Link, tail: [Link]) -> List<Link> {
  claim strength(result) == min(min(strength(head), weight(link)), strength(tail))

  head + [link] + tail
}

// A chain is as strong as its weakest link. Of two that are as strong, the shorter reads better.
fn is_better(chain: [Link], other: [Link]) -> Bool {
  (strength(chain), other.size) > (strength(other), chain.size)
}

// No number of accounts is as strong as the log.
pub fn strength(chain: [Link]) -> Int {
  claim every link in chain { result <= weight(link) }
  claim result == Int.max_value() or any link in chain { result == weight(link) }

  var weakest = Int.max_value()
  for link in chain {
    if link.basis is :memory(support) { weakest = min(weakest, support) }
  }

  weakest
}

pub fn Statement.is_about(self, events: [Event]) -> Bool {
  0 <= @earlier < events.size and 0 <= @later < events.size and @earlier != @later
}

// Each link starts where the one before it ends.
pub spec fn leads(chain: [Link], from: Int, to: Int) -> Bool {
  if chain.is_empty() { return from == to }
  chain[0].earlier == from
    and chain[chain.size - 1].later == to
    and every i in 1..chain.size { chain[i - 1].later == chain[i].earlier }
}

// Each link is in the log or has been accepted, as it says.
pub spec fn rests_on(chain: [Link], events: [Event], accepted: [Statement]) -> Bool {
  every link in chain {
    0 <= link.earlier < events.size and 0 <= link.later < events.size and match link.basis {
      :radio_log => events[link.earlier].logged_at is some(first)
        and events[link.later].logged_at is some(second)
        and is_all_before(first, second)
      :memory(support) =>
        accepted.has(Statement { earlier: link.earlier, later: link.later, support })
    }
  }
}

spec fn is_partial_order(chains: Chains, size: Int) -> Bool {
  chains.size == size
    and (every a in 0..size { chains[a].size == size and chains[a][a] is not none })
    and (every a in 0..size {
      every b in 0..size { a == b or chains[a][b] is none or chains[b][a] is none }
    })
    and every a in 0..size {
      every b in 0..size {
        every c in 0..size {
          chains[a][b] is none or chains[b][c] is none or chains[a][c] is not none
        }
      }
    }
}

// ## No chain is stronger than the one that's kept

pub spec fn weight(link: Link) -> Int {
  if link.basis is :memory(support) { support } else { Int.max_value() }
}

// This is `strength`, where having no chain is weaker than having any.
spec fn grip(chain: List<Link>?) -> Int {
  if chain is some(links) { strength(links) } else { Int.min_value() - 1 }
}

spec fn has_no_stronger_detour(chains: Chains, size: Int) -> Bool {
  every a in 0..size {
    every b in 0..size {
      every c in 0..size {
        grip(chains[a][c]) >= min(grip(chains[a][b]), grip(chains[b][c]))
      }
    }
  }
}

pub spec fn Precedence.strength_between(self, from: Int, to: Int) -> Int { grip(@chains[from][to]) }

pub spec fn Precedence.has_strongest_chain(self, from: Int, to: Int) -> Bool {
  every chain: List<Link> {
    if leads(chain, from, to) and rests_on(chain, @events, @accepted) {
      strength(chain) <= @strength_between(from, to)
    }
  }
}

pub proof fn keeps_the_strongest(known: Precedence, from: Int, to: Int) {
  require 0 <= from < known.events.size
  claim known.has_strongest_chain(from, to)

  prove every chain: List<Link> {
    if leads(chain, from, to) and rests_on(chain, known.events, known.accepted) {
      strength(chain) <= known.strength_between(from, to)
    }
  } by {
    no_chain_is_stronger(known, chain, from, to, strength(chain))
  }
}

proof fn no_chain_is_stronger(known: Precedence, chain: [Link], from: Int, to: Int, least: Int) {
  require 0 <= from < known.events.size and least <= Int.max_value()
  require leads(chain, from, to) and rests_on(chain, known.events, known.accepted)
  require every link in chain { weight(link) >= least }
  claim known.strength_between(from, to) >= least

  if chain.size > 0 {
    no_chain_is_stronger(known, chain[..chain.size - 1], from, chain[chain.size - 1].earlier, least)
  }
}
