// Merges the radio log and the crew's recollections into one timeline.
import json { Json }
import ./events { Event, is_all_before }
import ./precedence { Link, Precedence, Statement, leads, rests_on, strength }
import ./recollection { Recollection, support_for }

// An event, and the first and last positions that it could have without breaking what's settled.
pub data Placing { event: Int, earliest: Int, latest: Int }

// A rejected statement, and the chain that leads from its later event to its earlier one.
pub data Conflict { statement: Statement, chain: List<Link> }

// The other fields know an event by its index in `events`.
pub data Timeline {
  events: List<Event>,
  order: List<Placing>,
  accepted: List<Statement>,
  rejected: List<Conflict>,
  account_count: Int,
  // It's false if an earlier release made it, which took 23:14 to mean 23:14:00.
  has_whole_minutes: Bool = false,
}

// Every member is sent all of this, so it must never have a field that says who said what.
pub Timeline is Json

// Whether the log put one event before the other, as it was read when this timeline was made.
pub fn Timeline.is_settled_by_log(self, earlier: Int, later: Int) -> Bool {
  if @has_whole_minutes { return @events[earlier].is_logged_before(@events[later]) }
  @events[earlier].logged_at is some(first)
    and @events[later].logged_at is some(second)
    and first.start < second.start
}

// Statements that have equal support are taken in the order of `events`.
pub fn merge(events: [Event], recollections: [Recollection]) -> Timeline {
  claim identical(result.events[..], events)
  claim result.is_consistent()
  claim result.counts(recollections)

  decide(events, recollection.tally(events, recollections), recollections.size)
}

// This is given only counts, so it can't tell one account from another.
fn decide(events: [Event], tallied: [Statement], account_count: Int) -> Timeline {
  proved require every statement in tallied { statement.is_about(events) }
  claim identical(result.events[..], events) and result.account_count == account_count
  claim every statement in tallied { is_decided(statement, result.accepted, result.rejected) }
  claim every statement in result.accepted { tallied.has(statement) }
  claim every conflict in result.rejected { tallied.has(conflict.statement) }
  claim is_arrangement(result.order, events.size)
  claim result.has_whole_minutes and result.follows_the_log()
  claim every statement in result.accepted { result.satisfies(statement) }
  claim every conflict in result.rejected { result.justifies(conflict) }
  claim every conflict in result.rejected { result.has_no_stronger_chain(conflict) }

  // Nothing is rejected that the order could have kept.
  claim every conflict in result.rejected {
    puts_first(result.order, conflict.statement.later, conflict.statement.earlier)
  }

  statements = tallied.sorted_by(statement => -statement.support)
  var known = Precedence(events), rejected = List<Conflict>()
  for done, statement in statements {
    invariant every taken in known.accepted {
      every i in done..statements.size { taken.support >= statements[i].support }
    }

    invariant every i in 0..done { is_decided(statements[i], known.accepted, rejected) }
    invariant every conflict in rejected {
      is_outweighed(conflict)
        and known.reaches(conflict.statement.later, conflict.statement.earlier)
    }

    invariant every conflict in rejected {
      every i in done..statements.size { conflict.statement.support >= statements[i].support }
    }

    invariant every conflict in rejected {
      known.strength_between(conflict.statement.later, conflict.statement.earlier)
        <= strength(conflict.chain)
    }

    if known.chain(statement.later, statement.earlier) is some(chain) {
      rejected.push(Conflict { statement, chain })
    } else {
      known.accept(statement)
    }
  }

  prove every conflict in rejected {
    known.has_strongest_chain(conflict.statement.later, conflict.statement.earlier)
  } by {
    precedence.keeps_the_strongest(known, conflict.statement.later, conflict.statement.earlier)
  }

  order = place_events(known)
  Timeline {
    events,
    order,
    accepted: known.accepted,
    rejected,
    account_count,
    has_whole_minutes: true,
  }
}

// An event that's only loosely tied down goes near the middle of the positions that it could have.
fn place_events(known: Precedence) -> List<Placing> {
  claim is_arrangement(result, known.events.size)
  claim every i, first in result {
    every j, second in result {
      if first.event != second.event and known.reaches(first.event, second.event) { i < j }
    }
  }

  indexes = List.filled_by(known.events.size, index => index)
  placings = indexes.map(event => Placing {
    event,
    earliest: count_up_to(known, indexes, event) - 1,
    latest: indexes.size - count_from(known, indexes, event),
  })

  prove every first in placings {
    every second in placings {
      if first.event != second.event and known.reaches(first.event, second.event) {
        first.earliest < second.earliest and first.latest <= second.latest
      }
    }
  } by {
    counts_follow_the_order(known, indexes, first.event, second.event)
  }

  placings.sorted_by(placing => placing.earliest + placing.latest)
}

fn count_up_to(known: Precedence, indexes: [Int], event: Int) -> Int {
  indexes.count(other => known.reaches(other, event))
}

fn count_from(known: Precedence, indexes: [Int], event: Int) -> Int {
  indexes.count(other => known.reaches(event, other))
}

// A later event has everything before it that an earlier one has, and itself too.
proof fn counts_follow_the_order(known: Precedence, indexes: [Int], earlier: Int, later: Int) {
  require every index in indexes { 0 <= index < known.events.size }
  require 0 <= earlier < known.events.size and 0 <= later < known.events.size
  require earlier != later and known.reaches(earlier, later)
  claim count_up_to(known, indexes, earlier) + Int(indexes.has(later))
    <= count_up_to(known, indexes, later)
  claim count_from(known, indexes, earlier) >= count_from(known, indexes, later)

  if indexes.size > 0 {
    counts_follow_the_order(known, indexes[..indexes.size - 1], earlier, later)
  }
}

// ## What a timeline promises

// The order keeps to the log and to all that's accepted, and each rejection has its reason.
pub spec fn Timeline.is_consistent(self) -> Bool {
  is_arrangement(@order, @events.size)
    and @has_whole_minutes
    and @follows_the_log()
    and (every statement in @accepted { @satisfies(statement) })
    and (every conflict in @rejected { @justifies(conflict) })
    and (every conflict in @rejected { @has_no_stronger_chain(conflict) })
    and every conflict in @rejected {
      puts_first(@order, conflict.statement.later, conflict.statement.earlier)
    }
}

// Each of these accounts counts once, and nothing that anyone said goes missing.
pub spec fn Timeline.counts(self, recollections: [Recollection]) -> Bool {
  @account_count == recollections.size
    and (every statement in @accepted { is_counted(statement, @events, recollections) })
    and (every conflict in @rejected { is_counted(conflict.statement, @events, recollections) })
    and every earlier, first in @events {
      every later, second in @events {
        support = support_for(recollections, first, second)
        earlier == later
          or support == 0
          or is_decided(Statement { earlier, later, support }, @accepted, @rejected)
      }
    }
}

// It has each event exactly once.
spec fn is_arrangement(order: [Placing], size: Int) -> Bool {
  order.size == size
    and (every placing in order { 0 <= placing.event < size })
    and every event in 0..size {
      any placing in order { placing.event == event }
    }
}

pub spec fn Timeline.follows_the_log(self) -> Bool {
  every j in 0..@order.size {
    every i in 0..j {
      if @events[@order[i].event].logged_at is some(first)
          and @events[@order[j].event].logged_at is some(second) {
        not is_all_before(second, first)
      }
    }
  }
}

pub spec fn Timeline.satisfies(self, statement: Statement) -> Bool {
  puts_first(@order, statement.earlier, statement.later)
}

spec fn puts_first(order: [Placing], earlier: Int, later: Int) -> Bool {
  every i, first in order {
    every j, second in order {
      if first.event == earlier and second.event == later { i < j }
    }
  }
}

// The chain is made of logged times and accepted statements, and contradicts the statement.
pub spec fn Timeline.opposes(self, chain: [Link], statement: Statement) -> Bool {
  leads(chain, statement.later, statement.earlier) and rests_on(chain, @events, @accepted)
}

// The chain does contradict the statement, and no memory in it has less support.
pub spec fn Timeline.justifies(self, conflict: Conflict) -> Bool {
  @opposes(conflict.chain, conflict.statement) and is_outweighed(conflict)
}

// This covers the statements that were accepted after it had been rejected, too.
pub spec fn Timeline.has_no_stronger_chain(self, conflict: Conflict) -> Bool {
  every chain: List<Link> {
    if @opposes(chain, conflict.statement) { strength(chain) <= strength(conflict.chain) }
  }
}

spec fn is_outweighed(conflict: Conflict) -> Bool {
  every link in conflict.chain {
    if link.basis is :memory(support) { support >= conflict.statement.support }
  }
}

spec fn is_counted(statement: Statement, events: [Event], recollections: [Recollection]) -> Bool {
  statement.is_about(events)
    and statement.support > 0
    and statement.support
      == support_for(recollections, events[statement.earlier], events[statement.later])
}

spec fn is_decided(statement: Statement, accepted: [Statement], rejected: [Conflict]) -> Bool {
  accepted.has(statement) or any conflict in rejected { conflict.statement == statement }
}

// The order of the accounts is all that could tie one to its author, and a tally loses that.
pub proof fn whose_account_is_ignored(
  events: [Event],
  given: [Recollection],
  swapped: [Recollection],
) {
  require is_permutation(given, swapped)
  claim identical(merge(events, given), merge(events, swapped))
}
