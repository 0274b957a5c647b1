// Sorts failures into groups that probably come from one bug each.
//
// A group has a symptom, and a cause: the kinds of operation that its smallest failure loses. Any
// failure with that symptom that loses those kinds belongs to it, whatever else it loses.
import tasks
import ./history { History }
import ./log { Entry, Line }
import ./runner { Outcome }
import ./shrink { Shrunk }
import ./symptoms { Symptom, symptom_of }
import ./tree { Fingerprint, Tree }
import ./trials { Failure, Trials }

// How small an example is known to be.
// - `fewest`: no cut in the group loses fewer operations.
// - `irreducible`: it needs each of its losses, though an unexplored cut may lose fewer.
// - `unfinished`: the budget ended while it was being shrunk.
pub type Smallness = fewest | irreducible | unfinished

pub data Group {
  example: Failure,
  smallness: Smallness,
  symptom: Symptom,
  cause: Set<Text>,
  states: Size,
}

// Every state that has failed is counted in one group, including those that shrinking comes across.
// If every cut was tested there's nothing to shrink, since the cheapest failure is already known.
//
// After a cancel it goes on for `grace`, and then leaves out the rest, which lose the most.
pub fn group_failures<E>(
  history: History,
  entries: [Entry],
  edit tried: Trials,
  is_complete: Bool,
  grace: Duration,
  test: concurrent fn(Tree, Int) -> Outcome? fails E,
) -> List<Group> fails E {
  claim tried.remembers(old tried)
  claim if succeeds { result.is_empty() == tried.failures.is_empty() }

  kinds = Map.of(entries, entry => (entry.line, symptoms.without_numbers(entry.operation.kind())))
  var groups = List<Group>(), counted = Set<Fingerprint>(), canceled_at: MonotonicTime? = none
  while counted.size < tried.failures.size {
    invariant tried.remembers(old tried)
    invariant groups.is_empty() == counted.is_empty()
      and (groups.is_empty() or not tried.failures.is_empty())

    pending = tried.failures.values().filter(failure => not counted.has(failure.state))
    for failure in pending.sorted_by(each_failure => each_failure.cost) {
      invariant tried.remembers(old tried) and not tried.failures.is_empty()
      invariant groups.is_empty() == counted.is_empty()

      if not tasks.yield_now() and canceled_at is none { canceled_at = Clock.monotonic() }
      if canceled_at is some(time) and Clock.monotonic() - time >= grace and not groups.is_empty() {
        return smallest_first(groups)
      }

      counted.add(failure.state)
      var found = group_of(history, kinds, failure, if is_complete { :fewest } else { :unfinished })
      known = groups.find_where(group => group.explains(found))
      is_new_example = known.map(position => found.is_smaller(groups[position])) else true
      if is_new_example and not is_complete {
        Shrunk { failure: smallest, is_finished } =
          shrink.shrink(history, failure, edit tried, test)
        found =
          group_of(history, kinds, smallest, if is_finished { :irreducible } else { :unfinished })
      }

      merge(edit groups, found)
    }
  }

  smallest_first(groups)
}

fn smallest_first(groups: [Group]) -> List<Group> { groups.sorted_by(group => group.example.cost) }

fn group_of(
  history: History,
  kinds: Map<Line, Text>,
  example: Failure,
  smallness: Smallness,
) -> Group {
  var cause = Set<Text>()
  for line in history.lost_lines(example.cut(history)) {
    cause.add(kinds.get(line) else panic("a lost line has an operation"))
  }

  Group { example, smallness, symptom: symptom_of(example), cause, states: 1 }
}

fn Group.explains(self, other: Group) -> Bool {
  @symptom == other.symptom and other.cause.has_all(@cause)
}

fn Group.is_smaller(self, other: Group) -> Bool { @example.cost < other.example.cost }

fn merge(edit groups: List<Group>, take found: Group) {
  edit group = groups.first_where(known => known.explains(found)) else return groups.push(found)
  states = group.states + found.states
  if found.is_smaller(group) { group = found }
  group.states = states
}
