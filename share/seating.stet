// Who should speak for each department on a date. These are plain functions of who is available.
import ./rest { Rest }
import ./schedules { Availability }
import ./spans

pub type Post = delegate | alternate

// Who is seated when a department's delegate and its alternate can both attend.
pub type Preference = delegates_first | fewest_hours

pub data Candidate { key id: Text, name: Text, post: Post, availability: Availability, rest: Rest }

// A department's people for one date.
pub data Bench {
  key department_id: Text,
  department: Text,
  delegate: Candidate?,
  alternate: Candidate?,
}

pub fn Candidate.minutes(self) -> Int {
  claim result == spans.length(@availability.time_off)

  spans.total_minutes(@availability.time_off)
}

pub fn Bench.people(self) -> List<Candidate> { [@delegate, @alternate].filter_map(it => copy it) }

pub fn Candidate.can_be_seated(self) -> Bool { not @availability.is_away and @rest is not :short }

fn can_attend(candidate: Candidate?) -> Bool {
  candidate is some(person) and person.can_be_seated()
}

// Returns who to seat, or none if the department can't be represented.
pub fn Bench.choose(self, preference: Preference) -> Candidate? {
  spec is_delegate_free = is_free(@delegate)
  spec is_alternate_free = is_free(@alternate)

  // A department is represented whenever it can be, by one of its own who isn't away, or short of
  // rest without consent.
  claim (result is not none) == (is_delegate_free or is_alternate_free)
  claim if result is some(seated) {
    not seated.availability.is_away
      and seated.rest is not :short
      and (result == @delegate or result == @alternate)
  }

  // A delegate who can attend only loses their seat to save hours, and if the committee wants that.
  claim if @delegate is some(first)
      and @alternate is some(second)
      and is_delegate_free
      and is_alternate_free {
    result
      == if preference is :fewest_hours and second.minutes() < first.minutes() {
        @alternate
      } else {
        @delegate
      }
  }

  if not can_attend(@alternate) {
    return if can_attend(@delegate) { @delegate } else { none }
  }

  if not can_attend(@delegate) { return @alternate }
  if preference is :fewest_hours and cost(@alternate) < cost(@delegate) {
    @alternate
  } else {
    @delegate
  }
}

fn cost(candidate: Candidate?) -> Int { candidate?.minutes() else 0 }

// Returns the paid minutes that a date would use, or none if it has no quorum.
pub fn minutes_used(benches: [Bench], preference: Preference) -> Int? {
  claim is_cost_of(benches, preference, result)

  if benches.is_empty() or benches.any(bench => bench.choose(preference) is none) { return none }
  benches.sum(bench => cost(bench.choose(preference)))
}

// Returns those whose consent would seat a department that has nobody else.
pub fn Bench.could_consent(self) -> List<Candidate> {
  if can_attend(@delegate) or can_attend(@alternate) { return [] }
  @people().filter(person => not person.availability.is_away)
}

pub fn lacks_only_consent(benches: [Bench]) -> Bool {
  claim result
    == (any bench in benches { not is_free(bench.delegate) and not is_free(bench.alternate) }
      and every bench in benches {
        bench.delegate?.availability.is_away == false
          or bench.alternate?.availability.is_away == false
      })

  benches.any(bench => not bench.could_consent().is_empty())
    and benches.all(bench => bench.people().any(person => not person.availability.is_away))
}

// The claims say what a date costs in these terms, which use none of the code above.
pub spec fn is_cost_of(benches: [Bench], preference: Preference, minutes: Int?) -> Bool {
  has_quorum = benches.size > 0
    and every bench in benches { is_free(bench.delegate) or is_free(bench.alternate) }
  match minutes {
    none => not has_quorum
    some(total) => has_quorum and total == benches.sum(bench => bench_cost(bench, preference))
  }
}

spec fn bench_cost(bench: Bench, preference: Preference) -> Int {
  (first, second) = (minutes_off(bench.delegate), minutes_off(bench.alternate))
  if not is_free(bench.delegate) { return second }
  if is_free(bench.alternate) and preference is :fewest_hours { min(first, second) } else { first }
}

spec fn is_free(candidate: Candidate?) -> Bool {
  candidate?.availability.is_away == false and candidate?.rest != :short
}

spec fn minutes_off(candidate: Candidate?) -> Int {
  if candidate is some(person) { spans.length(person.availability.time_off) } else { 0 }
}
