// Marks a trainee's calls against the answer to one race.
part fairness

import ./calls { Call, Calls, Place }
import ./race { Lane, Race }
import ./standings { Standing }
import ./verdict { Finish, Outcome, Verdict }
import ./window { Window }

const all_lanes: List<Lane> = List.filled_by(20, index => Lane(index + 1))

// Returns the lanes that have a boat, in rising order.
pub fn lanes(answer: Verdict) -> List<Lane> {
  all_lanes.filter(lane => answer.outcome_in(lane) is not none)
}

// Whether a hidden bow's place can be worked out, since no other boat could have arrived with it.
fn has_allowance(answer: Verdict, finish: Finish) -> Bool {
  window = finish.sight.window
  window.is_hidden() and window.latest <= answer.film.last and not answer.outcomes.any(other => {
    other.lane() != finish.lane and other.window() is some(theirs) and theirs.overlaps(window)
  })
}

pub fn is_right(answer: Verdict, outcome: Outcome, call: Call) -> Bool {
  match call {
    :unsure => answer.is_queried(outcome)
    :dnf => outcome is :dnf(_) and not answer.is_queried(outcome)
    :place(place) => {
      :finisher(finish) = outcome else return false
      place == finish.standing.place
        and (answer.is_settled(finish) or has_allowance(answer, finish))
    }
  }
}

fn earns_point(answer: Verdict, calls: Calls, lane: Lane) -> Bool {
  (some(outcome), some(written)) = (answer.outcome_in(lane), calls.get(lane)) else return false
  is_right(answer, outcome, written.call)
}

pub fn points(answer: Verdict, calls: Calls) -> Int {
  all_lanes.count(lane => earns_point(answer, calls, lane))
}

// A wrong call gets the first of these that fits.
pub type Reason = blank | guess | doubt | paddle | tie | order

fn is_fooled_by_paddle(answer: Verdict, finish: Finish, place: Place) -> Bool {
  paddle = finish.early_paddle else return false
  place < finish.standing.place and answer.outcomes.any(outcome => {
    outcome is :finisher(other) and paddle < other.standing.column < finish.standing.column
  })
}

fn misjudges_tie(answer: Verdict, calls: Calls, finish: Finish, place: Place) -> Bool {
  answer.outcomes.any(outcome => {
    outcome is :finisher(other)
      and calls.get(other.lane) is some(written)
      and written.call is :place(theirs)
      and (theirs == place) != (other.standing.column == finish.standing.column)
  })
}

// Returns none if the call for this boat is right.
pub fn mistake(answer: Verdict, calls: Calls, lane: Lane) -> Reason? {
  // Each boat gets either its point or a reason.
  claim if answer.outcome_in(lane) is not none {
    (result is none) == earns_point(answer, calls, lane)
  }

  outcome = try answer.outcome_in(lane)
  written = calls.get(lane) else return :blank
  if is_right(answer, outcome, written.call) { return none }
  if answer.is_queried(outcome) { return :guess }
  if written.call is :unsure { return :doubt }

  (:finisher(finish), :place(place)) = (outcome, written.call) else return :order
  if is_fooled_by_paddle(answer, finish, place) { return :paddle }
  if misjudges_tie(answer, calls, finish, place) { :tie } else { :order }
}
