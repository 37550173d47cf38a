// The answer in words, for the terminal and for the answer page.
import ./dnf_cover
import ./race { Camera, Label, Lane, Race }
import ./scene { Scene }
import ./sight
import ./track
import ./verdict { Dnf, Finish, Outcome, Verdict }

pub const cannot_settle = "The picture alone cannot settle this place."

spec fn suffix_of(place: Int) -> [u8] {
  if place == 1 { "st" } else if place == 2 { "nd" } else if place == 3 { "rd" } else { "th" }
}

pub fn ordinal(place: Int) -> Text {
  claim result == signed_decimal(place) + suffix_of(place)

  suffix = match place {
    1 => "st"
    2 => "nd"
    3 => "rd"
    else => "th"  // There are at most 20 lanes, so there's no 21st.
  }

  "{place}{suffix}"
}

// Such as "1st", "=2nd" for a tie, or "4th?" if the picture can't settle it.
fn finisher_mark(answer: Verdict, finish: Finish) -> Text {
  claim result.starts_with("=") == finish.standing.is_tied
  claim result.ends_with("?") == not answer.is_settled(finish)

  // Between those marks is the place itself, and nothing else.
  claim result.bytes[Int(finish.standing.is_tied)..result.size - Int(not answer.is_settled(finish))]
    == signed_decimal(finish.standing.place) + suffix_of(finish.standing.place)

  tie = if finish.standing.is_tied { "=" } else { "" }
  doubt = if answer.is_settled(finish) { "" } else { "?" }
  "{tie}{ordinal(finish.standing.place)}{doubt}"
}

fn dnf_mark(dnf: Dnf) -> Text {
  if dnf.cover is none { "DNF" } else { "DNF?" }
}

pub fn mark(answer: Verdict, outcome: Outcome) -> Text {
  claim result.ends_with("?") == answer.is_queried(outcome)
  claim if outcome is :finisher(finish) { result == finisher_mark(answer, finish) }
  claim if outcome is :dnf(dnf) { result == dnf_mark(dnf) }

  match outcome {
    :finisher(finish) => finisher_mark(answer, finish)
    :dnf(dnf) => dnf_mark(dnf)
  }
}

fn lanes_text(lanes: [Lane]) -> Text {
  last = lanes.last() else panic("a remark is only made about some lane")
  others = lanes[..lanes.size - 1].map(lane => "{lane}").join(", ")
  if others.is_empty() { "lane {last}" } else { "lanes {others} and {last}" }
}

pub fn time(camera: Camera, column: Int) -> Text { "{track.clock_text(camera, column)} s" }

fn cover_text(own_lane: Lane, hidden_by: [Lane]) -> Text {
  others = hidden_by.filter(lane => lane != own_lane)
  if others.is_empty() { "its own paddle" } else { lanes_text(others) }
}

fn hidden_remark(answer: Verdict, camera: Camera, finish: Finish) -> Text {
  cover = cover_text(finish.lane, finish.sight.hidden_by)
  window = finish.sight.window
  until = if window.latest > answer.film.last { "on" } else { "to {time(camera, window.latest)}" }
  "The bow is hidden behind {cover}, and could have arrived from {time(camera, window.earliest)} {until}."
}

// A boat that waits near the line may have had its paddle there since long before the picture.
fn paddle_remark(answer: Verdict, camera: Camera, column: Int) -> Text {
  if column == answer.film.first {
    "Its paddle is on the line as the picture starts, which doesn't count."
  } else {
    "Its paddle reached the line at {time(camera, column)}, which doesn't count."
  }
}

fn finisher_remarks(answer: Verdict, camera: Camera, finish: Finish) -> List<Text> {
  claim if finish.sight.window.is_hidden() { result.has(cannot_settle) }
  claim result.has(cannot_settle) == not answer.is_settled(finish)

  var lines = List<Text>()
  if finish.standing.is_tied {
    level = answer.finishers().filter(other => other.standing.column == finish.standing.column)
    partners = level.map(other => other.lane).filter(lane => lane != finish.lane)
    lines.push("Tied with {lanes_text(partners)}, in the same column.")
  }

  if finish.early_paddle is some(column) { lines.push(paddle_remark(answer, camera, column)) }

  if answer.is_settled(finish) { return lines }

  lines.push(
    if finish.sight.window.is_hidden() {
      hidden_remark(answer, camera, finish)
    } else {
      "The bow is in view, but can't be put before or after what's hidden in {lanes_text(answer.hidden_rivals(finish))}."
    }
  )
  lines.push(cannot_settle)
  lines
}

// The camera's seconds may run out partway to another column.
fn unfinished_remark(camera: Camera) -> Text {
  "The bow doesn't reach the line by the camera's last column, at {time(camera, track.last_column(camera))}."
}

fn dnf_remarks(camera: Camera, dnf: Dnf) -> List<Text> {
  claim result.has(cannot_settle) == (dnf.cover is not none)

  cover = dnf.cover else return [unfinished_remark(camera)]
  [
    unfinished_remark(camera),
    "Its spot is hidden behind {cover_text(dnf.lane, cover.hidden_by)}, so the picture can't rule out an arrival from {time(camera, cover.window.earliest)} on.",
    cannot_settle,
  ]
}

// All that's said of one boat, both in the terminal and on its card. A DNF's time is empty.
pub data Summary { mark: Text, lane: Lane, time: Text, name: Label, remarks: List<Text> }

pub fn summary(answer: Verdict, camera: Camera, outcome: Outcome) -> Summary {
  claim result.mark == mark(answer, outcome)
  claim result.lane == outcome.lane() and result.name == outcome.name()
  claim result.remarks.has(cannot_settle) == answer.is_queried(outcome)
  claim match outcome {
    :finisher(finish) => result.time == time(camera, finish.standing.column)
      and result.remarks == finisher_remarks(answer, camera, finish)
    :dnf(dnf) => result.time == "" and result.remarks == dnf_remarks(camera, dnf)
  }

  (clock, remarks) = match outcome {
    :finisher(finish) =>
      (time(camera, finish.standing.column), finisher_remarks(answer, camera, finish))
    :dnf(dnf) => ("", dnf_remarks(camera, dnf))
  }

  Summary {
    mark: mark(answer, outcome),
    lane: outcome.lane(),
    time: clock,
    name: outcome.name(),
    remarks,
  }
}

fn Summary.lines(self) -> Text {
  claim result.starts_with("{@mark.pad_end(7)}lane {@lane}")

  heading = "{@mark.pad_end(7)}lane {"{@lane}".pad_end(3)}{@time.pad_start(9)}  {@name}"
  "{heading.trim_end()}\n" + @remarks.map(remark => "       {remark}\n").join("")
}

pub fn report(heat: Race, answer: Verdict) -> Text {
  // Each boat is listed with its own mark, lane, time and remarks.
  claim every outcome in answer.in_order() {
    result.contains(summary(answer, heat.camera, outcome).lines())
  }

  var text = "{heat.title}\n"
  for outcome in answer.in_order() { text.add(summary(answer, heat.camera, outcome).lines()) }
  text
}

// From a race to the mark that a trainee reads: a bow whose spot is covered as it arrives gets a ?.
pub proof fn a_covered_bow_is_queried(heat: Race) {
  claim if verdict.judge(heat) returns answer {
    every i, outcome in answer.outcomes {
      if outcome is :finisher(finish) and is_covered_arriving(heat, i, finish.standing.column) {
        mark(answer, outcome).ends_with("?")
      }
    }
  }
}

spec fn is_covered_arriving(heat: Race, index: Int, arrival: Int) -> Bool {
  world = Scene(heat)
  boat = world.kayaks.get(index) else return false
  slice = boat.hull_slice(arrival) else return false
  sight.is_either_spot_covered(world, boat, slice, arrival)
    or sight.is_either_spot_covered(world, boat, slice, arrival - 1)
}

// Likewise, a boat that doesn't finish gets a ? exactly if its spot is covered as the picture ends.
pub proof fn a_covered_dnf_is_queried(heat: Race, index: Int) {
  require 0 <= index < heat.boats.size
  claim if verdict.judge(heat) returns answer {
    if Scene(heat) returns world {
      if answer.outcomes[index] is :dnf(dnf) {
        boat = world.kayaks[index]
        is_covered = dnf_cover.is_tip_covered_to_the_end(world, answer.film, boat, answer.film.last)
        dnf.lane == heat.boats[index].lane
          and mark(answer, answer.outcomes[index]) == if is_covered { "DNF?" } else { "DNF" }
      }
    }
  }
}
