// The sheet on which a trainee writes a call for each lane of each exercise.
import ./race { Race }

pub fn blank_sheet(heats: [Race]) -> Text {
  var exercises = List<Text>()
  for index, heat in heats {
    boxes = heat.boats.map(boat => boat.lane).sorted().map(lane => "lane {lane}:\n")
    exercises.push("exercise {index + 1}\n{boxes.join("")}")
  }

  exercises.join("\n")
}
