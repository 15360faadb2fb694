// How the page words its measurements.
import ./phrase { Phrase, naming, plain }
import ./rules/dog { Dog }
import ./rules/turn { Turn }

pub fn meters(centimeters: Int) -> Text { "{tenths((centimeters + 5) / 10)} m" }

// Times and speeds are rounded up, so that nothing is ever "0.00 s late", and a leg that's too fast
// never seems to be at her top speed.
pub fn seconds(milliseconds: Int) -> Text {
  hundredths = milliseconds.ceil_div(10)
  "{hundredths / 100}.{(hundredths % 100).zero_pad(2)} s"
}

// A shortfall is rounded up too, so that a signal which moves by that much is in time.
pub fn shortfall(centimeters: Int) -> Text { "{tenths(centimeters.ceil_div(10))} m" }

pub fn speed(centimeters_a_second: Int) -> Text {
  "{tenths(centimeters_a_second.ceil_div(10))} m/s"
}

fn tenths(count: Int) -> Text { "{count / 10}.{count % 10}" }

pub fn turn_name(turn: Turn) -> Phrase {
  naming("jump", turn.jump + 1).led_by("{turn.kind.name} at ")
}

// Finishes a sentence that begins "The dog is".
pub fn whereabouts(dog: Dog, time: Int) -> Phrase {
  distance = dog.distance_at_time(time)
  if distance == 0 { return plain("at the start") }
  if distance >= dog.length() { return plain("at the finish") }

  index =
    dog.sections.find_where(section => distance <= section.to) else return plain("running out")
  section = dog.sections[index]
  name = naming(section.kind.name, index + 1)
  if distance < section.from {
    return name.led_by("{meters(max(dog.distance_to_obstacle(index + 1) - distance, 10))} before ")
  }

  name.led_by(if section.kind == :tunnel { "in " } else { "over " })
}

expect [meters(0), meters(244), meters(245)] == ["0.0 m", "2.4 m", "2.5 m"]
expect [seconds(0), seconds(1), seconds(12_050)] == ["0.00 s", "0.01 s", "12.05 s"]
expect [shortfall(1), shortfall(80), shortfall(81)] == ["0.1 m", "0.8 m", "0.9 m"]
expect [speed(400), speed(401)] == ["4.0 m/s", "4.1 m/s"]
