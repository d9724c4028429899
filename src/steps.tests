// The generated steps that the tests of the game and of the hub both take.
pub const some_names: List<Text> = ["ann", "bo", "cy", "di", "ed"]

// A position in `some_names`.
pub type Who = u8 where it < 5

// `pick` chooses among whichever lines a test has.
pub type Step =
  | come_or_go(Who)
  | type_line(Who, pick: u8)
  | all_ready
  | all_pass
  | wait(seconds: u8)

// For a test that needs its rounds to last, and to keep their answers.
pub type SlowStep = Step where it is not :all_pass

pub fn picked(lines: [Text], pick: u8) -> Text { lines[Int(pick) % lines.size] }
