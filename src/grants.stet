// What a student has been granted. These are the arrangements, which her instructors may see, so no
// field here holds free text. The reasons for them are stored apart.
import json { Json }

pub type Percent = Int where 0 <= it <= 1_000
pub type RestSeconds = Int where 0 <= it <= 86_400
pub type PreparationSeconds = Int where 0 <= it <= 366 * 86_400

// How much longer she gets for each kind of section. 50 is time and a half.
pub data ExtraTime {
  multiple_choice: Percent = 0,
  written: Percent = 0,
  calculation: Percent = 0,
  diagram: Percent = 0,
  practical: Percent = 0,
}

pub ExtraTime is Json

// The helpers are account ids.
pub data Grants {
  extra_time: ExtraTime = ExtraTime {},
  rest_seconds: RestSeconds = 0,  // the total for each exam
  reader: Text? = none,
  preparer: Text? = none,
  preparation_seconds: PreparationSeconds = 0,  // how long before her start the preparer is let in
  tutor: Text? = none,
}

pub fn Grants.helpers(self) -> List<Text> {
  [@reader, @preparer, @tutor].filter_map(helper => helper)
}
