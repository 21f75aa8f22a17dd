// What a student has been granted. These are the arrangements, which her instructors may see, so no
// field here holds free text. The reasons for them are stored apart.
import json { Json }
import ./sections { Kind, Section }

pub type Percent = Int where 0 <= it <= 1_000
pub type RestSeconds = Int where 0 <= it <= 86_400
pub type GapSeconds = Int where 0 <= it <= 86_400
pub type PreparationSeconds = Int where 0 <= it <= 366 * 86_400

// How much longer she gets for each kind of section. 50 is time and a half.
pub data ExtraTime {
  multiple_choice: Percent = 0,
  written: Percent = 0,
  calculation: Percent = 0,
  diagram: Percent = 0,
  practical: Percent = 0,
}

pub ExtraTime is Json

// The helpers are account ids.
pub data Grants {
  extra_time: ExtraTime = ExtraTime {},
  rest_seconds: RestSeconds = 0,  // the total for each exam
  gap_seconds: GapSeconds = 0,    // the least time between two of her own exams
  reader: Text? = none,
  preparer: Text? = none,
  preparation_seconds: PreparationSeconds = 0,  // how long before her start the preparer is let in
  tutor: Text? = none,
}

// Her helpers also include any stand-ins, which `State.helps` and the lookups beside it add.
pub fn Grants.helpers(self) -> List<Text> {
  [@reader, @preparer, @tutor].filter_map(helper => helper)
}

fn ExtraTime.for_kind(self, kind: Kind) -> Percent {
  match kind {
    :multiple_choice => @multiple_choice
    :written => @written
    :calculation => @calculation
    :diagram => @diagram
    :practical => @practical
  }
}

// A section's length with her extra time, rounded up to a whole second.
fn extended_seconds(section: Section, extra: ExtraTime) -> Int {
  claim 0 <= result * 100 - hundredths_owed(section, extra) < 100

  (section.seconds * (100 + extra.for_kind(section.kind))).ceil_div(100)
}

// The time that she gets for a whole exam.
pub fn working_seconds(sections: [Section], extra: ExtraTime) -> Int {
  claim result == seconds_owed(sections, extra)

  claim result <= sections.size * 11 * 86_400

  // No grant leaves her with less than her classmates.
  claim result >= sections.sum(section => section.seconds)

  sections.sum(section => extended_seconds(section, extra))
}

// ## What the claims mean
// These are written apart from the code above, so that one slip can't change both.

// A section's exact length for her, in hundredths of a second.
spec fn hundredths_owed(section: Section, extra: ExtraTime) -> Int {
  section.seconds * 100
    + section.seconds * match section.kind {
      :multiple_choice => extra.multiple_choice
      :written => extra.written
      :calculation => extra.calculation
      :diagram => extra.diagram
      :practical => extra.practical
    }
}

pub spec fn seconds_owed(sections: [Section], extra: ExtraTime) -> Int {
  sections.sum(section => (hundredths_owed(section, extra) + 99) / 100)
}
