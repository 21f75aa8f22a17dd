// The parts of an exam.
import json { Json }

pub type Kind = multiple_choice | written | calculation | diagram | practical
pub Kind is Json

pub type SectionSeconds = Int where 1 <= it <= 86_400

// A section without its questions. `seconds` is the time that it gets on the ordinary terms.
pub data Section is Json { kind: Kind, seconds: SectionSeconds }
