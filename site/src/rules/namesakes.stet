// The names that a reader couldn't tell apart, or couldn't see. The visitor in visitor.stet goes by
// ids, but a real one has only the words on the signs.
import ./panels { wording_of }
import ./parts { Subject, as_read }
import ./plan { Plan }

// Both of a subject's names, as keys to compare.
pub data Reading { subject: Subject, english: Text, french: Text }

pub fn reading_of(plan: Plan, subject: Subject) -> Reading {
  wording = wording_of(plan, subject)
  Reading { subject, english: as_read(wording.english), french: as_read(wording.french) }
}

fn Reading.has(self, name: Str) -> Bool { @english == name or @french == name }

pub fn Reading.is_blank(self) -> Bool { @has("") }

// Each pair that shares a name, in the same language or not.
pub fn namesakes_among(readings: [Reading]) -> List<(Subject, Subject)> {
  claim result.is_empty() == every later in 0..readings.size {
    every earlier in 0..later {
      not (readings[earlier].has(readings[later].english)
        or readings[earlier].has(readings[later].french))
    }
  }

  var pairs = List<(Subject, Subject)>()
  for at, later in readings {
    for earlier in readings[..at] {
      if earlier.has(later.english) or earlier.has(later.french) {
        pairs.push((earlier.subject, later.subject))
      }
    }
  }

  pairs
}
