// What a conductor needs to call a touch from memory: a short part to repeat, a bell to watch, and
// where that bell is at each call.
import ./definition { is_in_place, position_of }
import ./method { Method, Section, plain }
import ./rows { Row, rounds }
import ./search { Positive }

pub data Conductor {
  parts: Positive? = none,  // How many times a touch has to ring one part.
  observed: Int? = none,    // The bell that the conductor watches.
  call_at: List<Int> = [],  // The positions at which calls may be made. If it's empty, any will do.
}

// How many parts a touch is written in.
pub fn Conductor.part_count(self) -> Positive { @parts else 1 }

pub fn Conductor.will_choose(self, section: Section, choice: Int, start: Row) -> Bool {
  claim result == is_in_place(self, section, choice, start)

  bell = @observed else return true
  choice == plain or @call_at.is_empty() or @call_at.has(position(bell, section, choice, start))
}

// The place, from 1, in which a choice's last change leaves the bell, even if rounds comes up
// first.
fn position(bell: Int, section: Section, choice: Int, start: Row) -> Int {
  claim result == position_of(bell, section, choice, start)

  1 + (section.last_row(choice, start).bells.find(bell) else panic("it's one of the bells"))
}

// A call that could be made, as the conductor knows it.
pub data Chance { letter: Text, position: Int }

// Make the call once this many chances of it have passed, since the previous call or the start.
pub data Cue { chance: Chance, passed: Int }

fn chance_of(bell: Int, section: Section, choice: Int, start: Row) -> Chance {
  Chance {
    letter: section.choices[choice].letter(),
    position: position(bell, section, choice, start),
  }
}

// A cue for each of a touch's calls.
pub fn cues(method: Method, bell: Int, calling: [Int]) -> List<Cue> {
  var written = List<Cue>(), passed = List<Chance>(), row = rounds(method.stage)
  for done, choice in calling {
    section = method.section(done)
    if choice == plain {
      for call in plain + 1..section.choices.size {
        passed.push(chance_of(bell, section, call, row))
      }
    } else {
      chance = chance_of(bell, section, choice, row)
      written.push(Cue { chance, passed: passed.count(other => other == chance) })
      passed.clear()
    }

    row = section.last_row(choice, row)
  }

  written
}

pub fn Cue.text(self) -> Text { "{@chance.letter}{@chance.position}{"'".repeat(@passed)}" }
