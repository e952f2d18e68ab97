// What a conductor needs to call a touch from memory: a short part to repeat, a bell to watch, and
// where that bell is at each call.
part proofs/conductor

import ./definition {
  call_after, call_for, calls_in, chances_passed, choice_on_cue, is_calling, is_in_place,
  position_of, row_reached, row_goes_on,
}
import ./method { Method, Section, plain }
import ./numbers { Positive }
import ./rows { Row, rounds }

pub data Conductor {
  parts: Positive? = none,  // How many times a touch has to ring one part.
  observed: Int? = none,    // The bell that the conductor watches.
  call_at: List<Int> = [],  // The positions at which calls may be made. If it's empty, any will do.
}

// How many parts a touch is written in.
pub fn Conductor.part_count(self) -> Positive { @parts else 1 }

pub fn Conductor.will_choose(self, section: Section, choice: Int, start: Row) -> Bool {
  claim result == is_in_place(self, section, choice, start)

  bell = @observed else return true
  choice == plain or @call_at.is_empty() or @call_at.has(position(bell, section, choice, start))
}

// The place, from 1, in which a choice's last change leaves the bell, even if rounds comes up
// first.
fn position(bell: Int, section: Section, choice: Int, start: Row) -> Int {
  claim result == position_of(bell, section, choice, start)

  1 + (section.last_row(choice, start).bells.find(bell) else panic("it's one of the bells"))
}

// A call that could be made, as the conductor knows it.
pub data Chance { letter: Text, position: Int }

// Make the call once this many chances of it have passed, since the previous call or the start.
pub data Cue { chance: Chance, passed: Int }

// A chance for each of the section's calls, in order.
fn chances(bell: Int, section: Section, start: Row) -> List<Chance> {
  proved require section.has_distinct_letters()
  claim every at, chance in result { call_for(chance, bell, section, start) == at + 1 }
  claim every chance: Chance {
    result.has(chance) == (call_for(chance, bell, section, start) is not none)
  }

  var offered = List<Chance>()
  for call in plain + 1..section.choices.size {
    invariant offered.size == call - 1 and every at, chance in offered {
      chance.letter == section.choices[at + 1].letter()
        and chance.position == position_of(bell, section, at + 1, start)
    }

    letter = section.choices[call].letter()
    offered.push(Chance { letter, position: position(bell, section, call, start) })
  }

  offered
}

// A cue for each of a touch's calls.
pub fn cues(method: Method, bell: Int, calling: [Int]) -> List<Cue> {
  // A conductor who follows them makes just the calling's choices, and then has none left.
  claim if is_calling(method, calling) {
    result.size == calls_in(calling) and every done, choice in calling {
      choice == choice_on_cue(method, bell, result, calling[..done])
    }
  }

  var written = List<Cue>(), row = rounds(method.stage)
  var since_call = List<List<Chance>>()  // What each section has offered since the last call.
  for done, choice in calling {
    invariant if is_calling(method, calling) { are_cues_for(written, method, bell, calling, done) }
    invariant if is_calling(method, calling) and done < calling.size {
      row == row_reached(method, calling[..done])
    }

    invariant if is_calling(method, calling) {
      every chance: Chance {
        since_call.count(earlier => earlier.has(chance))
          == chances_passed(method, bell, chance, calling[..done])
      }
    }

    proof row_goes_on(method, calling, done)
    section = method.section(done)
    offered = chances(bell, section, row)
    if choice == plain {
      since_call.push(offered)
    } else {
      chance = offered[choice - 1]
      written.push(Cue { chance, passed: since_call.count(earlier => earlier.has(chance)) })
      since_call.clear()
    }

    row = section.last_row(choice, row)
  }

  prove if is_calling(method, calling) {
    every done, choice in calling {
      choice == choice_on_cue(method, bell, written, calling[..done])
    }
  } by {
    follows_cues(written, method, bell, calling)
  }

  written
}

pub fn Cue.text(self) -> Text { "{@chance.letter}{@chance.position}{"'".repeat(@passed)}" }
