part of conductor

// The cue names the call that's made after `before`, and how many chances of it were passed.
spec fn Cue.is_for(self, method: Method, bell: Int, before: [Int], choice: Int) -> Bool {
  call_after(method, bell, @chance, before) == choice
    and @passed == chances_passed(method, bell, @chance, before)
}

spec fn are_cues_for(written: [Cue], method: Method, bell: Int, calling: [Int], end: Int) -> Bool {
  0 <= end <= calling.size and written.size == calls_in(calling[..end]) and every done in 0..end {
    if calling[done] != plain {
      written.get(calls_in(calling[..done])) is some(cue)
        and cue.is_for(method, bell, calling[..done], calling[done])
    }
  }
}

// The conductor never passes more chances than the next cue says.
proof fn waits_for_cue(written: [Cue], method: Method, bell: Int, calling: [Int], done: Int) {
  require are_cues_for(written, method, bell, calling, calling.size), 0 <= done <= calling.size
  decreases calling.size - done
  claim if written.get(calls_in(calling[..done])) is some(cue) {
    chances_passed(method, bell, cue.chance, calling[..done]) <= cue.passed
  }

  if done < calling.size { waits_for_cue(written, method, bell, calling, done + 1) }
}

proof fn follows_cues(written: [Cue], method: Method, bell: Int, calling: [Int]) {
  require are_cues_for(written, method, bell, calling, calling.size)
  claim every done, choice in calling {
    choice == choice_on_cue(method, bell, written, calling[..done])
  } by {
    waits_for_cue(written, method, bell, calling, done + 1)
  }
}
