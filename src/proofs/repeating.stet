part of definition

// How many changes there are in the first `done` sections of a touch that doesn't end before them.
pub spec fn changes_before(method: Method, done: Int) -> Int {
  if done <= 0 { return 0 }
  section = method.sections[(done - 1) % method.sections.size]
  changes_before(method, done - 1) + section.choices[plain].changes.size
}

proof fn changes_in_leads(method: Method, leads: Int, more: Int) {
  require leads >= 0, 0 <= more <= method.sections.size
  decreases (leads, more)
  claim changes_before(method, leads * method.sections.size + more)
    == leads * changes_in_lead(method)
      + method.sections[..more].sum(section => section.choices[plain].changes.size)

  if more > 0 {
    changes_in_leads(method, leads, more - 1)
  } else if leads > 0 {
    changes_in_leads(method, leads - 1, method.sections.size)
  }
}

// The calling's choice at `done` rings all of its changes.
pub spec fn rings_in_full(method: Method, calling: [Int], done: Int) -> Bool {
  require 0 <= done < calling.size

  section = section_after(method, calling[..done])
  choice_rows(section, calling[done], row_reached(method, calling[..done])).size
    == section.choices[plain].changes.size
}

// Only a calling's last choice can be cut short, by coming round.
proof fn length_of_calling(method: Method, calling: [Int]) {
  require is_calling(method, calling), calling.size > 0
  decreases calling.size
  claim rings_in_full(method, calling, calling.size - 1)
    == (length_of(method, calling) == changes_before(method, calling.size))
  claim rings_in_full(method, calling, calling.size - 1) or is_rounds(row_reached(method, calling))

  before = calling[..calling.size - 1]
  if before.size > 0 { length_of_calling(method, before) }
}

// A touch that repeats a part, and rings its last choice in full, is in parts.
pub proof fn repeats_in_parts(method: Method, touch: [Int], parts: Int, leads: Int) {
  require is_touch(method, touch), rings_in_full(method, touch, touch.size - 1)
  require parts >= 1, leads >= 1, touch.size == parts * (leads * method.sections.size)
  require repeats_after(touch, leads * method.sections.size)
  claim is_in_parts(method, touch, parts)

  length_of_calling(method, touch)
  changes_in_leads(method, parts * leads, 0)
}

// Several parts in a row can be taken as one longer part.
pub proof fn is_in_fewer_parts(method: Method, calling: [Int], parts: Int, times: Int) {
  require parts >= 1, times >= 1, is_in_parts(method, calling, parts * times)
  claim is_in_parts(method, calling, parts)

  leads = leads_in_part(method, calling, parts * times)
  prove leads_in_part(method, calling, parts) == times * leads
  repeats_after_several(calling, leads * method.sections.size, times)
}

proof fn repeats_after_several(calling: [Int], size: Int, times: Int) {
  require times >= 0, repeats_after(calling, size)
  decreases times
  claim repeats_after(calling, times * size)

  if times > 0 { repeats_after_several(calling, size, times - 1) }
}

// A touch in parts rings every choice in full, and ends with a lead.
pub proof fn parts_ring_in_full(method: Method, touch: [Int], parts: Int, done: Int) {
  require is_touch(method, touch), parts >= 1, is_in_parts(method, touch, parts)
  require 0 <= done < touch.size
  claim rings_in_full(method, touch, done)
  claim (touch.size - 1) % method.sections.size == method.sections.size - 1

  leads = parts * leads_in_part(method, touch, parts)
  length_of_calling(method, touch[..done + 1])
  if done + 1 < touch.size {
    start_of_calling(method, touch, done + 2)
  } else {
    changes_in_leads(method, leads, 0)
  }
}

// Each part makes the calls of the first.
pub proof fn calls_in_parts(calling: [Int], size: Int, parts: Int) {
  require size >= 0, parts >= 1, calling.size == parts * size, repeats_after(calling, size)
  decreases parts
  claim size <= calling.size and calls_in(calling) == parts * calls_in(calling[..size])

  if parts > 1 { calls_in_parts(calling[size..], size, parts - 1) }
}

// `row` is what `start` becomes by the changes that make `step` of rounds.
spec fn is_transposed(row: Row, start: Row, step: Row) -> Bool {
  row.bells.size == step.bells.size
    and start.bells.size == step.bells.size
    and every place, bell in step.bells { row.bells[place] == start.bells[bell - 1] }
}

proof fn stays_transposed(row: Row, start: Row, step: Row, changes: [Change], count: Int) {
  require is_transposed(row, start, step)
  claim is_transposed(row_after(row, changes, count), start, row_after(step, changes, count))

  if count > 0 { stays_transposed(row, start, step, changes, count - 1) }
}

proof fn next_row_reached(method: Method, touch: [Int], parts: Int, done: Int) {
  require is_touch(method, touch), parts >= 1, is_in_parts(method, touch, parts)
  require 0 <= done < touch.size

  spec section = method.sections[done % method.sections.size]
  claim 0 <= touch[done] < section.choices.size
  claim row_reached(method, touch[..done + 1]) == row_after(
    row_reached(method, touch[..done]),
    section.choices[touch[done]].changes,
    section.choices[touch[done]].changes.size,
  )

  parts_ring_in_full(method, touch, parts, done)
}

// What follows the first part rings the touch's own changes again, from where that part ended.
proof fn follows_first_part(method: Method, touch: [Int], parts: Int, leads: Int, done: Int) {
  spec size = leads * method.sections.size

  require is_touch(method, touch), parts >= 1, is_in_parts(method, touch, parts)
  require leads >= 0, repeats_after(touch, size), 0 <= done <= touch.size - size
  decreases done

  claim is_transposed(
    row_reached(method, touch[..size + done]),
    row_reached(method, touch[..size]),
    row_reached(method, touch[..done]),
  )

  if done > 0 {
    at = done - 1
    follows_first_part(method, touch, parts, leads, at)
    next_row_reached(method, touch, parts, at)
    next_row_reached(method, touch, parts, size + at)
    width = method.sections.size
    changes = method.sections[at % width].choices[touch[at]].changes
    stays_transposed(
      row_reached(method, touch[..size + at]),
      row_reached(method, touch[..size]),
      row_reached(method, touch[..at]),
      changes,
      changes.size,
    )
  }
}

proof fn row_after_parts(method: Method, touch: [Int], parts: Int, leads: Int, times: Int) {
  spec size = leads * method.sections.size

  require is_touch(method, touch), parts >= 1, is_in_parts(method, touch, parts)
  require leads >= 0, repeats_after(touch, size), times >= 0, size <= touch.size
  require times * size <= touch.size
  decreases times

  claim every place, bell in row_reached(method, touch[..times * size]).bells {
    bell == source_after(row_reached(method, touch[..size]), times, place) + 1
  }

  if times > 0 {
    row_after_parts(method, touch, parts, leads, times - 1)
    follows_first_part(method, touch, parts, leads, (times - 1) * size)
  }
}

// The first part's changes come round when they've been rung once for each part, and no sooner.
pub proof fn part_comes_round(method: Method, touch: [Int], parts: Int, size: Int) {
  require is_touch(method, touch), parts >= 1, is_in_parts(method, touch, parts)
  require size == leads_in_part(method, touch, parts) * method.sections.size
  claim 0 < size <= touch.size and row_reached(method, touch[..size]).has_order(parts)

  leads = leads_in_part(method, touch, parts)
  part_end = row_reached(method, touch[..size])
  prove every times in 1..parts + 1 { part_end.comes_round_after(times) == (times == parts) } by {
    row_after_parts(method, touch, parts, leads, times)
    prove part_end.comes_round_after(times) == is_rounds(row_reached(method, touch[..times * size]))
    if times < parts { start_of_calling(method, touch, times * size + 1) }
  }
}
