// Reads place notation, in which ringers write a pattern of changes. A change is written as the
// places whose bells stay still, such as 14, or as x if every pair swaps.
import ./rows { Change, Stage }

pub type Problem =
  | missing_change
  | not_a_place(Char, stage: Int)
  | places_out_of_order(Text)
  | bell_left_over(Text)
  | nothing_moves(Text)

pub fn Problem.message(self) -> Text {
  match self {
    :missing_change => "a change is missing"
    :not_a_place(symbol, stage) => "'{symbol}' isn't a place from 1 to {stage}"
    :places_out_of_order(word) => "the places in '{word}' have to rise"
    :bell_left_over(word) => "'{word}' leaves a bell with no neighbor to swap with"
    :nothing_moves(word) => "'{word}' moves no bell, so it would repeat a row"
  }
}

// Commas separate blocks, and each is then rung forward and back, unless it begins with +. A block
// by itself is only rung back if it begins with &.
pub fn parse(text: Str, stage: Stage) -> List<Change> {
  var changes = List<Change>()
  for block in text.split(',') {
    marked = block.strip_prefix("&") else block.strip_prefix("+")
    forward = parse_block(marked else block, stage)
    changes.extend(forward)

    is_mirrored = if marked is none { text.has(',') } else { block.starts_with("&") }
    if is_mirrored { changes.append(forward[..forward.size - 1].reversed()) }
  }

  changes
}

// Dots separate changes, but an x or a dash needs none around it.
fn parse_block(block: Str, stage: Stage) -> List<Change> {
  var changes = List<Change>()
  for run in block.split('.') {
    if run.is_empty() { fail Problem.missing_change }
    spaced = run.replace("X", "x").replace("-", "x").replace("x", ".x.")
    for word in spaced.split('.') {
      if not word.is_empty() { changes.push(parse_change(word, stage)) }
    }
  }

  changes
}

fn parse_change(word: Str, stage: Stage) -> Change {
  places = if word == "x" { List<Int>() } else { parse_places(word, stage) }
  var is_kept = List.filled_by(stage, index => places.has(index + 1))

  // Ringers leave out first and last place where the others imply them.
  if places.first() is some(first) and first % 2 == 0 { is_kept[0] = true }
  if places.last() is some(last) and (stage - last) % 2 == 1 { is_kept[stage - 1] = true }

  if not is_kept.has(false) { fail Problem.nothing_moves(word) }
  Change.keeping(is_kept) else fail Problem.bell_left_over(word)
}

fn parse_places(word: Str, stage: Stage) -> List<Int> {
  var places = List<Int>()
  for symbol in word.chars {
    place = Int(symbol) - Int('0')
    if not (1 <= place <= stage) { fail Problem.not_a_place(symbol, stage) }
    if places.last() is some(last) and last >= place { fail Problem.places_out_of_order(word) }
    places.push(place)
  }

  places
}
