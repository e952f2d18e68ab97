// Writes out every change, with all of its places.
fn expanded(text: Str, stage: Stage) -> Text {
  parse(text, stage)
    .map(change => {
      kept = List.filled_by(stage, place => if change.sources[place] == place {
        "{place + 1}"
      } else {
        ""
      })

      places = kept.join("")
      if places.is_empty() { "x" } else { places }
    })
    .join(" ")
}

test "dots are optional around a cross, which has three spellings" {
  for text in ["x16x14", "x.16.x.14", "-16-14", "X16-.14"] {
    expect expanded(text, 6) == "x 16 x 14"
  }
}

test "first and last place may be left out" {
  expect expanded("1.2.3.4.5.6", 6) == "16 12 36 14 56 16"
  expect expanded("1.2.3.4.5", 5) == "1 125 3 145 5"
}

test "a symmetric block is rung forward and back" {
  expect expanded("x16x16x16,12", 6) == "x 16 x 16 x 16 x 16 x 16 x 12"
  expect expanded("3,1.5.1.5.1", 5) == "3 1 5 1 5 1 5 1 5 1"
  expect expanded("5.1,3,145.1", 5) == "5 1 5 3 145 1 145"
  expect expanded("&x14x36", 6) == "x 14 x 36 x 14 x"
  expect expanded("&5.1,+3.125", 5) == "5 1 5 3 125"
}

test "each mistake is named" {
  for text in ["", "5..1", "5.", "5,", "&"] { expect parse(text, 5) fails :missing_change }
  expect parse("16", 5) fails :not_a_place('6', 5)
  expect parse("10", 6) fails :not_a_place('0', 6)
  expect parse("1é", 6) fails :not_a_place('é', 6)
  expect parse("41", 6) fails :places_out_of_order("41")
  expect parse("11", 6) fails :places_out_of_order("11")
  expect parse("x", 5) fails :bell_left_over("x")
  expect parse("13", 6) fails :bell_left_over("13")
  expect parse("234", 5) fails :nothing_moves("234")
}

test "any text is refused, or gives changes for these bells" (symbols: List<u8>, stage: Stage) {
  alphabet = "123456x-.,&+ é".char_list()
  text = symbols.map(symbol => "{alphabet[Int(symbol) % alphabet.size]}").join("")
  changes = parse(text, stage) catch _ { return }
  expect not changes.is_empty() and changes.all(change => change.sources.size == stage)
}
