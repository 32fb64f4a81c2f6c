test shorten {
  []                   => ""
  [7]                  => "#7"
  [9, 10]              => "#9–10"
  [3, 4, 5, 7, 2]      => "#3–5, #7, #2"
  [5, 4, 3]            => "#5, #4, #3"
  [11, 12, 19, 13, 14] => "#11–12, #19, #13–14"
}

// Reads the text as a person would.
fn read_back(text: Str) -> List<Int>? {
  var numbers = List<Int>()
  for part in text.split_text(", ") {
    (first, last) = (try part.strip_prefix("#")).cut_text("–")
    for number in (try first.to_int())..=(try (last else first).to_int()) { numbers.push(number) }
  }

  numbers
}

// Most steps are small, so that numbers often come in a row.
type Step = Int where -1 <= it <= 2

test "the shortened numbers read back as they were" (start: u16, steps: List<Step>) {
  var numbers: List<Int> = [Int(start)]
  for step in steps { numbers.push(numbers[numbers.size - 1] + step) }
  expect read_back(shorten(numbers)) == numbers
}
