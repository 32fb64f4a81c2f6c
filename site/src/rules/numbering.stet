// Shortens entries' numbers without losing or adding any, as in "#3–5, #7".

data Group { first: Int, last: Int }

spec fn spelled(group: Group) -> [u8] {
  start = "#".bytes + signed_decimal(group.first)
  if group.last > group.first { start + "–".bytes + signed_decimal(group.last) } else { start }
}

pub fn shorten(numbers: [Int]) -> Text {
  claim result.bytes == groups_of(numbers).map(spelled).join(", ".bytes)

  groups_of(numbers).map(it => it.text()).join(", ")
}

fn groups_of(numbers: [Int]) -> List<Group> {
  // Counting through each in turn gives back exactly the numbers, in their order.
  claim result.flat_map(it => range_list(it.first, it.last + 1)) == numbers
  claim every it in result { it.first <= it.last }

  var found = List<Group>(), first: Size = 0
  for i, number in numbers {
    invariant first <= i and (i < numbers.size or first == i)
    invariant every k in first..min(i + 1, numbers.size) {
      numbers[k] == numbers[first] + k - first
    }

    invariant found.flat_map(it => range_list(it.first, it.last + 1)) == numbers[..first]

    if numbers.get(i + 1) == number + 1 { continue }
    found.push(Group { first: numbers[first], last: number })
    first = i + 1
  }

  found
}

fn Group.text(self) -> Text {
  if @first == @last { "#{@first}" } else { "#{@first}–{@last}" }
}
