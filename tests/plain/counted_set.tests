type Number = Int where 0 <= it <= 700

test "a CountedSet agrees with a list of Bools" (limit: Number, toggled: List<Number>) {
  var set = CountedSet.new(limit), model = List.filled(limit + 1, false)
  for each in toggled {
    number = each % (limit + 1)
    set.toggle(number)
    model[number] = not model[number]
  }

  var count = 0
  for number, is_member in model {
    expect set.has(number) == is_member and set.count_below(number) == count
    expect set.first_from(number) == model[number..].find(true).map(offset => number + offset)
    count += Int(is_member)
  }
}

test "a full set is emptied from the front" {
  limit = each(0, 63, 64, 127, 128, 1023, 1024, 1500)
  var set = CountedSet.new(limit)
  for number in 0..=limit { set.toggle(number) }
  for number in 0..=limit {
    expect set.first_from(0) == number and set.count_below(limit) == limit - number
    set.toggle(number)
  }

  expect set.first_from(0) is none
}
