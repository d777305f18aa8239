// Why the search ends.
//
// It never settles a label if one that it has settled is as good, so it can't go around in circles.
// Each label has a number of its own, and each pass crosses one off. There are far too many numbers
// for this to say how long a search takes.
import ./frontier { Frontier }
import ./label { Label }
import ./network { Amount }

const digit_bits = 63

// A label's fields are the digits of its number.
spec fn digits_of(label: Label) -> [Amount] {
  [label.node, label.stops, label.level, label.cost, label.top_level, label.price]
}

spec fn value_of(digits: [Amount]) -> Int {
  claim result >= 0

  lowest = digits.first() else return 0
  lowest + (value_of(digits[1..]) << digit_bits)
}

spec fn number_of(label: Label) -> Int {
  claim 0 <= result < 1 << (6 * digit_bits)

  value_of(digits_of(label))
}

pub spec fn all_numbers() -> [Int] {
  claim every label: Label { result.has(number_of(label)) } by {
    prove result[number_of(label)] == number_of(label)
  }

  range_list(0, 1 << (6 * digit_bits))
}

// Whether these numbers include that of each label which the search could still settle.
pub spec fn has_open_labels(numbers: [Int], frontier: Frontier) -> Bool {
  every label: Label { frontier.rules_out(label) or numbers.has(number_of(label)) }
}

pub spec fn crossed_off(numbers: [Int], label: Label) -> [Int] {
  numbers.filter(number => number != number_of(label))
}

pub proof fn settling_crosses_one_off(
  numbers: [Int],
  before: Frontier,
  after: Frontier,
  label: Label,
) {
  require has_open_labels(numbers, before) and after.has_gained(label, before)
  claim has_open_labels(crossed_off(numbers, label), after)
  claim crossed_off(numbers, label).size < numbers.size

  numbers_differ(label)
}

proof fn numbers_differ(label: Label) {
  claim every other: Label { other == label or number_of(other) != number_of(label) }
}
