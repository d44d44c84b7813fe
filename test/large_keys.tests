// Keys that are large enough to be left open between edits. The model's four options are too few
// for that.

import variantmap { Condition, VariantMap, is_left_open }
import ./support/samples { eight, spelling }

// Gives key 0 its own value in each of these combinations of eight options, in turn.
fn numbered(numbers: [Int]) -> VariantMap<Int, Int> {
  var map = VariantMap<Int, Int>.new(eight)
  for number in numbers { map.insert(0, number, spelling(eight, number)) }
  map
}

test "a large key shows no trace of the order of its edits" {
  numbers = List.filled_by(each(100, 150, 256), number => number)
  (up, down) = (numbered(numbers), numbered(numbers.reversed()))
  expect is_left_open(up, 0)
  expect up == down and up != numbered(numbers[1..])
  expect up.lookup(0) == down.lookup(0)
  expect up.choose(on: ["o4"]) == down.choose(on: ["o4"])
  expect up.to_map(["o1", "o3"]) == Map.of_pairs([(0, 5)])
}

test "a copy of a large key is edited alone, and can be removed without a trace" {
  original = numbered(List.filled_by(256, number => number))
  var map = copy original
  map.remove(0, Condition.on("o1"))
  expect map.get(0, ["o1"]) is none and original.get(0, ["o1"]) == 1
  map.remove(0, Condition.off("o1"))
  expect map.keys().is_empty() and map == numbered([]) and map != original and original != map
}

test "a large key isn't listed for a value that it has lost, though it still keeps that leaf" {
  original = numbered(List.filled_by(256, number => number))
  var map = copy original
  expect map.replace(5, -5) == [0] and is_left_open(map, 0)
  expect map.get(0, ["o1", "o3"]) == -5 and original.get(0, ["o1", "o3"]) == 5
  expect map.replace(5, 6).is_empty()
  expect map.replace(-5, 5) == [0] and map == original
}

fn odd_numbers() -> VariantMap<Int, Int> { numbered(List.filled_by(128, at => 2 * at + 1)) }

test "a rule that forbids all of a large key leaves no trace of it" {
  var map = odd_numbers(), blank = numbered([])
  expect map.lookup(0).size == 129
  map.add_rule("even", Condition.off("o1"))
  blank.add_rule("even", Condition.off("o1"))

  answer = map.lookup(0)
  expect answer.size == 1 and "{answer[none]}" == "always"
  expect map.keys().is_empty() and map == blank
}

test "a value that a large key has lost and got again is replaced just where it is now" {
  var map = odd_numbers()
  map.remove(0, spelling(eight, 5))
  expect map.replace(5, 1000).is_empty()

  map.insert(0, 5, spelling(eight, 2))
  expect map.replace(5, 1000) == [0]
  expect map.get(0, ["o2"]) == 1000 and map.get(0, ["o1", "o3"]) is none
  expect map.lookup(0).size == 129
}
