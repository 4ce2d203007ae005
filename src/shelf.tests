const items: List<Text> = ["a", "b", "c", "d"]

// Each request is written as the letters that it rules out.
fn met(line: [Str], on_shelf: Size) -> List<Bool> {
  meets(line.map(letters => items.filter(item => letters.contains(item))), items[..on_shelf])
}

test "with nothing ruled out, the shelf meets the front of the line" {
  expect met(["", "", ""], 2) == [true, true, false]
  expect met([""], 0) == [false] and met([], 2).is_empty()
}

test "a request that nothing on the shelf suits is passed over" {
  expect met(["ab", "", ""], 2) == [false, true, true]
}

test "those ahead move to other items on the shelf to make room, however many have to" {
  expect met(["cd", "ad", "ab", "bcd"], 4) == [true, true, true, true]
}

test "nobody loses their item to someone behind them" {
  expect met(["b", "b", "a"], 2) == [true, false, true]
}

// This tries every way of giving each of them an item.
fn can_each_have_one(line: [List<Text>], shelf: [Text]) -> Bool {
  ruled_out = line.first() else return true
  shelf.any(item => {
    not ruled_out.has(item) and can_each_have_one(line[1..], shelf.filter(other => other != item))
  })
}

test "sharing out the shelf agrees with trying every arrangement" (drawn: [[Bool; 4]; 6]) {
  line = drawn.map(ticks => items.filter(item => ticks[items.find(item) else never]))
  var served = List<List<Text>>()
  for i, is_met in meets(line, items) {
    expect is_met == can_each_have_one(served + [line[i]], items)
    if is_met { served.push(line[i]) }
  }
}
