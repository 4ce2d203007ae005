// Which requests the shelf meets, for one kind of item. `shelf` has the ids of the items that could
// be lent now.
import ./book { Request }
import ./promises { can_meet, is_arrangement, is_share_of_shelf }

// The ids of the requests that are met.
pub fn met_requests(waiting: [(Text, Request)], shelf: [Text]) -> List<Text> {
  claim every id: Text { result.has(id) == promises.is_met(waiting, shelf, id) }

  is_met = meets(waiting.map(((_, request)) => request.ruled_out), shelf)
  var ids = List<Text>()
  for i, (id, _) in waiting {
    invariant every other: Text {
      ids.has(other) == any j in 0..i { is_met[j] and waiting[j].0 == other }
    }

    if is_met[i] { ids.push(id) }
  }

  prove every share: List<Bool> {
    if is_share_of_shelf(promises.lists_of(waiting), shelf, share) { share == is_met }
  } by {
    shares_agree(promises.lists_of(waiting), shelf, share, is_met, waiting.size)
  }

  ids
}

// `line` has the ids of the items that each request rules out, and this returns whether each is
// met. No item is set aside for any one of them, so the arrangement that's found isn't returned.
pub fn meets(line: [List<Text>], shelf: [Text]) -> List<Bool> {
  claim is_share_of_shelf(line, shelf, result)

  var holders = List<Int?>.filled(shelf.size, none)  // the request that has each item so far
  var is_stuck = List.filled(shelf.size, false)      // the items that no rearranging can free
  var is_met = List<Bool>()
  for request in 0..line.size {
    invariant is_met.size == request and is_stuck.size == shelf.size
    invariant is_arrangement(line, shelf, holders) and is_one_each(holders)
    invariant every i: Int { holders.has(some(i)) == (0 <= i < request and is_met[i]) }
    invariant every item in 0..shelf.size {
      if is_stuck[item] { is_dead_end(line, shelf, holders, is_stuck, item) }
    }

    invariant every i in 0..request { is_met[i] == can_meet(line, shelf, is_met[..i]) }

    var is_tried = copy is_stuck
    if free_one(line, shelf, request, edit holders, edit is_tried) is some(item) {
      holders[item] = request
      proof shows_a_way(line, shelf, is_met, holders)
      is_met.push(true)
    } else {
      proof shows_no_way(line, shelf, is_met, holders, is_tried)
      is_stuck = is_tried
      is_met.push(false)
    }
  }

  is_met
}

// Returns an item that suits this request and that nobody holds, moving others to different items
// if that frees one. Items that were already tried are left where they are.
fn free_one(
  line: [List<Text>],
  shelf: [Text],
  request: Int,
  edit holders: List<Int?>,
  edit is_tried: List<Bool>,
) -> Int? {
  proved require 0 <= request < line.size and is_tried.size == shelf.size
  proved require is_arrangement(line, shelf, holders) and is_one_each(holders)
  claim is_arrangement(line, shelf, holders) and is_one_each(holders)
  claim is_tried.size == shelf.size
  claim every i: Int { holders.has(some(i)) == (old holders).has(some(i)) }
  claim every item in 0..shelf.size {
    if (old is_tried)[item] {
      is_tried[item] and ((old holders)[item] is none or holders[item] == (old holders)[item])
    }
  }

  claim if result is some(item) {
    0 <= item < shelf.size and holders[item] is none and not line[request].has(shelf[item])
  } else {
    identical(holders, old holders)
      and suits_only(line, shelf, request, is_tried)
      and every item in 0..shelf.size {
        if is_tried[item] and not (old is_tried)[item] {
          is_dead_end(line, shelf, holders, is_tried, item)
        }
      }
  }

  for item in 0..shelf.size {
    if holders[item] is none and not line[request].has(shelf[item]) { return item }
  }

  for item in 0..shelf.size {
    invariant identical(holders, old holders) and is_tried.size == shelf.size
    invariant every other in 0..item { is_tried[other] or line[request].has(shelf[other]) }
    invariant every other in 0..shelf.size {
      if (old is_tried)[other] {
        is_tried[other]
      } else if is_tried[other] {
        is_dead_end(line, shelf, holders, is_tried, other)
      }
    }

    if is_tried[item] or line[request].has(shelf[item]) { continue }
    holder = holders[item] else panic("no item that suits is free")
    is_tried[item] = true

    // allow(may-not-terminate): Each call marks another item, so it's no deeper than the shelf.
    if free_one(line, shelf, holder, edit holders, edit is_tried) is some(other) {
      holders.swap(item, other)
      return item
    }
  }

  none
}

// There's only one way to share out a shelf.
proof fn shares_agree(
  line: [List<Text>],
  shelf: [Text],
  first: [Bool],
  second: [Bool],
  count: Int,
) {
  require is_share_of_shelf(line, shelf, first) and is_share_of_shelf(line, shelf, second)
  require 0 <= count <= line.size
  claim first[..count] == second[..count]

  if count > 0 { shares_agree(line, shelf, first, second, count - 1) }
}

// ## Why a search that fails has missed nothing

spec fn is_one_each(holders: [Int?]) -> Bool {
  every a in 0..holders.size {
    every b in 0..holders.size { a == b or holders[a] is none or holders[a] != holders[b] }
  }
}

spec fn suits_only(line: [List<Text>], shelf: [Text], request: Int, is_tried: [Bool]) -> Bool {
  0 <= request < line.size
    and is_tried.size == shelf.size
    and every item in 0..shelf.size { is_tried[item] or line[request].has(shelf[item]) }
}

// The item's holder has nowhere to go but to another that was tried.
spec fn is_dead_end(
  line: [List<Text>],
  shelf: [Text],
  holders: [Int?],
  is_tried: [Bool],
  item: Int,
) -> Bool {
  holders.get(item) is some(some(holder)) and suits_only(line, shelf, holder, is_tried)
}

proof fn shows_a_way(line: [List<Text>], shelf: [Text], ahead: [Bool], holders: List<Int?>) {
  require is_arrangement(line, shelf, holders) and holders.has(some(ahead.size))
  require every i in 0..ahead.size {
    if ahead[i] { holders.has(some(i)) }
  }

  claim can_meet(line, shelf, ahead)
}

// The next request and the holders of the tried items can only have those items, and they outnumber
// them by one. So any other arrangement leaves one of them out.
proof fn shows_no_way(
  line: [List<Text>],
  shelf: [Text],
  ahead: [Bool],
  holders: [Int?],
  is_tried: [Bool],
) {
  require holders.size == shelf.size and is_one_each(holders)
  require every item in 0..shelf.size {
    if holders[item] is some(i) { 0 <= i < ahead.size and ahead[i] }
  }

  require suits_only(line, shelf, ahead.size, is_tried)
  require every item in 0..shelf.size {
    if is_tried[item] { is_dead_end(line, shelf, holders, is_tried, item) }
  }

  claim not can_meet(line, shelf, ahead)

  tried = range_list(0, shelf.size).filter(item => is_tried.get(item) == true)
  rivals = tried.map(item => holders.get(item) else none) + [some(ahead.size)]
  prove tried.all_distinct(item => item)
  prove every item in tried { 0 <= item < shelf.size and is_tried[item] }
  prove every item in 0..shelf.size {
    if is_tried[item] { tried.has(item) }
  }

  prove every rival in rivals {
    rival is some(i)
      and suits_only(line, shelf, i, is_tried)
      and (i == ahead.size or (0 <= i < ahead.size and ahead[i]))
  }

  prove rivals.all_distinct(rival => rival)
  prove every other: List<Int?> {
    if is_arrangement(line, shelf, other) {
      any rival in rivals { not other.has(rival) }
    }
  } by {
    too_few_items(rivals, other, tried)
  }
}

proof fn too_few_items(rivals: [Int?], holders: [Int?], items: [Int]) {
  require rivals.all_distinct(rival => rival) and rivals.size > items.size
  require every item in 0..holders.size {
    if rivals.has(holders[item]) { items.has(item) }
  }

  claim any rival in rivals { not holders.has(rival) }

  if every rival in rivals { holders.has(rival) } {
    pigeonhole(rivals, rival => holders.find(rival) else -1, items)
  }
}
