import random

const origins = 150

fn Ropes.spelled_out(self, rope: Rope, from: Int) -> List<Size> {
  var seconds = List<Size>()
  @visit_from(rope, from, (origin, length) => seconds.grow_by(length, origin))
  seconds
}

test "ropes that are cut and joined at random match plain lists, and stay balanced" (seed: u32) {
  var rng = random.new(seed), ropes = Ropes()
  var made: List<Rope> = [empty], lists: List<List<Size>> = [[]]
  for _ in 0..300 {
    (one, other) = (made.size - 1 - rng.below(min(made.size, 8)), rng.below(made.size))
    size = lists[one].size
    if size == 0 or rng.below(4) == 0 {
      (origin, seconds) = (rng.below(origins), 1 + rng.below(3))
      made.push(ropes.join(made[one], ropes.run(origin, seconds)))
      lists.push(lists[one] + List<Size>.filled(seconds, origin))
    } else if size > 200 or rng.below(3) == 0 {
      from = rng.below(size)
      until = from + 1 + rng.below(size - from)
      made.push(ropes.slice(made[one], from, until))
      lists.push(copy lists[one][from..until])
    } else {
      made.push(ropes.join(made[other], made[one]))
      lists.push(lists[other] + lists[one])
    }
  }

  for index, list in lists {
    from = rng.below(list.size + 1)
    expect ropes.seconds(made[index]) == list.size and ropes.spelled_out(made[index], 0) == list
    expect ropes.spelled_out(made[index], from) == list[from..]
    if list.last() is some(last) { expect ropes.last_origin(made[index]) == last }
  }

  for node in ropes.nodes {
    if node.shape is :pair(left, right) {
      expect (ropes.height(left) - ropes.height(right)).abs() <= 1
    }
  }

  var wanted = List<Size>.filled_by(origins, origin => origin)
  rng.shuffle(edit wanted)
  (chosen, plain) = (made.last_items(20), lists.last_items(20))
  expect ropes.seconds_by_origin(chosen, origins)
    == List.filled_by(origins, origin => plain.sum(list => list.count(it => it == origin)))
  expect ropes.count_with(chosen, wanted, origins)
    == wanted.map(origin => plain.count(list => list.has(origin)))
}

test "an empty rope has no origin" {
  ropes = Ropes()
  expect ropes.seconds_by_origin([empty], 1) == [0] and ropes.count_with([empty], [0], 1) == [0]
}
