// Sequences of lost seconds, each of which has an origin. Along a queue, every train passes on much
// of what all those ahead of it lost, so copying the sequences would take quadratic time and
// memory. Each is a balanced tree instead, which shares its branches with those that it was made
// from.

// A position among the nodes. A rope never changes once it's made.
pub type Rope = u32

pub const empty: Rope = 0

type Shape = run(origin: u32) | pair(left: Rope, right: Rope)

data Node { seconds: u32, height: u8, shape: Shape }

// A pair comes after its two halves, whose heights differ by 1 at most.
pub type Ropes { nodes: List<Node> }

pub fn Ropes.new() -> Ropes {
  Ropes { nodes: [Node { seconds: 0, height: 0, shape: :run(0) }] }
}

pub fn Ropes.seconds(self, rope: Rope) -> Int { @nodes[rope].seconds }

fn Ropes.height(self, rope: Rope) -> Int { @nodes[rope].height }

fn Ropes.halves(self, rope: Rope) -> (Rope, Rope) {
  :pair(left, right) = @nodes[rope].shape else panic("a rope that's taller than another is a pair")
  (left, right)
}

fn Ropes.add(edit self, node: Node) -> Rope {
  @nodes.push(node)
  u32(@nodes.size - 1)
}

// Returns a rope whose seconds all have one origin.
pub fn Ropes.run(edit self, origin: Size, seconds: Int) -> Rope {
  require seconds > 0

  @add(Node { seconds: u32(seconds), height: 0, shape: :run(u32(origin)) })
}

fn Ropes.pair(edit self, left: Rope, right: Rope) -> Rope {
  seconds = u32(@seconds(left) + @seconds(right))
  height = u8(max(@height(left), @height(right)) + 1)
  @add(Node { seconds, height, shape: :pair(left, right) })
}

pub fn Ropes.join(edit self, left: Rope, right: Rope) -> Rope {
  if left == empty { return right }
  if right == empty { return left }
  if @height(left) > @height(right) + 1 {
    (outer, inner) = @halves(left)

    // allow(may-not-terminate): each call goes down a level of a balanced tree.
    return @balanced(outer, @join(inner, right))
  }

  if @height(right) > @height(left) + 1 {
    (inner, outer) = @halves(right)
    return @balanced(@join(left, inner), outer)
  }

  @pair(left, right)
}

// Pairs two ropes whose heights differ by 2 at most, with the rotations of an AVL tree.
fn Ropes.balanced(edit self, left: Rope, right: Rope) -> Rope {
  if @height(left) > @height(right) + 1 {
    (outer, inner) = @halves(left)
    if @height(outer) >= @height(inner) { return @pair(outer, @pair(inner, right)) }
    (first, second) = @halves(inner)
    return @pair(@pair(outer, first), @pair(second, right))
  }

  if @height(right) > @height(left) + 1 {
    (inner, outer) = @halves(right)
    if @height(outer) >= @height(inner) { return @pair(@pair(left, inner), outer) }
    (first, second) = @halves(inner)
    return @pair(@pair(left, first), @pair(second, outer))
  }

  @pair(left, right)
}

// Returns the rope's seconds `from..until`.
pub fn Ropes.slice(edit self, rope: Rope, from: Int, until: Int) -> Rope {
  require 0 <= from < until <= @seconds(rope)

  if until - from == @seconds(rope) { return rope }
  match @nodes[rope].shape {
    :run(origin) => @run(origin, until - from)
    :pair(left, right) => {
      middle = @seconds(left)

      // allow(may-not-terminate): each call goes down a level of a balanced tree.
      if until <= middle { return @slice(left, from, until) }
      if from >= middle { return @slice(right, from - middle, until - middle) }
      @join(@slice(left, from, middle), @slice(right, 0, until - middle))
    }
  }
}

// Returns the origin of the rope's last second.
pub fn Ropes.last_origin(self, rope: Rope) -> Size {
  require rope != empty

  var last = rope
  loop {
    match @nodes[last].shape {
      :run(origin) => return origin
      :pair(_, right) => last = right
    }
  }
}

// Passes `visit` the origin and the length of each run, in order, from the rope's second `from` on.
pub fn Ropes.visit_from(self, rope: Rope, from: Int, visit: fn(Size, Int)) {
  node = @nodes[rope]
  if from >= node.seconds { return }
  match node.shape {
    :run(origin) => visit(origin, node.seconds - from)
    :pair(left, right) => {
      // allow(may-not-terminate): each call goes down a level of a balanced tree.
      @visit_from(left, from, visit)
      @visit_from(right, max(from - @seconds(left), 0), visit)
    }
  }
}

// Returns how many seconds each of the origins `0..origins` has in all these ropes together.
pub fn Ropes.seconds_by_origin(self, ropes: [Rope], origins: Size) -> List<Int> {
  var times_used = List.filled(@nodes.size, 0), seconds = List.filled(origins, 0)
  for rope in ropes { times_used[rope] += 1 }
  for rope in reverse 1..@nodes.size {
    times = times_used[rope]
    match @nodes[rope].shape {
      :run(origin) => seconds[origin] += times * @nodes[rope].seconds
      :pair(left, right) => {
        times_used[left] += times
        times_used[right] += times
      }
    }
  }

  seconds
}

// Returns how many of these ropes have each wanted origin, which is one of `0..origins`.
pub fn Ropes.count_with(self, ropes: [Rope], wanted: [Size], origins: Size) -> List<Int> {
  var counts = List<Int>(), found = List.filled(@nodes.size, u64(0))

  // Each pass looks for 64 origins, with a bit for each.
  for batch in wanted.chunks(64) {
    var bits = List.filled(origins, u64(0))
    for index, origin in batch { bits[origin] |= u64(1) << index }
    for rope in 1..@nodes.size {
      found[rope] = match @nodes[rope].shape {
        :run(origin) => bits[origin]
        :pair(left, right) => found[left] | found[right]
      }
    }

    for origin in batch {
      counts.push(ropes.count(rope => (found[rope] & bits[origin]) != 0))
    }
  }

  counts
}
