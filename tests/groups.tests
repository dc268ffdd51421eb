// Compares nested keys with a plain model of when two are the same, and of their bytes. It shares
// no code or constants with the package.

import keyhash
import random { Rng }
import keyhash/documents { Document }
import keyhash/nested { Value }
import keyhash/numbers { Number }

type Tree =
  | int(Int)
  | unsigned(u64)
  | float(F64)
  | text(Text)
  | number(Number)
  | list(List<Tree>)
  | set(List<Tree>)
  | map(List<(Tree, Tree)>)

// Sameness, with no bytes or sorting.
fn same(a: Tree, b: Tree) -> Bool {
  match (a, b) {
    (:float(x), :float(y)) => x == y or (x.is_nan() and y.is_nan())
    (:number(x), :number(y)) => match (whole(x), whole(y)) {
      (none, none) => x is :float(p) and y is :float(q) and same(:float(p), :float(q))
      else => whole(x) == whole(y)
    }
    (:number(_), :float(y)) => same(a, :number(:float(y)))
    (:float(_), :number(_)) => same(b, a)
    (:list(xs), :list(ys)) => xs.size == ys.size and every at, x in xs { same(x, ys[at]) }
    (:set(xs), :set(ys)) => has_all(xs, ys) and has_all(ys, xs)
    (:map(xs), :map(ys)) => same(:set(as_lists(xs)), :set(as_lists(ys)))
    else => a == b
  }
}

// A number's exact value, if it's whole and not far beyond 64 bits.
fn whole(number: Number) -> i128? {
  match number {
    :int(n) => i128(n)
    :unsigned(n) => i128(n)
    :float(x) => if x.abs() < 1e30 and x.trunc() == x { i128(x) } else { none }
  }
}

fn has_all(xs: [Tree], ys: [Tree]) -> Bool { ys.all(y => xs.any(x => same(x, y))) }

fn as_lists(entries: [(Tree, Tree)]) -> List<Tree> {
  entries.map(((name, value)) => Tree.list([name, value]))
}

fn plain_bytes(tree: Tree) -> List<u8> {
  match tree {
    :int(n) => concat([[2], u64.wrap(n).le_bytes()])
    :unsigned(n) => concat([[3], n.le_bytes()])
    :float(x) if x.is_nan() => [4, 0, 0, 0, 0, 0, 0, 0xf8, 0x7f]
    :float(x) => concat([[4], (x + 0.0).bits().le_bytes()])
    :text(text) => concat([[5], u64(text.size).le_bytes(), text])
    :number(:float(x)) => plain_bytes(:float(x))
    :number(:int(n)) => whole_bytes(i128(n))
    :number(:unsigned(n)) => whole_bytes(i128(n))
    :list(items) => concat([[7], items.flat_map(plain_bytes), [10]])
    :set(members) => concat([[8], in_order(members.map(plain_bytes)), [10]])
    :map(entries) => {
      pairs = entries.map(((name, value)) => plain_bytes(name) + plain_bytes(value))
      concat([[9], in_order(pairs), [10]])
    }
  }
}

fn whole_bytes(n: i128) -> List<u8> {
  if i128(F64(n)) == n { return plain_bytes(:float(F64(n))) }
  if n > 0 { concat([[11], u64(n).le_bytes()]) } else { concat([[12], u64(-n).le_bytes()]) }
}

fn in_order(strings: [List<u8>]) -> List<u8> { Set.of(strings).keys().sorted().flatten() }

// There are few leaves, so that trees are often the same, or nearly so.
fn any_tree(edit rng: Rng, depth: Int) -> Tree {
  size = rng.below(4)
  match rng.below(if depth == 0 { 5 } else { 11 }) {
    0 => :int([0, 1, 256, -1][size])
    1 => :unsigned(1)
    2 => :float([0.0, -0.0, 0.0 / 0.0, F64.from_bits(u64.max_value())][size])
    // A line feed is also the byte that ends a group.
    3 => :text("\n".repeat(size * size * size * size))
    4 => :number(any_number(edit rng))
    5 | 6 => :list(List.filled_by(size, _ => any_tree(edit rng, depth - 1)))
    7 | 8 => :set(List.filled_by(size, _ => any_tree(edit rng, depth - 1)))
    else => :map(
      List.filled_by(size, _ => (any_tree(edit rng, depth - 1), any_tree(edit rng, depth - 1)))
    )
  }
}

fn any_number(edit rng: Rng) -> Number {
  if rng.chance(0.2) { return :float([0.5, -0.0, 0.0 / 0.0][rng.below(3)]) }
  large = i128(1) << 53
  values = [0, 1, -1, large, large + 1, -large - 1, (i128(1) << 64) - large - 1]
  written(values[rng.below(values.size)], edit rng)
}

// A whole number, made from any of the types that hold it.
fn written(n: i128, edit rng: Rng) -> Number {
  var ways = List<Number>()
  if Int.of(n) is some(int) { ways.push(:int(int)) }
  if u64.of(n) is some(unsigned) { ways.push(:unsigned(unsigned)) }
  if i128(F64(n)) == n { ways.push(:float(F64(n))) }
  ways[rng.below(ways.size)]
}

// The same tree, with every set and map in another order and with some repeats, and every number
// made afresh.
fn restated(tree: Tree, edit rng: Rng) -> Tree {
  match tree {
    :list(items) => :list(items.map(item => restated(item, edit rng)))
    :set(members) => :set(jumbled(members, edit rng).map(member => restated(member, edit rng)))
    :map(entries) => :map(jumbled(entries, edit rng)
      .map(((name, value)) => { (restated(name, edit rng), restated(value, edit rng)) }))
    :number(number) if whole(number) is some(n) => :number(written(n, edit rng))
    else => tree
  }
}

fn jumbled<T: Copy + Owned>(items: [T], edit rng: Rng) -> List<T> {
  var all = items + items.filter(_ => rng.chance(0.3))
  rng.shuffle(edit all)
  all
}

fn as_document(tree: Tree) -> Document {
  match tree {
    :int(n) => Document.of(:int(n))
    :unsigned(n) => Document.of(:unsigned(n))
    :float(x) => Document.of(:float(x))
    :text(text) => Document.of(:text(text))
    :number(number) => Document.of(:number(number))
    :list(items) => Document.list(items.map(item => as_document(item)))
    :set(members) => Document.set(members.map(member => as_document(member)))
    :map(entries) =>
      Document.map(entries.map(((name, value)) => (as_document(name), as_document(value))))
  }
}

// Each part of a tree, after all that it holds.
fn inside_out(tree: Tree) -> List<Tree> {
  held: List<Tree> = match tree {
    :list(items) | :set(items) => items
    :map(entries) => entries.flat_map(((name, value)) => [name, value])
    else => []
  }

  held.flat_map(inside_out) + [tree]
}

// Hashes those parts as values with no documents in them. A value only borrows, so each step is a
// call that keeps the earlier ones alive, and `done` has those that aren't in a group yet.
fn hash_as_values(parts: [Tree], done: [Value], seed: u64) -> keyhash.Hash128 {
  [part, ..] = parts else {
    var room = List.filled(nested.room_for(done), u8(0xff))
    return nested.hash128(done, edit room, seed)
  }

  held = done.last_items(match part {
    :list(items) | :set(items) => items.size
    :map(entries) => 2 * entries.size
    else => 0
  })

  var pairs = List<(Value, Value)>()
  for at in 0..held.size / 2 { pairs.push((held[2 * at], held[2 * at + 1])) }
  value: Value = match part {
    :int(n) => :int(n)
    :unsigned(n) => :unsigned(n)
    :float(x) => :float(x)
    :text(text) => :text(text)
    :number(number) => :number(number)
    :list(_) => :list(held)
    :set(_) => :set(held)
    :map(_) => :map(pairs)
  }

  hash_as_values(parts[1..], done[..done.size - held.size] + [value], seed)
}

fn add_item_by_item(edit key: nested.Hasher, tree: Tree) {
  if tree is :list(items) {
    key.begin_list()
    for item in items { add_item_by_item(edit key, item) }
    key.end_list()
  } else {
    var no_room = List<u8>()
    key.add_value(:document(as_document(tree)), edit no_room)
  }
}

test "a key gives the hash of its plain bytes, however it's given" (seed: u64) {
  var rng = random.new(seed), hasher = nested.Hasher(seed)
  trees = List.filled_by(rng.below(3) + 1, _ => any_tree(edit rng, 3))
  expected = keyhash.hash128(trees.flat_map(plain_bytes), seed)

  key = trees.map(tree => restated(tree, edit rng))
  for tree in key { add_item_by_item(edit hasher, tree) }
  expect hasher.hash128() == expected
  expect hash_as_values(key.flat_map(inside_out), [], seed) == expected
  expect documents.hash128(key.map(tree => as_document(tree)), seed) == expected
}

test "two trees have the same bytes exactly when they're the same" (seed: u64) {
  var rng = random.new(seed)
  trees = List.filled_by(25, at => any_tree(edit rng, at % 3))
  made = trees.map(tree => as_document(tree))
  for b in 0..trees.size {
    for a in 0..b { expect (made[a] == made[b]) == same(trees[a], trees[b]) }
  }
}
