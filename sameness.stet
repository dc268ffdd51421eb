// When two keys are the same, said without any sorting, and the law that ties that to their bytes.

part of nested

pub spec fn Value.is_same_as(self, other: Value) -> Bool {
  // A document only keeps the bytes of the value that it was made of.
  if self is :document(_) or other is :document(_) { return @encoded() == other.encoded() }

  match self {
    :list(items) => other is :list(others)
      and items.size == others.size
      and every at in 0..items.size { items[at].is_same_as(others[at]) }
    :set(members) => other is :set(others)
      and (every a in members {
        any b in others { a.is_same_as(b) }
      })
      and (every b in others {
        any a in members { a.is_same_as(b) }
      })
    :map(entries) => other is :map(others)
      and (every a in entries {
        any b in others { a.0.is_same_as(b.0) and a.1.is_same_as(b.1) }
      })
      and (every b in others {
        any a in entries { a.0.is_same_as(b.0) and a.1.is_same_as(b.1) }
      })
    :float(_) | :number(_) => @field() is some(a) and other.field() is some(b) and a.is_same_as(b)
    else => self == other
  }
}

// Whether two keys are the same, part by part. Unlike `fields.is_same_key`, this is only a spec, so
// claims can use it but a program can't. To compare keys with groups, make a document of each part
// with `Document.of`, and use `==`.
pub spec fn is_same_key(a: [Value], b: [Value]) -> Bool {
  a.size == b.size and every at in 0..a.size { a[at].is_same_as(b[at]) }
}

// Two keys are fed to the mixer as the same bytes exactly when they're the same.
pub proof fn bytes_show_sameness(a: [Value], b: [Value]) {
  claim (encoded(a) == encoded(b)) == is_same_key(a, b)

  prove every x in a {
    every y in b { is_shown_by_bytes(x, y) }
  } by {
    values_agree(x, y)
  }

  items_agree(a, b)
}
