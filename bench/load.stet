// Times a data service's work, written as an ordinary caller would write it. Name some parts as
// arguments to run only those. Each part prints its answer, which no tuning may change, and logs
// its time, which leaves out making the input.

import keyhash
import random { Rng }
import keyhash/fields { Field }
import keyhash/quality

// Far more different inputs than a branch predictor can learn by heart.
const pool_size = 1_000_000

const domains: List<Text> = ["gmail.com", "example.org", "yahoo.co.uk", "mail.big-company.com"]

fn word(edit rng: Rng, shortest: Int, longest: Int) -> Text {
  var text = ""
  for _ in 0..rng.between(shortest, longest) { text.push(u8(97 + rng.below(26))) }
  text
}

fn email(edit rng: Rng) -> Text {
  "{word(edit rng, 3, 10)}.{word(edit rng, 3, 12)}@{domains[rng.below(domains.size)]}"
}

fn table_key(edit rng: Rng) -> List<u8> {
  match rng.below(5) {
    0 => rng.bytes(8)
    1 => rng.bytes(16)
    2 => word(edit rng, 3, 24).into_bytes()
    3 => email(edit rng).into_bytes()
    else => "https://{word(edit rng, 4, 16)}.com/{word(edit rng, 4, 91)}".into_bytes()
  }
}

fn row_field(edit rng: Rng, texts: [Text]) -> Field {
  match rng.below(20) {
    0..=7 => :int(rng.below(1 << 40))
    8..=14 => :text(texts[rng.below(texts.size)])
    15 | 16 => :float(rng.float())
    17 | 18 => :bool(rng.chance(0.5))
    else => :absent
  }
}

fn timed(name: Str, work: fn() -> Text) {
  start = Clock.monotonic()
  answer = work()
  Log.line("{(Clock.monotonic() - start).ms()} ms: {name}")
  Console.print("{name}: {answer}")
}

fn table_keys(edit rng: Rng) {
  keys = List.filled_by(pool_size, _ => table_key(edit rng))
  timed("100 million table keys", () => {
    var sum: u64 = 0
    for _ in 0..100 {
      for key in keys { sum +%= keyhash.hash64(key) }
    }

    sum.hex(16)
  })
}

fn row_keys(edit rng: Rng) {
  texts = List.filled_by(10_000, _ => word(edit rng, 2, 24))
  var rows = List<List<Field>>()
  for _ in 0..pool_size / 5 {
    var row = List<Field>()
    for _ in 0..rng.between(2, 6) { row.push(row_field(edit rng, texts)) }
    rows.push(row)
  }

  timed("50 million rows as lists", () => {
    var sum: u64 = 0
    for _ in 0..250 {
      for row in rows { sum +%= fields.hash64(row) }
    }

    sum.hex(16)
  })

  timed("50 million rows by field", () => {
    var sum: u64 = 0
    for _ in 0..250 {
      for row in rows {
        var key = fields.Hasher()
        for field in row { key.add(field) }
        sum +%= key.hash64()
      }
    }

    sum.hex(16)
  })
}

fn fingerprints(edit rng: Rng) {
  records = List.filled_by(50_000, _ => rng.bytes(rng.between(200, 4096)))
  timed("10 million records", () => {
    var high: u64 = 0, low: u64 = 0
    for _ in 0..200 {
      for record in records {
        hash = keyhash.hash128(record)
        high +%= hash.high
        low +%= hash.low
      }
    }

    high.hex(16) + low.hex(16)
  })
}

fn log_lines(edit rng: Rng) {
  lines = List.filled_by(pool_size / 10, _ => word(edit rng, 20, 200))
  timed("8 GB of lines", () => {
    var hasher = keyhash.Hasher()
    for _ in 0..730 {
      for line in lines { hasher.add(line) }
    }

    "{hasher.hash128()}"
  })
}

// A piece that has just been read is in the cache, so these files repeat one megabyte.
fn files(edit rng: Rng) {
  contents = rng.bytes(1 << 20)
  timed("10 files of 4 GB", () => {
    var sum: u64 = 0
    for file in 0..10 {
      var hasher = keyhash.Hasher(seed: u64(file))
      for _ in 0..4096 {
        for piece in contents.chunks(64 * 1024) { hasher.add(piece) }
      }

      sum +%= hasher.hash64()
    }

    sum.hex(16)
  })
}

fn avalanche() {
  for (key_size, repeats) in [(8, 20), (16, 20), (64, 5), (1024, 1)] {
    timed("{repeats} x avalanche on {key_size} bytes", () => {
      var digest = fields.Hasher()
      for repeat in 0..repeats {
        report = quality.avalanche(key_size, 0.06, sample_seed: u64(repeat), key => {
          keyhash.hash128(key)
        })

        digest.add(:text("{report}"))
        for row in report.flips {
          for count in row { digest.add(:int(count)) }
        }
      }

      digest.hash64().hex(16)
    })
  }
}

fn collisions(edit rng: Rng) {
  var emails = List<Text>()
  emails.reserve(10_000_000)
  for at in 0..10_000_000 {
    emails.push(if at > 0 and rng.below(10) == 0 { emails[rng.below(at)] } else { email(edit rng) })
  }

  for bits in [24, 64] {
    timed("collisions at {bits} bits", () => {
      report = quality.collisions(emails, bits, address => keyhash.hash128(address))
      "{report}, {report.repeated_keys} repeats, first {report.example else (0, 0)}"
    })
  }
}

fn main() {
  named = Env.args().map(arg => "{arg}")
  for part in ["keys", "rows", "records", "log", "files", "avalanche", "collisions"] {
    if not named.is_empty() and not named.has(part) { continue }
    var rng = random.new(1)
    match part {
      "keys" => table_keys(edit rng)
      "rows" => row_keys(edit rng)
      "records" => fingerprints(edit rng)
      "log" => log_lines(edit rng)
      "files" => files(edit rng)
      "avalanche" => avalanche()
      else => collisions(edit rng)
    }
  }
}
