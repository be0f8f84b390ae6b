// Reads what `explain` prints as a developer would, and compares that with the job.

import json
import ../src/job { Job, Kind, Setting, Source }
import ../src/matrix { Place }

// What an explanation says. `unused` has the includes that fit, but set none of the values.
data Reading {
  title: List<(Text, Text)>,
  kind: Kind,
  variant: Text? = none,
  settings: List<Setting>,
  unused: List<Place>,
}

type Reader { rest: Text }

// Moves past `text`, if that's what comes next.
fn Reader.skips(edit self, text: Str) -> Bool {
  @rest = copy (@rest.strip_prefix(text) else return false)
  true
}

fn Reader.past(edit self, text: Str) {
  if not @skips(text) { panic("expected {text} before {@rest}") }
}

fn Reader.next_bytes(edit self, size: Int) -> Text {
  text = copy @rest[..size]
  @past(text)
  text
}

// A word is a JSON string, or else it runs up to an = or to anything that looks like a space.
fn Reader.word(edit self) -> Text {
  var size = 0
  if @rest.starts_with(`"`) {
    size = 1
    while @rest[size] != '"' {
      size += if @rest[size] == '\\' { 2 } else { 1 }
    }

    return json.decode<Text>(@next_bytes(size + 1))
  }

  for c in @rest.chars {
    if c == '=' or c.is_space() { break }
    size += c.utf8_size()
  }

  if size == 0 { panic("expected a word before {@rest}") }
  @next_bytes(size)
}

fn Reader.pair(edit self) -> (Text, Text) {
  key = @word()
  @past("=")
  (key, @word())
}

fn Reader.place(edit self) -> Place {
  @past("include[")
  index = @next_bytes(@rest.find_or_end(']')).to_int() else panic("expected an index")
  @past("] in ")
  Place { file: @word(), index }
}

fn reading_of(explanation: Str) -> Reading {
  var reader = Reader { rest: explanation }
  var reading = Reading { title: [reader.pair()], kind: :combination, settings: [], unused: [] }
  while reader.skips(" ") { reading.title.push(reader.pair()) }
  if not reader.skips("\n  a combination of the axes") {
    reader.past("\n  a job of its own, since its include fits no combination")
    reading.kind = :standalone
  } else if reader.skips(", in variant ") {
    reading.variant = reader.word()
  }

  while not reader.rest.is_empty() {
    reader.past("\n  ")

    // A key may itself begin with "include[", but then an = comes before any space.
    if reader.rest.starts_with("include[") and not reader.rest.cut(' ').0.has('=') {
      reading.unused.push(reader.place())
      reader.past(" also fits, but none of the values is from it")
      continue
    }

    (key, value) = reader.pair()
    reader.past(" from ")
    source: Source = if reader.skips("an axis in ") {
      :axis(reader.word())
    } else if reader.skips("a default in ") {
      :default(reader.word())
    } else {
      :include(reader.place())
    }

    reading.settings.push(Setting { key, value, source })
  }

  reading
}

// An include that fits, and the keys and values that the job has from it.
data Applied { file: Text, pairs: List<(Text, Text)> }

fn expect_faithful(
  kind: Kind,
  variant: Text?,
  axes: [(Text, Text, Text)],
  includes: [Applied],
  defaults: [(Text, Text, Text)],
) {
  var settings = axes.map(((key, value, file)) => Setting { key, value, source: :axis(file) })
  var places = List<Place>(), unused = List<Place>()
  for at, include in includes {
    // Includes of different files often have the same index, and those of one file never do.
    index = includes[..at].count(earlier => earlier.file == include.file)
    place = Place { file: include.file, index }
    places.push(place)
    if include.pairs.is_empty() { unused.push(place) }
    for (key, value) in include.pairs {
      settings.push(Setting { key, value, source: :include(place) })
    }
  }

  for (key, value, file) in defaults {
    settings.push(Setting { key, value, source: :default(file) })
  }

  // An entry with no keys is refused, so no job is without settings.
  if settings.is_empty() { return }

  job = Job { kind, variant, settings, includes: places }
  title = settings.map(setting => (copy setting.key, copy setting.value))
  expect reading_of(job.explain()) == Reading { title, kind, variant, settings, unused }
  expect job.explain().chars.all(c => c == '\n' or not c.is_unsafe_to_print())
}

test "an explanation says just what its job holds" (
  kind: Kind,
  variant: Text?,
  axes: List<(Text, Text, Text)>,
  includes: List<Applied>,
  defaults: List<(Text, Text, Text)>,
) {
  expect_faithful(kind, if kind is :combination { variant } else { none }, axes, includes, defaults)
}

test "no key, value or file name can pass for a part of the explanation, or disturb a terminal" {
  odd = each(
    "",
    "a b=c",
    `"quoted" \`,
    "include[0]",
    "x\n  os=linux from an axis in ci.json",
    "line\u{2028}break",
    "next\u{85}line",
    "\u{202e}reversed",
    "\u{9b}2K",
    "delete\u{7f}",
    "no\u{a0}break",
    "byte\u{10feff}",
  )
  includes: List<Applied> = [
    Applied { file: odd, pairs: [] },
    Applied { file: odd, pairs: [(odd, odd)] },
  ]
  expect_faithful(:combination, none, [(odd, odd, odd)], includes, [(odd, odd, odd)])
  expect_faithful(:combination, odd, [(odd, odd, odd)], includes, [(odd, odd, odd)])
}
