import ./fixtures { hasher, padded }

fn Names.find_text(self, name: Str) -> Int? {
  (text, span) = padded(name)
  @find(text, span)
}

// With a first seed that's equal to a name's first bytes, all the names that have those collide.
test "names are told apart, even if they begin alike or collide" {
  first = each(hasher.first, "xxxxxxxx".bytes.load_le64(0))
  var names = Names(Hasher { ..hasher, first })
  all = List.filled_by(70, i => "x".repeat(i + 1))
    + List.filled_by(200, i => "x".repeat(i % 40) + "{i}")
  for number, name in all {
    expect names.find_text(name) is none
    expect names.add(name) == number
    expect names.add(all[number / 2]) == number / 2
  }

  for number, name in all {
    expect names.find_text(name) == number
    expect names.spelling(number) == name.bytes
  }
}
