// Lemmas that connect a run of plain items with its bytes.
part of page

proof fn plain_items_are_utf8(items: [Item], points: [Int]) {
  require items.size == points.size
  require every at, item in items { item is :char(char) and Int(char) == points[at] }

  claim bytes_of(items) == unicode.utf8_of_chars(points)
}

proof fn a_prefix_is_whole_items(run: [Item], prefix: Str) {
  require every item in run { item is :char(_) }
  require prefix.bytes.is_prefix_of(bytes_of(run))

  spec count = prefix.char_count()
  claim count <= run.size and bytes_of(run) == prefix.bytes + bytes_of(run[count..])

  spec points = run.map(item => if item is :char(char) { Int(char) } else { 0 })
  plain_items_are_utf8(run, points)
  unicode.utf8_round_trips_chars(points)
  prove bytes_of(run) == prefix.bytes + bytes_of(run)[prefix.size..]
  unicode.utf8_round_trips_text(prefix)
  plain_items_are_utf8(run[..count], points[..count])
}

proof fn a_part_appears(items: [Item], from: Size, to: Size) {
  require from <= to <= items.size

  claim bytes_of(items)
    == bytes_of(items[..from]) + bytes_of(items[from..to]) + bytes_of(items[to..])
}
