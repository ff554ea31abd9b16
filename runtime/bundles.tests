test "packed words are read back, however far apart they are" (gaps: List<u16>) {
  scale = each(0, 1, 3)
  var words = List<Word>(), end = 0
  for i, gap in gaps {
    end += 1 + scale * Int(gap)
    words.push(Word.new(u32(end - 1), u64(i + 1)))
  }

  var room = Words { room: words + List.filled(bundle_size, Word.new(0, 9)), count: words.size }
  var all = List.filled(1 + most_for(end), Bundle { words: [9; bundle_size] })
  var found = List<(Int, u64)>()
  stop = pack(edit room, edit all, 1, proof_only(end))
  for bundle in all[1..stop] {
    for k, bits in bundle.words {
      expect bundle.position(k) < end
      if bits != 0 { found.push((bundle.position(k), bits)) }
    }
  }

  expect found == words.map(word => (Int(word.at), word.bits()))
}
