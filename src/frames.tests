type PieceSize = Int where 1 <= it <= 40

test "records come back whole, however the bytes are divided" (
  records: List<List<u8>>,
  piece_size: PieceSize,
) {
  var framed = List<u8>(), reader = FrameReader(), read_back = List<List<u8>>()
  for record in records { put_frame(edit framed, record) }
  for piece in framed.chunks(piece_size) { reader.read(piece, record => read_back.push(record)) }
  expect read_back == records and not reader.has_partial_record()
}

test "a record that's cut short is noticed, and isn't passed on" {
  var framed = List<u8>(), reader = FrameReader(), count = 0
  put_frame(edit framed, "abc")
  reader.read(framed[..each(1..11)], _ => { count += 1 })
  expect count == 0 and reader.has_partial_record()
}
