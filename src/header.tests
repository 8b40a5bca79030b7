fn block_header(size: Length) -> List<u8> {
  var memory = List.filled(span_for(size), u8(0))
  write_block(edit memory, 0, size)
  memory[..length_for(size)]
}

test block_header {
  0      => [0x00]
  243    => [0xf3]
  244    => [0xf4, 0x00]
  2_046  => [0xfb, 0x0a]
  2_291  => [0xfb, 0xff]
  2_292  => [0xfc, 0x00, 0x00]
  65_533 => [0xfc, 0x09, 0xf7]
}

fn start_of_hole(span: Length) -> List<u8> {
  var memory = List.filled(span, u8(0xaa))
  write_hole(edit memory, 0, span)
  memory.first_items(4)
}

test start_of_hole {
  1      => [0xfd]
  2      => [0xfe, 0xaa]
  3      => [0xff, 0x00, 0x00]
  2_048  => [0xff, 0xfd, 0x07, 0xaa]
  65_536 => [0xff, 0xfd, 0xff, 0xaa]
}
