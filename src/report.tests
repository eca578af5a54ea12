import codec

// Reads a path back from a table's last column, as someone who can't see its padding would.
fn read_back(path: Str) -> List<u8> {
  line = unicode.format_table([["", path_text(path)]], [])
  var bytes = List<u8>()
  for at, piece in line.trim().split_text(`\x`) {
    if at == 0 {
      bytes.extend(piece)
    } else {
      bytes.append(codec.from_hex(piece[..2]) else panic("an escape has two digits"))
      bytes.extend(piece[2..])
    }
  }

  bytes
}

test "a printed path gives back the path's bytes" (bytes: List<u8>) {
  expect read_back(system.decode_file_name(bytes)) == bytes
}

test "no character is lost or replaced in print" {
  for code in 1..0x1_0000 {
    char = Char.of(u32(code)) else continue
    expect read_back(system.decode_file_name("{char}")) == "{char}".bytes
  }
}
