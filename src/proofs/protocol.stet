// Why an insert has the same characters on the wire.
part of protocol

proof fn same_characters(text: Str, typed: [Char]) {
  require utf8_chars(text) == typed.map(char => Int(u32(char)))

  claim text.chars.remaining() == typed

  chars = text.char_list()
  prove chars.map(char => Int(u32(char))) == utf8_chars(text)
  prove chars.size == typed.size
  prove every i in 0..typed.size {
    Int(u32(chars[i])) == utf8_chars(text)[i] and Int(u32(typed[i])) == utf8_chars(text)[i]
  }

  prove every i in 0..typed.size { chars[i] == typed[i] }
}
