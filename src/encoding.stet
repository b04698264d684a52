// Some editors begin a file with a byte-order mark, which is no part of a record or a list.

const byte_order_mark = "\u{feff}"

pub fn without_mark(contents: [u8]) -> [u8] { contents.strip_prefix(byte_order_mark) else contents }
