// A short way to write a file. ¶ is CR LF, → is a tab, ‹E9› is one byte, and QP stands for
// ENCODING=QUOTED-PRINTABLE.
pub fn file(short: Str) -> List<u8> {
  var bytes = List<u8>()
  for part in short
      .replace("¶", "\r\n")
      .replace("→", "\t")
      .replace("QP", "ENCODING=QUOTED-PRINTABLE")
      .split_text("‹") {
    (digits, after) = part.cut_text("›")
    if after is not none {
      bytes.push(u8(digits.parse_digits(16) else panic("it's hex")))
    }

    bytes.extend(after else part)
  }

  bytes
}
