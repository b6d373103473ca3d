// Turns a line whose value is in another character set into the parts of an ordinary one.

import ./charsets { is_charset }
import ./names
import ./parameters { Parameter }
import ./problems { Reason }
import ./properties { Parts }

// Parts only borrow their value, so one that was decoded comes beside them, to be used in its
// place. The parts are then without the parameters that were applied.
pub data Split { parts: Parts, decoded: Text? = none }

// Splits a line as `properties.split_line` does, and decodes its value if that's encoded.
pub fn split_line(bytes: [u8]) -> Split fails Reason {
  // Most lines need nothing more than this, so it's tried first.
  parts = properties.split_line(bytes) catch reason {
    head = properties.head_of(bytes) else fail reason
    if not head.parameters.any(is_charset) { fail reason }
    start = properties.split_line(bytes[..head.size])
    if not is_encoded(start) { fail reason }
    return decode(start, bytes[head.size..])
  }

  if not is_encoded(parts) { return Split { parts } }
  value = parts.value
  decode(parts, value)
}

fn is_encoded(parts: Parts) -> Bool {
  // A BEGIN or an END that lost its parameters would pass for a sound one.
  parts.parameters.any(is_charset)
    and not names.is_reserved(parts.name)
    and not parameters.say_quoted_printable(parts.parameters)
    and not is_base64(parts.parameters)
}

fn is_base64(found: [Parameter]) -> Bool {
  parameters.has(found, "ENCODING", "b") or parameters.has(found, "ENCODING", "BASE64")
}

fn decode(take parts: Parts, value: [u8]) -> Split fails Reason {
  var kept = take parts.parameters
  charset = charsets.given_by(kept)
  kept.retain(parameter => not is_charset(parameter))

  decoded = charsets.decode(value, charset)
  if decoded.has('\r') { fail :stray_cr }
  Split {
    parts: Parts { group: parts.group, name: parts.name, parameters: kept, value: "" },
    decoded,
  }
}
