// What can be wrong with a file that's read, or with a component that's to be written.

pub table Reason    | message: Str {
  not_utf8          | "the line isn't UTF-8"
  stray_cr          | "the line has a carriage return in the middle"
  no_colon          | "the line has no colon before a value"
  bad_name          | "a name is empty, or has something other than letters, digits, - and _"
  bad_quotes        | "a parameter has a quote that's unclosed or out of place"
  soft_break        | "the quoted-printable value ends with =, and soft breaks need the vcard21 option"
  bad_delimiter     | "a BEGIN or END line has to have a component's name, and nothing else"
  unmatched_end     | "this END has no BEGIN"
  never_ended       | "this BEGIN has no END"
  outside_component | "the property is outside any component"
  bad_charset       | "CHARSET has to be just one of UTF-8, Windows-1252, ISO-8859-1 and US-ASCII"
}

pub Reason is Shown {
  fn text(self) -> Text { @message }
}

// For a folded line, `line` is the number of its first part.
pub data Problem { line: Int, reason: Reason }

// Why a component can't be written. Each has the name that's at fault. Writing it anyway would give
// a line that's read back as something else.
pub type Unwritable =
  | bad_name(Text)
  | reserved_name(Text)
  | line_break_in_raw(Text)
  | soft_break(Text)

pub Unwritable is Shown {
  fn text(self) -> Text {
    match self {
      :bad_name(name) => "\"{name}\" isn't a name, which has only letters, digits, - and _"
      :reserved_name(name) => "a property can't be named {name}"
      :line_break_in_raw(name) => "the raw value of {name} has a line break"
      :soft_break(name) => "the quoted-printable value of {name} ends with ="
    }
  }
}
