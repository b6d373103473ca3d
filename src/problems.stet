// What can be wrong with a line of a file.

pub table Reason | message: Str {
  not_utf8       | "the line isn't UTF-8"
  stray_cr       | "the line has a carriage return in the middle"
  no_colon       | "the line has no colon before a value"
  bad_name       | "a name is empty, or has something other than letters, digits, - and _"
  bad_quotes     | "a parameter has a quote that's unclosed or out of place"
}

pub Reason is Shown {
  fn text(self) -> Text { @message }
}
