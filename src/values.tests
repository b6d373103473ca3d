test decode {
  `a\nb\Nc\\n\,\;\:`, :text     => :text("a\nb\nc\\n,;:")
  `a,b;c`, :text                => :text("a,b;c")
  `C:\été\`, :text              => :text(`C:\été\`)
  `a\,b,c;d,,`, :list           => :list(["a,b", "c;d", "", ""])
  `a\\,b\\\,c`, :list           => :list([`a\`, `b\,c`])
  `a\é,b\`, :list               => :list([`a\é`, `b\`])
  "", :list                     => :list([])
  `Doe;Jo\;hn;P,Q\,R;`, :fields => :fields([["Doe"], ["Jo;hn"], ["P", "Q,R"], []])
  `a\\;b`, :fields              => :fields([[`a\`], ["b"]])
  "", :fields                   => :fields([[]])
  `a\,b;\q`, :raw               => :raw(`a\,b;\q`)
}

fn encoded(value: Value) -> Text {
  var out = ""
  add_value(edit out, value)
  out
}

test encoded {
  :text("a\r\nb\rc\n\r")                => `a\nb\nc\n\n`
  :text("a\nb\\n,;:é")                  => `a\nb\\n\,\;:é`
  :list(["a,b", "", "c"])               => `a\,b,,c`
  :list([""])                           => ""
  :fields([["a;"], [], ["b", "c"], []]) => `a\;;;b,c;`
  :raw(`a\,b;\q`)                       => `a\,b;\q`
}

test "every short string of awkward characters comes back from any position" {
  awkward = ["", `\`, ",", ";", "n", "\n", "é"]
  for a in awkward {
    for b in awkward {
      for c in awkward {
        text = "{a}{b}{c}"
        fields = Value.fields([[text, text], ["x", text], [text, "y"]])
        expect decode(encoded(:text(text)), :text) == :text(text)
        expect decode(encoded(:list([text, text])), :list) == :list([text, text])
        expect decode(encoded(fields), :fields) == fields
      }
    }
  }
}

test "a value that was read is the same after writing and rereading" (text: Text, kind: Kind) {
  // A line with a CR in it is refused before its value is decoded.
  value = decode(text.replace("\r", ""), kind)
  expect decode(encoded(value), kind) == value
}
