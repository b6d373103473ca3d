// Laws that take more than one call. This isn't a `pub module`, so the package's users don't see
// it.
import ./contentline { Component, Damaged, LineLimit, Recovered }
import ./src/charsets { Charset }
import ./src/problems { Reason, Unwritable }
import ./src/proofs/encoding_proofs
import ./src/proofs/escaping_proofs
import ./src/proofs/option_proofs { is_decoded }
import ./src/proofs/property_proofs
import ./src/proofs/round_trip_proofs
import ./src/proofs/soft_break_proofs
import ./src/proofs/unfolding_proofs
import ./src/proofs/writability_proofs
import ./src/properties { Property, Table }
import ./src/rules/component_rules { can_write, is_all_exact }
import ./src/rules/encoding_rules { bytes_said, in_charset, is_ordinary, is_read_alike, respelled }
import ./src/rules/escaping_rules { is_exact_list, parts_of, unescaped }
import ./src/rules/name_rules { is_spelled_as_name }
import ./src/rules/nesting_rules { names_in, outlines }
import ./src/rules/property_rules { is_exact, is_writable, property_bytes }
import ./src/rules/soft_break_rules { numbered_lines }
import ./src/rules/unfolding_rules {
  ends_inside_line, is_empty_line, is_fold, is_line_start, is_whole_lines, lines_in, numbered,
}
import ./src/unfolding
import ./src/values { Kind, Value }

fn rewritten(value: Value, kind: Kind) -> Value {
  var written = ""
  values.add_value(edit written, value)
  values.decode(written, kind)
}

// Whatever separators, backslashes and LFs a value has, it's decoded as it was before encoding.
pub proof fn text_reads_back(text: Text) {
  require not text.has('\r')
  claim rewritten(:text(text), :text) == :text(text)

  escaping_proofs.unescaping_undoes_escaping(text)
}

pub proof fn list_reads_back(items: List<Text>) {
  require is_exact_list(items)
  claim rewritten(:list(items), :list) == :list(items)

  escaping_proofs.list_reads_back(items)
}

pub proof fn fields_read_back(fields: List<List<Text>>) {
  require fields.size > 0, every field in fields { is_exact_list(field) }
  claim rewritten(:fields(fields), :fields) == :fields(fields)

  escaping_proofs.fields_read_back(fields)
}

// A quoted-printable value is split just where its plain separators are, whatever is encoded in it.
// Each part is again such a value, so this covers the items of a field.
pub proof fn no_encoded_byte_separates(written: [u8], charset: Charset, separator: u8) {
  require separator is ',' | ';'
  claim if encoding_rules.as_utf8(encoding_rules.backslash_form(written), charset) returns text {
    parts_of(text, separator) == parts_of(written, separator).map(part => respelled(part, charset))
  }

  encoding_proofs.decoding_keeps_parts(written, charset, separator)
}

// In a text or an item, each encoded byte is text. None is an escape, or a part of one.
pub proof fn no_encoded_byte_escapes(written: [u8], charset: Charset) {
  claim unescaped(respelled(written, charset)) == in_charset(bytes_said(written), charset)

  encoding_proofs.decoding_keeps_text(written, charset)
}

// The lines that the parser is given.
fn lines_of(input: [u8]) -> List<List<u8>> {
  claim result == lines_in(input)

  proof unfolding_proofs.numbering_keeps_lines(input, 0)
  var found = List<List<u8>>(), lines = unfolding.lines(input)
  while lines.next() is some(line) {
    invariant found + lines.remaining().map(each => each.bytes) == lines_in(input)

    found.push(line.bytes)
  }

  found
}

// Whether two files are both damaged, or are both sound and have the same components.
fn have_same_outcome(a: Recovered, b: Recovered) -> ProofOnly<Bool> {
  proof if outlines(a.components) == outlines(b.components) {
    round_trip_proofs.outlines_tell_files_apart(a.components, b.components)
  }

  proof_only(
    if a.damage.is_empty() {
      b.damage.is_empty() and a.components == b.components
    } else {
      not b.damage.is_empty()
    }
  )
}

// A fold after any byte of a line but a CR, even inside a character, changes none of the lines.
pub fn fold_does_no_harm(before: [u8], fold: [u8], after: [u8]) -> Bool {
  proved require ends_inside_line(before), is_fold(fold)
  claim result

  proof unfolding_proofs.fold_is_removed(before, fold, after)
  lines_of(concat([before, fold, after])) == lines_of(concat([before, after]))
}

// So a file and its folded copy are both damaged, or have the same components.
pub fn fold_changes_no_component(
  plain: [u8],
  at: Size,
  fold: [u8],
  folded: [u8],
  kinds: Table,
  vcard21: Bool,
) -> ProofOnly<Bool> {
  proved require at <= plain.size, ends_inside_line(plain[..at]), is_fold(fold)
  proved require folded == plain[..at] + fold + plain[at..]
  claim result

  proof soft_break_proofs.fold_changes_no_line(plain[..at], fold, plain[at..], vcard21)
  have_same_outcome(
    contentline.parse_lossy(plain, kinds, vcard21),
    contentline.parse_lossy(folded, kinds, vcard21),
  )
}

// An empty line at the start of any line, even a folded part of another, changes none of the
// lines.
pub fn empty_line_does_no_harm(before: [u8], empty: [u8], after: [u8]) -> Bool {
  proved require is_whole_lines(before), is_empty_line(empty)
  claim result

  proof unfolding_proofs.empty_line_is_removed(before, empty, after)
  lines_of(concat([before, empty, after])) == lines_of(concat([before, after]))
}

// So without the option, a file and its copy with one more empty line are both damaged, or have the
// same components.
pub fn empty_line_changes_no_component(
  dense: [u8],
  at: Size,
  empty: [u8],
  spaced: [u8],
  kinds: Table,
) -> ProofOnly<Bool> {
  proved require at <= dense.size, is_whole_lines(dense[..at]), is_empty_line(empty)
  proved require spaced == dense[..at] + empty + dense[at..]
  claim result

  proof unfolding_proofs.empty_line_is_removed(dense[..at], empty, dense[at..])
  have_same_outcome(contentline.parse_lossy(dense, kinds), contentline.parse_lossy(spaced, kinds))
}

// The lines that the parser is given are numbered as an editor would: whatever folds and blank
// lines come before one, its number is one more than the line breaks before it.
pub proof fn lines_have_their_own_numbers(before: [u8], after: [u8]) {
  require after.size > 0, unfolding_rules.gap(after) == 0, is_line_start(before, after)

  spec lines = numbered(before + after, 0)
  spec position = numbered(before, 0).size
  claim lines.map(line => line.bytes) == lines_in(before + after)
  claim lines[position].bytes == lines_in(after)[0]
  claim lines[position].first == before.count(byte => byte == '\n') + 1

  unfolding_proofs.numbering_keeps_lines(before + after, 0)
  unfolding_proofs.numbering_goes_on(before, after, 0)
}

// A property's line is read with the same group, name, parameters and value.
pub fn property_reads_back(property: Property, kinds: Table) -> Bool fails Unwritable | Reason {
  proved require is_writable(property), is_exact(property, kinds)
  claim succeeds and result

  line = properties.encode(property)
  proof property_proofs.line_reads_back(property)
  proof property_proofs.exact_property_reads_back(property, kinds)
  reread = properties.decode(properties.split_line(line), kinds)
  proof property_proofs.bytes_tell_properties_apart(reread, property)
  reread == property
}

// What's written reads back the same at any limit, with its properties unchanged and in order.
pub fn file_reads_back(components: [Component], kinds: Table, limit: LineLimit) -> ProofOnly<Bool>
    fails Unwritable | Damaged {
  proved require every component in components {
    can_write(component) and is_all_exact(component, kinds)
  }

  claim succeeds and result

  written = contentline.write(components, limit)
  proof round_trip_proofs.file_is_read(components, kinds)
  proof round_trip_proofs.file_is_unchanged(components, kinds)
  reread = contentline.parse(written, kinds)
  proof round_trip_proofs.outlines_tell_files_apart(reread, components)
  proof_only(reread == components)
}

// No value can pass for another property, parameter or component. Whatever `write` accepts is read
// with no damage, by any table, and has the same names in the same places.
pub fn no_value_adds_a_name(
  components: [Component],
  kinds: Table,
  limit: LineLimit,
) -> ProofOnly<Bool> fails Damaged {
  claim succeeds and result

  written = contentline.write(components, limit) catch _ { return proof_only(true) }
  proof round_trip_proofs.file_is_read(components, kinds)
  proof round_trip_proofs.file_is_unchanged(components, kinds)
  reread = contentline.parse(written, kinds)
  proof_only(names_in(outlines(reread)) == names_in(outlines(components)))
}

// Whatever is read from any file as sound, or is salvaged, can be written and reads back the same.
// It may be read with the option or without, and is reread without.
pub fn recovered_file_reads_back(
  input: [u8],
  kinds: Table,
  vcard21: Bool,
  limit: LineLimit,
) -> ProofOnly<Bool> fails Unwritable | Damaged {
  claim succeeds and result

  recovered = contentline.parse_lossy(input, kinds, vcard21)
  sound = recovered.components + recovered.damage.flat_map(damage => damage.salvaged)
  prove every component in sound { can_write(component) and is_all_exact(component, kinds) } by {
    writability_proofs.read_component_is_exact(component, input, kinds, vcard21)
  }

  file_reads_back(sound, kinds, limit)
}

// What's read with the option also reads back the same with it, so nothing is decoded twice.
pub fn decoded_file_reads_back(input: [u8], kinds: Table, limit: LineLimit) -> ProofOnly<Bool>
    fails Unwritable | Damaged {
  claim succeeds and result

  recovered = contentline.parse_lossy(input, kinds, vcard21: true)
  sound = recovered.components + recovered.damage.flat_map(damage => damage.salvaged)
  prove every component in sound {
    can_write(component)
      and is_all_exact(component, kinds)
      and every token in nesting_rules.outline(component) { is_decoded(token, kinds) }
  } by {
    writability_proofs.read_component_is_exact(component, input, kinds, true)
    option_proofs.read_component_is_decoded(component, numbered_lines(input, true), kinds)
  }

  reads_back_with_option(sound, kinds, limit)
}

fn reads_back_with_option(sound: [Component], kinds: Table, limit: LineLimit) -> ProofOnly<Bool>
    fails Unwritable | Damaged {
  proved require every component in sound {
    can_write(component)
      and is_all_exact(component, kinds)
      and every token in nesting_rules.outline(component) { is_decoded(token, kinds) }
  }

  claim succeeds and result

  written = contentline.write(sound, limit)
  proof round_trip_proofs.file_is_read(sound, kinds)
  proof round_trip_proofs.file_is_unchanged(sound, kinds)
  proof option_proofs.decoded_file_is_read_alike(written, kinds)
  reread = contentline.parse(written, kinds, vcard21: true)
  proof round_trip_proofs.outlines_tell_files_apart(reread, sound)
  proof_only(reread == sound)
}

// Any report's properties can be written in a component of any name, and read back the same. If
// they were read with the option, that's with it or without.
pub fn report_properties_read_back(
  input: [u8],
  kinds: Table,
  vcard21: Bool,
  index: Size,
  name: Str,
  limit: LineLimit,
) -> ProofOnly<Bool> fails Unwritable | Damaged {
  proved require is_spelled_as_name(name)
  claim succeeds and result

  recovered = contentline.parse_lossy(input, kinds, vcard21)
  report = recovered.damage.get(index) else return proof_only(true)
  own = Component { name, entries: report.properties.map(property => :property(property)) }
  prove every property in report.properties {
    is_writable(property) and is_exact(property, kinds)
  } by {
    writability_proofs.said_property_is_exact(property, input, kinds, vcard21)
  }

  without_option = file_reads_back([own], kinds, limit)
  if not vcard21 { return without_option }

  prove every property in report.properties {
    is_decoded(:property(property_bytes(property)), kinds)
  } by {
    lines = numbered_lines(input, true)
    option_proofs.said_property_is_decoded(:property(property_bytes(property)), lines, kinds)
  }

  with_option = reads_back_with_option([own], kinds, limit)
  proof_only(without_option and with_option)
}

// With no quoted-printable and no CHARSET, each line has the same numbers and meaning with the
// option as without. So the file is damaged both ways, or has the same components.
pub fn option_changes_no_ordinary_file(input: [u8], kinds: Table) -> ProofOnly<Bool> {
  proved require every line in lines_in(input) { is_ordinary(line) }
  claim result, is_read_alike(input, kinds)

  proof option_proofs.ordinary_file_is_read_alike(input, kinds)
  have_same_outcome(
    contentline.parse_lossy(input, kinds),
    contentline.parse_lossy(input, kinds, vcard21: true),
  )
}
