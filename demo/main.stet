// Reads an address book that has one damaged card, lists its contacts, and writes back the rest.
import contentline { Property, Table }

const address_book = """
  BEGIN:VCARD
  FN:Zoë Doe
  N:Doe;Zoë;;;
  TEL;TYPE=work,voice:555-0100
  X-SHOE-SIZE;UNIT=eu:38
  END:VCARD
  BEGIN:VCARD
  FN:Cut Short
  BEGIN:VCARD
  FN:Smith\\, Jones and
    Partners
  TEL:555-0199
  END:VCARD
  """

fn main() {
  kinds = Table([("FN", :text), ("TEL", :text), ("CATEGORIES", :list), ("N", :fields)])
  var book = contentline.parse_lossy(address_book, kinds)
  for damage in book.damage { Console.print("Left out: {damage}") }

  for edit card in book.components {
    Console.print(card.text_of("FN") else "(no name)")
    for phone in card.properties("TEL") {
      :text(number) = phone.value else continue
      Console.print("  {number} [{phone.parameter_values("TYPE").join(", ")}]")
    }

    card.entries.push(:property(Property {
      name: "CATEGORIES",
      value: :list(["new, 2027", "work"]),
    }))
  }

  Console.print(contentline.write(book.components).trim_end())
}
