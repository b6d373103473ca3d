// What a name is, and how names are compared.

pub spec fn is_spelled_as_name(text: [u8]) -> Bool {
  text.size > 0 and every byte in text { byte is 'a'..='z' | 'A'..='Z' | '0'..='9' | '-' | '_' }
}

pub spec fn upper(name: [u8]) -> [u8] { name.map(byte => byte.upper_ascii()) }
