// The people who sign in.

// The administrator chooses an id, such as a badge number. It's in lower case, so that it has one
// spelling and can't be the administrator's own, which is "ADMIN_TOKEN".
pub type PersonId = Text
  where 1 <= it.size <= 64 and it.bytes.all(c => c is 'a'..='z' | '0'..='9' | '-' | '_')

pub type PersonName = Text where not it.is_blank() and it.char_count() <= 200

pub table Role | is_staff: Bool {
  inspector    | true
  supervisor   | true
  owner        | false
}

// `token_hash` is in hex, and is none while the person's token is revoked.
pub data Person { name: PersonName, role: Role, token_hash: Text? }
