// Tells the client's own marks from other people's. Owners are told apart only by name, which is
// compared as a mark's name is, except that a symbol that shows letters counts.
import ./names
import ./searches { Mark }

// One of the client's companies.
pub type Owner {
  pub readonly name: Text,  // as the studio wrote it
  key: Text,
}
  claim @key == names.key(@name) and @key != ""

pub table BadOwner | message: Str {
  damaged          | "has a character that couldn't be read, so give it again as UTF-8"
  blank            | "has no letter or digit"
}

pub fn Owner.of(name: Str) -> Owner {
  claim fails == (names.is_damaged(name) or names.key(name) == "")
  claim if succeeds { result.name == name }

  if names.is_damaged(name) { fail BadOwner.damaged }
  key = names.key(name)
  if key == "" { fail BadOwner.blank }
  Owner { name, key }
}

// An owner that has lost a letter could be anyone, so it's never taken for the client.
pub fn owns(client: [Owner], mark: Mark) -> Bool {
  claim result
    == (mark.owner is some(owner) and not names.is_damaged(owner) and any company in client {
      names.key(company.name) == names.key(owner)
        and names.lettered_symbols(company.name) == names.lettered_symbols(owner)
    })

  if client.is_empty() { return false }
  owner = mark.owner else return false
  key = names.key(owner)
  not names.is_damaged(owner) and client.any(company => {
    company.key == key and names.lettered_symbols(company.name) == names.lettered_symbols(owner)
  })
}
