// Addresses that are part of one another, or that a search takes for the same.
table Address | text: Str {
  plain       | "fay@example.com"
  prefixed    | "afay@example.com"
  extended    | "fay@example.com.au"
  accented    | "fáy@example.com"
  unrelated   | "mal@example.org"
}

type Name = plain | bare(Address) | after_name(Address) | before_name(Address)

// Each address has one account. Its id is the address, so an option's value says whose it is.
fn clients_from(drawn: [(Address, Name)]) -> List<Person> {
  var clients = List<Person>()
  for (address, name) in drawn {
    if clients.any(it => it.email == address.text) { continue }
    clients.push(Person {
      id: address.text,
      name: match name {
        :plain => "Fay"
        :bare(other) => "{other.text}"
        :after_name(other) => "Fay ({other.text})"
        :before_name(other) => "{other.text} (Fay)"
      },
      email: address.text,
      role: :client,
      is_invited: false,
      is_disabled: false,
      may_change: true,
    })
  }

  clients
}

test "an address finds its owner first, whatever the others call themselves" (
  drawn: List<(Address, Name)>,
) {
  clients = clients_from(drawn)
  for client in clients {
    for typed in [copy client.email, client.email.upper_ascii(), " {client.email} "] {
      expect options_for(clients, typed).first()?.value == client.id
    }
  }
}

test "an address that nobody has finds nobody" (drawn: List<(Address, Name)>) {
  others = clients_from(drawn).filter(client => client.email != "mal@example.org")
  expect options_for(others, "mal@example.org").is_empty()
}

// A long name could push the address out of sight if it came first.
test "each option begins with its owner's address, and can be found by its text or their name" (
  drawn: List<(Address, Name)>,
) {
  clients = clients_from(drawn)
  expect options_for(clients, "").size == clients.size
  for option in options_for(clients, "") {
    expect option.label.starts_with("{option.value} ")
    expect options_for(clients, option.label).first()?.value == option.value
  }

  for client in clients.filter(it => it.name == "Fay") {
    expect options_for(clients, "FAY").any(option => option.value == client.id)
  }
}
