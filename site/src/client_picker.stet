// The field in which an agent chooses the family or the nanny.
import text_search
import widgets/combobox
import ../../src/people { Person }

pub view ClientPicker(label: Str, name: HtmlName, clients: [Person]) {
  var search = ""
  live matches = options_for(clients, @search)

  <div>
    <label>
      {label}
      <combobox.SearchableSelect
        name={name}
        options={@matches.first_items(50)}
        mode={:auto_highlight}
        placeholder="Search by name or email"
        required
        on.search={@search = value}
      />
    </label>
  </div>
}

// People choose their own names, and one could contain somebody else's address. So the real address
// is shown first, and an address that's typed is never looked for in a name.
fn options_for(clients: [Person], search: Str) -> List<combobox.Option> {
  typed = search.trim()
  address = typed.split(' ').list().first_where(word => word.has('@'))
  clients
    .filter(client => match address {
      some(wanted) => text_search.contains(client.email, wanted)
      none => text_search.contains(label_for(client), typed)
    })
    .sorted_by(client => not text_search.equals_no_case(client.email, address else ""))
    .map(client => combobox.Option { value: client.id, label: label_for(client) })
}

fn label_for(client: Person) -> Text { "{client.email} ({client.name})" }
