// The field in which an agent chooses the family or the nanny.
import text_search
import widgets/combobox
import ../../src/people { Person }

pub view ClientPicker(label: Str, name: HtmlName, clients: [Person]) {
  var search = ""
  live matches = options_for(clients, @search)

  <div>
    <label>
      {label}
      <combobox.SearchableSelect
        name={name}
        options={@matches.first_items(50)}
        mode={:auto_highlight}
        placeholder="Search by name or email"
        required
        on.search={@search = value}
      />
    </label>
  </div>
}

fn options_for(clients: [Person], search: Str) -> List<combobox.Option> {
  clients
    .map(client => combobox.Option { value: client.id, label: "{client.name} ({client.email})" })
    .filter(option => text_search.contains(option.label, search))
}
