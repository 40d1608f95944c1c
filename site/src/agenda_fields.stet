// The fields in which an agent writes a negotiation's title, terms and choices.
import editing { Draft }
import icons { Icon }
import ../../share/terms { Agenda, Term, max_choices, max_terms, min_choices, min_terms }
import ./common_terms { common_terms, new_id, with_new_ids }
import ./layout { Field }

pub view AgendaFields(edit agenda: Draft<Agenda>) {
  live unused = common_terms.filter(common => {
    not @agenda.terms.any(term => term.name.text() == common.name)
  })

  fn add_blank_term() {
    edit term = @agenda.terms.add()
    term.id.set(new_id())
    for _ in 0..min_choices { term.choices.add().id.set(new_id()) }
  }

  <Field label="Title" value={edit @agenda.title} placeholder="Weekday care for Leo" required/>
  <hgroup>
    <h2>"Terms"</h2>
    <p>"List the choices that are really on offer. Both sides will give points to every one."</p>
  </hgroup>
  <div class="term-cards">
    for i, _ in @agenda.terms {
      <TermFields
        term={edit @agenda.terms[i]}
        number={i + 1}
        may_remove={@agenda.terms.size > min_terms}
        on.remove={_ = @agenda.terms.remove(i)}
      />
    }
  </div>
  if @agenda.terms.size < max_terms {
    <div class="row ideas" role="group" aria-label="Add a term">
      for common in @unused {
        <button
          type="button"
          class="small"
          aria-label="Add {common.name}"
          on.click={@agenda.terms.push(Draft.of(with_new_ids(common)))}
        >
          <Icon name={icons.plus}/>
          {common.name}
        </button>
      }
      <button type="button" class="small" on.click={add_blank_term()}>
        <Icon name={icons.pencil}/>
        "Write your own term"
      </button>
    </div>
  }
}

view TermFields(edit term: Draft<Term>, number: Int, may_remove: Bool, on.remove) {
  <div class="card term-card" role="group" aria-label="Term {number}">
    <div class="removable term-name">
      <div>
        <input aria-label="Name of term {number}" placeholder="Term" value={edit @term.name}/>
      </div>
      if may_remove {
        <RemoveButton label="Remove term {number}" icon={icons.trash_2} on.press={on.remove()}/>
      }
    </div>
    for i, _ in @term.choices {
      label = "choice {i + 1} of term {number}"
      <div class="removable">
        <div>
          <input
            aria-label="Text of {label}"
            placeholder="Choice"
            value={edit @term.choices[i].text}
          />
        </div>
        if @term.choices.size > min_choices {
          <RemoveButton
            label="Remove {label}"
            icon={icons.x}
            on.press={_ = @term.choices.remove(i)}
          />
        }
      </div>
    }
    if @term.choices.size < max_choices {
      <button
        type="button"
        class="ghost small"
        aria-label="Add a choice to term {number}"
        on.click={@term.choices.add().id.set(new_id())}
      >
        <Icon name={icons.plus}/>
        "Add a choice"
      </button>
    }
  </div>
}

view RemoveButton(label: Str, icon: icons.Drawing, on.press) {
  <button type="button" class="ghost icon" aria-label={label} on.click={on.press()}>
    <Icon name={icon}/>
  </button>
}
