// Where an agent opens a negotiation, and edits its terms.
import editing { Draft }
import router
import ../../share/terms { Agenda }
import ../../src/agendas
import ../../src/negotiations
import ../../src/people
import ./agenda_fields { AgendaFields }
import ./client_picker { ClientPicker }
import ./common_terms { usual_terms }
import ./invite_dialog { InviteButton }
import ./layout { Shell }

// `like` is the id of a negotiation to copy the terms from.
view NewNegotiation(like: Text? = none) at "/new" in Shell {
  live everyone = await Server.people.list()
  live clients = @everyone.filter(person => person.role is :client and not person.is_disabled)
  live copied = await Server.agendas.terms_of(like)
  var draft = Draft<Agenda>.blank().preset((edit new) => new.terms.set(@copied else usual_terms))

  <title>"New negotiation"</title>
  <header>
    <hgroup>
      <h1>"New negotiation"</h1>
      <p>"If the family or the nanny has no account yet, invite them first."</p>
    </hgroup>
    <InviteButton may_give_roles={false}/>
  </header>
  <form
    class="full-width"
    edits={edit @draft}
    key={like else ""}
    on.submit={
      id = await Server.agendas.open(form)
      form.reset()
      router.push("/negotiations/{id}")
    }
  >
    <input type="hidden" name="started_from" value={like else ""}/>
    <div class="columns">
      <ClientPicker label="Family" name="family_id" clients={@clients}/>
      <ClientPicker label="Nanny" name="nanny_id" clients={@clients}/>
    </div>
    <AgendaFields agenda={edit @draft}/>
    <footer><button class="primary">"Open the negotiation"</button></footer>
  </form>
}

view EditTerms(id: Text) at "/negotiations/{id}/terms" in Shell {
  live deal = await Server.negotiations.one(id)
  var draft = Draft.of(@deal.agenda)

  <title>"Edit the terms"</title>
  <header>
    <hgroup>
      <h1>"Edit the terms"</h1>
      <p>"Between {@deal.names.family} and {@deal.names.nanny}"</p>
    </hgroup>
  </header>
  <form
    class="full-width"
    edits={edit @draft}
    key={id}
    on.submit={
      await Server.agendas.revise(id, form)
      router.push("/negotiations/{id}")
    }
  >
    <AgendaFields agenda={edit @draft}/>
    <footer>
      <button type="button" on.click={router.push("/negotiations/{id}")}>"Cancel"</button>
      <button class="primary">"Save the terms"</button>
    </footer>
  </form>
}
