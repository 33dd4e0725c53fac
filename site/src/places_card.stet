// Where a mender says how many learners they can take.
import editing { Draft }
import widgets/toasts
import ../../src/places { Places }
import ./parts { Field }

pub view PlacesCard(id: Str, count: Places) {
  var draft = Draft.of(count)

  <div id="places" class="card stack">
    <h2>"Places"</h2>
    <form
      edits={edit @draft}
      key={id}
      on.submit={
        await Server.places.update(id, form)
        toasts.show("The places are saved.", kind: :success)
      }
    >
      <Field label="Places at each session" inputmode="numeric" value={edit @draft} required/>
      <small class="muted">
        "How many learners can sit with this mender, in all skills together."
      </small>
      <footer><button>"Save places"</button></footer>
    </form>
  </div>
}
