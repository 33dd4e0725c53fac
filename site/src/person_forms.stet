// The organizer's forms for noting a visitor, and for correcting what was noted. A library's
// computers are shared, so what's typed in these isn't kept on the device.
import editing { Draft }
import router
import text_search
import widgets/combobox
import ../../src/people { Details }
import ../../src/skills
import ./parts { Field, FormButtons, FormDialog }

pub view NewPersonDialog(on.close) {
  var draft = Draft<Details>.blank()
  var typed_skill = ""
  var is_asking_to_pick = false

  <FormDialog title="Who came by?" on.close={on.close()}>
    <form
      data-never-store=""
      edits={edit @draft}
      key={1}
      on.submit={
        // Only a skill that has been picked is sent, though typed text looks just as filled in.
        if not @typed_skill.is_blank() {
          @is_asking_to_pick = true
          Window.focus("wanted-skills")
          return
        }

        id = await Server.people.add(form)
        router.push("/people/{id}")
      }
    >
      <Field label="Name" value={edit @draft.name} required autofocus autocomplete="off"/>
      <SkillPicker typed={edit @typed_skill} is_asking={edit @is_asking_to_pick}/>
      <ContactFields details={edit @draft}/>
      <FormButtons submit="Add to the book" on.cancel={on.close()}/>
    </form>
  </FormDialog>
}

pub view EditPersonDialog(id: Str, details: Details, on.close) {
  var draft = Draft.of(details)

  <FormDialog title="Their details" on.close={on.close()}>
    <form
      data-never-store=""
      edits={edit @draft}
      key={id}
      on.submit={
        await Server.people.update(id, form)
        on.close()
      }
    >
      <Field label="Name" value={edit @draft.name} required autocomplete="off"/>
      <ContactFields details={edit @draft}/>
      <FormButtons submit="Save" on.cancel={on.close()}/>
    </form>
  </FormDialog>
}

view ContactFields(edit details: Draft<Details>) {
  <div class="pair">
    <Field label="Email" type="email" value={edit @details.email} autocomplete="off"/>
    <Field label="Phone" type="tel" value={edit @details.phone} autocomplete="off"/>
  </div>
  <div><label>"Private note" <textarea value={edit @details.note}></textarea></label></div>
  <small class="muted">
    "Only organizers see the email address, the phone number and the note."
  </small>
}

view SkillPicker(edit typed: Text, edit is_asking: Bool) {
  var chosen: List<combobox.Option> = []
  live offered = Server.skills.list()
  live options = (@offered else [])
    .filter(skill => text_search.contains(skill.details.name, @typed))
    .map(skill => combobox.Option { value: skill.id, label: skill.details.name })

  <div class="stack" style.gap=".35rem">
    <label for="wanted-skills">"Would like to learn"</label>
    <combobox.MultiSelect
      id="wanted-skills"
      name="skill_ids"
      placeholder="Choose skills"
      chosen={@chosen}
      options={@options}
      aria-invalid={@is_asking}
      aria-describedby={if @is_asking { "unpicked-skill" }}
      on.search={
        @typed = value
        if value.is_blank() { @is_asking = false }
      }
      on.change={@chosen = value}
    />
    if @is_asking {
      <small id="unpicked-skill" class="field-error" role="alert">
        "Pick a skill from the list, or clear this text."
      </small>
    }
  </div>
}
