// The organizer's forms for adding and changing a skill.
import editing { Draft }
import ../../src/skills { ListedSkill }
import ./parts { Field, FormButtons, FormDialog }

pub view NewSkillDialog(on.close) {
  <FormDialog title="A new skill" on.close={on.close()}>
    <form
      on.submit={
        _ = await Server.skills.add(form)
        on.close()
      }
    >
      <Field label="Name" name="name" required autofocus autocomplete="off"/>
      <Field label="What it covers (optional)" name="description" autocomplete="off"/>
      <FormButtons submit="Add the skill" on.cancel={on.close()}/>
    </form>
  </FormDialog>
}

pub view EditSkillDialog(skill: ListedSkill, may_remove: Bool, on.close) {
  var draft = Draft.of(skill.details)

  <FormDialog title="Edit a skill" on.close={on.close()}>
    <form
      edits={edit @draft}
      key={skill.id}
      on.submit={
        await Server.skills.update(skill.id, form)
        on.close()
      }
    >
      <Field label="Name" value={edit @draft.name} required autocomplete="off"/>
      <Field label="What it covers (optional)" value={edit @draft.description} autocomplete="off"/>
      <FormButtons submit="Save" on.cancel={on.close()}>
        if may_remove {
          <button
            type="button"
            class="ghost danger"
            on.click={await Server.skills.remove(skill.id)}
          >
            "Remove the skill"
          </button>
        }
      </FormButtons>
    </form>
  </FormDialog>
}
