// The button and the dialog with which a mender records a step.
import locale
import widgets/toasts
import ../../src/cards { Card }
import ../../src/steps { NewStep }
import ./parts { Field, FormButtons, FormDialog }

data Recording { step: NewStep, person: Text, skill: Text }

// This is fixed when the dialog opens. If another mender records the step meanwhile, the dialog
// mustn't quietly move on to the following one, or vanish with its row.
var recording: Recording? = none

pub view RecordButton(card: Card) {
  (some(stage), some(session)) = (card.next, card.may_record_at) else return

  <button
    class="small primary"
    aria-label="Record that {card.person} {stage.done.lower_ascii()}: {card.skill}"
    on.click={
      step = NewStep { person_id: card.person_id, skill_id: card.skill_id, stage, session }
      @recording = Recording { step, person: card.person, skill: card.skill }
    }
  >
    "Record “{stage.done.lower_ascii()}”"
  </button>
}

// The layout draws this once.
pub view RecordDialog() {
  if @recording is some(recording) {
    <FormDialog
      title="{recording.person} {recording.step.stage.done.lower_ascii()}"
      on.close={@recording = none}
    >
      <RecordForm begun={recording}/>
    </FormDialog>
  }
}

view RecordForm(begun: Recording) {
  live is_last = begun.step.stage is :repair

  <form
    on.submit={
      await Server.steps.record(begun.step, form)
      news = if @is_last {
        "{begun.person} is now a mender in {begun.skill}!"
      } else {
        "The step is in the book."
      }
      toasts.show(news, kind: :success)
      @recording = none
    }
  >
    <p>
      "{begun.skill}, at the session on " <b>{locale.date(begun.step.session, :full)}</b> ". "
      <span class="muted">"If it was another day, open that one under Sessions."</span>
    </p>
    if @is_last {
      <p class="alert success">
        "This is the last step. They'll count as a mender, and can teach others."
      </p>
    }
    <Field label="What was mended? (optional)" name="note" autocomplete="off"/>
    <small class="muted">"The learner and the other menders will see this, with your name."</small>
    <FormButtons submit="Record the step" on.cancel={@recording = none}/>
  </form>
}
