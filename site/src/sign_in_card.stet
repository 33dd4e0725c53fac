// Where an organizer gives someone a sign-in, or changes it.
import widgets/dialog
import widgets/toasts
import ../../src/people { Details }
import ../../src/sign_ins { SignIn }
import ./parts { Field }

pub view SignInCard(id: Str, details: Details) {
  live found = Server.sign_ins.of_person(id)

  answer = @found else return

  <div class="card stack">
    <h2>"Sign-in"</h2>
    match answer {
      none => <NoSignIn id={id} email={details.email}/>
      some(sign_in) if sign_in.is_invited => <UnusedSignIn id={id} email={sign_in.email}/>
      some(sign_in) => <UsedSignIn id={id} name={details.name} sign_in={sign_in}/>
    }
  </div>
}

view NoSignIn(id: Str, email: Str) {
  <p class="muted">
    "A mender needs one to record steps. A learner can use one to follow their own."
  </p>

  // allow(unchecked-edit): The contact address is only a suggestion, and isn't changed.
  <form on.submit={await Server.sign_ins.give(id, form)}>
    <Field label="Address to sign in with" name="email" type="email" value={email} required/>
    <button>"Email them a sign-in link"</button>
  </form>
}

view UnusedSignIn(id: Str, email: Str) {
  <p>"A link has gone to {email}, and hasn't been used yet."</p>
  <div class="row">
    <button
      class="small"
      on.click={
        await Server.sign_ins.give(id, email)
        toasts.show("A new link is on its way.")
      }
    >
      "Send a new link"
    </button>
    <button class="small" on.click={await Server.sign_ins.withdraw(id)}>"Withdraw the link"</button>
  </div>
}

view UsedSignIn(id: Str, name: Str, sign_in: SignIn) {
  fn promote() {
    detail = "They'll see every private note, and can demote any other organizer, including you."
    if await dialog.confirm("Make {name} an organizer?", detail, accept: "Yes, make organizer") {
      await Server.sign_ins.set_role(id, :organizer)
    }
  }

  fn turn_off() {
    detail = "They'll be signed out, and marked as away. Their steps stay in the book."
    if await dialog.confirm(
      "Turn off {name}'s sign-in?",
      detail,
      accept: "Turn it off",
      is_destructive: true,
    ) {
      await Server.sign_ins.set_disabled(id, true)
    }
  }

  if sign_in.is_disabled {
    <p>"The sign-in for {sign_in.email} is turned off."</p>
    <button on.click={await Server.sign_ins.set_disabled(id, false)}>"Turn sign-in back on"</button>
  } else {
    <p>
      "Signs in with {sign_in.email}"
      if sign_in.role is :organizer { ", as an organizer." } else { "." }
    </p>
    if sign_in.may_change {
      <div class="row">
        if sign_in.role is :organizer {
          <button class="small" on.click={await Server.sign_ins.set_role(id, :member)}>
            "Remove as organizer"
          </button>
        } else {
          <button class="small" on.click={await promote()}>"Make organizer"</button>
        }
        <button class="small" on.click={await turn_off()}>"Turn off sign-in"</button>
      </div>
    }
  }
}
