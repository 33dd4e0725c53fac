// Small views that several screens use.
import avatar { Avatar }
import widgets/dialog

// An input and its label. If what's typed is refused, Stet puts the reason after the label, inside
// the div.
pub view Field(label: Str, ...input) {<div><label>{label} <input .../></label></div>}

// A plain Dialog would close at a stray click outside it, and lose what was typed.
pub view FormDialog(title: Str, on.close, children: view()) {
  <dialog.AlertDialog aria-label={title} class="form-dialog" on.close={on.close()}>
    <h2>{title}</h2>
    children()
  </dialog.AlertDialog>
}

pub view FormButtons(submit: Str, is_ready: Bool = true, on.cancel, children: view()) {
  <footer>
    children()
    <button type="button" on.click={on.cancel()}>"Cancel"</button>
    <button class="primary" disabled={not is_ready}>{submit}</button>
  </footer>
}

// For a question whose details follow the book, which those of `dialog.confirm` can't.
pub view ConfirmButtons(accept: Str, decline: Str, is_ready: Bool, on.accept, on.decline) {
  <footer>
    <button autofocus on.click={on.decline()}>{decline}</button>
    <button class="danger" disabled={not is_ready} on.click={await on.accept()}>{accept}</button>
  </footer>
}

pub view PersonLink(id: Str, name: Str, detail: Str = "") {
  <a class="person" href="/people/{id}">
    <Avatar name={name}/>
    <span>
      <span class="name">{name}</span>
      if not detail.is_empty() { <small>{detail}</small> }
    </span>
  </a>
}
