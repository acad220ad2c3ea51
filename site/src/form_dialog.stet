// The frame and the footer of every dialog that has a form. The form itself stays in its own view,
// since that's where its draft and its call have to be.
import widgets/dialog { AlertDialog }

// A screen reader calls it by `label`, or else by its title.
pub view FormDialog(
  title: Str,
  label: Str? = none,
  subtitle: Str? = none,
  is_roomy: Bool = false,
  on.close,
  children: view(),
) {
  <AlertDialog class.roomy={is_roomy} aria-label={label else title} on.close={on.close()}>
    if subtitle is some(text) {
      <hgroup><h2>{title}</h2><p>{text}</p></hgroup>
    } else {
      <h2>{title}</h2>
    }
    children()
  </AlertDialog>
}

// This goes inside the form, so that Cancel can't be pressed while it's being sent.
pub view DialogFooter(submit: Str?, is_destructive: Bool = false, on.cancel) {
  <footer>
    <button type="button" on.click={on.cancel()}>"Cancel"</button>
    if submit is some(text) {
      <button class={if is_destructive { "danger" } else { "primary" }}>
        {text}
      </button>
    }
  </footer>
}
