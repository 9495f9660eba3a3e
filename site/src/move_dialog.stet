// What the dialogs for moving a place and moving a child have in common.
import widgets/dialog

// `on.reach_cancel` says that the focus has gone to the button that closes the dialog.
pub view MoveDialog(
  label: Str,
  heading: Str,
  hint: Str,
  refusal: Str,
  children: view(),
  cancel: Str,
  on.reach_cancel,
  on.close,
) {
  <dialog.Dialog class="move" aria-label={label} on.close={on.close()}>
    <div class="stack">
      <hgroup>
        <h2>{heading}</h2>
        <p>{hint}</p>
      </hgroup>
      if not refusal.is_empty() { <p class="alert danger" role="alert">{refusal}</p> }
      children()
      <div class="row">
        <button class="end" on.focus={on.reach_cancel()} on.click={on.close()}>{cancel}</button>
      </div>
    </div>
  </dialog.Dialog>
}

// Draw this once the choices have loaded, with a row of buttons for each panel.
pub view ChoiceList(is_empty: Bool, when_empty: Str, children: view()) {
  // This runs just once, as the list appears, so that nobody else's change can move the focus.
  task focus_first_choice { Window.focus_match("dialog.move li button", 0) }

  if is_empty { <p class="empty">{when_empty}</p> }

  // If the choice that has the focus goes, the list gets it, and Enter does nothing there.
  <ul class="list" tabindex="-1">children()</ul>
}
