// A dialog that holds a form.
import form_state
import widgets/dialog { Dialog }

// Escape and a click outside are easy to do by mistake, so they ask first if the form has changed.
pub view FormDialog(form_id: Str, on.close, children: view(), ...dialog) {
  <Dialog
    on.close={
      if not form_state.is_dirty(form_id) {
        on.close()
      } else if await dialog.confirm(
        "Discard what you've entered?",
        accept: "Discard",
        decline: "Keep editing",
        is_destructive: true,
      ) {
        await on.close()
      }
    }
    ...
  >
    children()
  </Dialog>
}
