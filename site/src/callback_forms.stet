// Where a rep types a callback's date and note.
import ./layout { Field }

// These fill in a call's `callback`.
pub view BookingFields(label: Str) {
  <div class="field-pairs">
    <Field label={label} name="callback.date" type="date"/>
    <Field label="Note for the callback" name="callback.note" autocomplete="off"/>
  </div>
}
