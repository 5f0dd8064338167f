// A call's title, link and agenda, in the dialogs that book or edit it.
import editing { Draft }
import ../../share/meeting { Details }
import ./layout { Field }

// Other attributes go to the title's field.
pub view DetailsFields(edit details: Draft<Details>, ...input) {
  <Field label="Title" value={edit @details.title} required .../>
  <Field
    label="Link to join (optional)"
    value={edit @details.link}
    type="url"
    placeholder="https://"
  />
  <div><label>"Agenda (optional)" <textarea value={edit @details.agenda}></textarea></label></div>
}
