// The forms that add an architect and edit one.
import editing { Draft }
import ../../share/practice { Practice }
import ../../src/architects
import ./parts { Field, FormDialog }

// `on.added` is given the new architect's id.
pub view NewArchitectDialog(on.added: Text, on.close) {
  var draft = Draft<Practice>.blank()

  // A form that edits needs a key, to say which record it's for. This one is always for a new one.
  <FormDialog
    title="Add an architect"
    label="A new architect"
    submit="Add to the book"
    edits={edit @draft}
    key={0}
    on.submit={
      id = await Server.architects.add(form)
      await on.added(id)
    }
    on.close={on.close()}
  >
    <PracticeFields practice={edit @draft}/>
  </FormDialog>
}

pub view EditArchitectDialog(id: Str, practice: Practice, on.close) {
  var draft = Draft.of(practice)

  <FormDialog
    title="Edit {practice.name}"
    label="Edit architect"
    submit="Save"
    edits={edit @draft}
    key={id}
    on.submit={
      await Server.architects.update(id, form)
      on.close()
    }
    on.close={on.close()}
  >
    <PracticeFields practice={edit @draft}/>
  </FormDialog>
}

view PracticeFields(edit practice: Draft<Practice>) {
  <Field label="Practice" value={edit @practice.name} required autofocus autocomplete="off"/>
  <Field label="Who to ask for" value={edit @practice.contact} autocomplete="off"/>
  <div class="pair">
    <Field label="Phone" type="tel" value={edit @practice.phone} autocomplete="off"/>
    <Field label="Email" type="email" value={edit @practice.email} autocomplete="off"/>
  </div>
  <label>"Notes" <textarea value={edit @practice.notes}></textarea></label>
}
