// The dialogs in which the registrar invites someone, and edits their profile.
import editing { Draft }
import widgets/dialog
import widgets/toasts
import ../../share/subject { Subject }
import ../../src/colleague { Profile }
import ../../src/people { Person }
import ./layout { Field }

pub view InviteDialog(on.close) {
  var draft = Draft<Profile>.blank()

  <dialog.Dialog aria-label="New colleague" on.close={on.close()}>
    <form
      edits={edit @draft}
      key={"invitation"}
      on.submit={
        await Server.people.invite(form)
        toasts.show("Their invitation is on its way.", kind: :success)
        on.close()
      }
    >
      <h2>"New colleague"</h2>
      <Field label="Email" name="email" type="email" required autocomplete="off"/>
      <ProfileFields profile={edit @draft}/>
      <footer>
        <button type="button" on.click={on.close()}>"Cancel"</button>
        <button class="primary">"Invite"</button>
      </footer>
    </form>
  </dialog.Dialog>
}

pub view ProfileDialog(person: Person, on.close) {
  var draft = Draft.of(person.profile)

  <dialog.Dialog aria-label="Edit {person.profile.name}" on.close={on.close()}>
    <form
      edits={edit @draft}
      key={person.id}
      on.submit={
        await Server.people.update(person.id, form)
        on.close()
      }
    >
      <h2>"Edit {person.profile.name}"</h2>
      <ProfileFields profile={edit @draft}/>
      <footer>
        <button type="button" on.click={on.close()}>"Cancel"</button>
        <button class="primary">"Save"</button>
      </footer>
    </form>
  </dialog.Dialog>
}

view ProfileFields(edit profile: Draft<Profile>) {
  <Field label="Name" value={edit @profile.name} required autocomplete="off"/>
  <div class="field-row">
    <label>
      "Teaches"
      <select value={edit @profile.subject}>
        <option value="">"No subject"</option>
        for choice in Subject.all { <option value={choice.name}>{choice.label}</option> }
      </select>
    </label>
    <Field label="Cap on places" type="number" value={edit @profile.cap} required/>
  </div>
  <label><input type="checkbox" checked={edit @profile.is_senior}/>"Senior enough to chair"</label>
  <label>
    <input type="checkbox" checked={edit @profile.is_on_roster}/>"Sits on panels and hears appeals"
  </label>
}
