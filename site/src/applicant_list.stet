// A panel's applicants, with the form that adds one.
import text_search
import widgets/combobox { Combobox }
import ../../src/applicants { ListedApplicant }
import ./family_dialog { FamilyDialog }
import ./layout { Field }
import ./child_move_dialog { ChildMoveDialog }

pub view ApplicantList(panel_id: Int, has_begun: Bool, has_sat: Bool) {
  live loaded = Server.applicants.group(panel_id)
  var correcting_id: Int? = none

  // This is a copy, so that if they leave the group meanwhile, the dialog stays to tell her so.
  var moving: ListedApplicant? = none

  group = @loaded else return

  if group.is_empty() { <p class="empty">"This panel has no applicants yet."</p> }
  <ul class="list applicants" tabindex="-1">
    for applicant in group {
      <li>
        <div>{applicant.name}<small>"Child of {applicant.family.names.parents}"</small></div>
        <button
          class="ghost small"
          aria-label="Correct {applicant.name}'s family"
          on.click={@correcting_id = applicant.id}
        >
          "Correct"
        </button>
        if not has_begun and not has_sat {
          <button
            class="ghost small"
            aria-label="Move {applicant.name}"
            on.click={@moving = applicant}
          >
            "Move"
          </button>
        }
        if not has_sat {
          <button
            class="ghost small"
            aria-label="Remove {applicant.name}"
            on.click={await Server.applicants.remove(panel_id, applicant.id)}
          >
            "Remove"
          </button>
        }
      </li>
    }
  </ul>
  if not has_begun and not has_sat { <NewApplicantForm panel_id={panel_id}/> }
  if group.first_where(applicant => applicant.id == @correcting_id) is some(applicant) {
    <FamilyDialog family={applicant.family} on.close={@correcting_id = none}/>
  }
  if @moving is some(child) {
    <ChildMoveDialog child={child} from_id={panel_id} on.close={@moving = none}/>
  }
}

view NewApplicantForm(panel_id: Int) {
  var surname = ""
  var parents = ""
  live families = Server.applicants.families()
  live matches = (@families else []).filter(
    listed => not @surname.is_blank() and text_search.contains(listed.names.surname, @surname)
  )

  <form
    class="card"
    on.submit={
      // allow(unchecked-edit): this only adds a child, though it may suggest a saved family.
      await Server.applicants.add(panel_id, form)
      form.reset()
      (@surname, @parents) = ("", "")
      Window.focus("first-name")
    }
  >
    <div class="field-row">
      <Field label="First name" name="first_name" id="first-name" required autocomplete="off"/>
      <label>
        "Surname"
        <Combobox
          name="surname"
          required
          text={@surname}
          options={@matches}
          no_options=""
          on.input={@surname = value}
          on.pick={(@surname, @parents) = (value.names.surname, value.names.parents)}
        >
          view row(listed) { "{listed.names.surname} ({listed.names.parents})" }
        </Combobox>
      </label>
    </div>
    <Field
      label="Parents or guardians"
      name="parents"
      value={edit @parents}
      required
      autocomplete="off"
    />
    <small class="muted">
      "For a sibling, pick the family that's offered under Surname, so that one declaration covers both children."
    </small>
    <footer><button>"Add applicant"</button></footer>
  </form>
}
