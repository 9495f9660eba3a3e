// Where the registrar corrects a family's names, which merges it with any other that has them.
import calls { Seen }
import editing { Draft }
import locale
import widgets/dialog
import ../../src/applicants { Household, ListedFamily, Merger }
import ./layout { Field }

pub view FamilyDialog(family: ListedFamily, on.close) {
  var draft = Draft.of(family.names)

  <dialog.Dialog aria-label="Correct a family" on.close={on.close()}>
    <form
      edits={edit @draft}
      key={family.id}
      on.submit={
        // allow(unchecked-edit): this only asks whether another family has the names.
        if await Server.applicants.merger(family.id, form) is some(merger) {
          if not await confirm_merge(merger) { return }

          // allow(unchecked-edit): this is the very value that the question described.
          await Server.applicants.merge(Seen.of(merger))
        } else {
          await Server.applicants.correct_family(family.id, form)
        }

        on.close()
      }
    >
      <h2>"Correct a family"</h2>
      <p class="muted">
        "This applies to siblings too, and any declarations still stand. If another family has these names, you'll be asked whether to merge the two."
      </p>
      <Field label="Family name" value={edit @draft.surname} required/>
      <Field label="Parents" value={edit @draft.parents} required/>
      <footer>
        <button type="button" on.click={on.close()}>"Cancel"</button>
        <button class="primary">"Save family"</button>
      </footer>
    </form>
  </dialog.Dialog>
}

fn confirm_merge(merger: Merger) -> Bool {
  Merger { from, into } = merger
  await dialog.confirm(
    "Merge {from.family.names.surname} into {into.family.names.surname}?",
    detail: "{describe(from)} {describe(into)} Anyone who has declared either family will lose their places with both, and any seat on their appeals. This can't be undone.",
    accept: "Merge them",
    is_destructive: true,
  )
}

fn describe(household: Household) -> Text {
  names = household.family.names
  first_names = household.children.map(child => copy child.first_name)
  children = if first_names.is_empty() { "no applicant" } else { locale.list(first_names) }
  "{names.surname} ({names.parents}) has {children}."
}
