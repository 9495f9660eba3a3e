// The forms that lodge an appeal and move its hearing.
import editing { Draft }
import text_search
import widgets/combobox { Option, SearchableSelect }
import widgets/dialog
import ../../src/appeals { Booking, ListedAppeal }
import ./layout { Field }
import ./when { SlotFields }

pub view LodgeDialog(on.close) {
  live appellants = Server.appeals.appellants()
  var draft = Draft<Booking>.blank()
  var search = ""

  live options = @appellants.map(children => {
    children
      .map(child => Option { value: "{child.id}", label: "{child.name}, child of {child.parents}" })
      .filter(option => text_search.contains(option.label, @search))
  })

  <dialog.Dialog aria-label="Lodge an appeal" on.close={on.close()}>
    // Teachers mustn't learn of an appeal, so the child's name isn't kept on a shared computer.
    <form
      data-never-store=""
      edits={edit @draft}
      key={"new-appeal"}
      on.submit={
        await Server.appeals.lodge(form)
        on.close()
      }
    >
      <h2>"Lodge an appeal"</h2>
      <p class="muted">"A child can have one appeal, once their panel has sat and ended."</p>
      <div>
        <label>
          "Child"
          <SearchableSelect
            name="child_id"
            required
            placeholder="Type part of their name"
            style.width="100%"
            options={@options}
            mode={:auto_highlight}
            no_options="No such child can appeal."
            on.search={@search = value}
          />
        </label>
      </div>
      <BookingFields booking={edit @draft}/>
      <footer>
        <button type="button" on.click={on.close()}>"Cancel"</button>
        <button class="primary">"Lodge it"</button>
      </footer>
    </form>
  </dialog.Dialog>
}

pub view MoveHearingDialog(appeal: ListedAppeal, on.close) {
  var draft = Draft.of(appeal.hearing.booking)

  <dialog.Dialog aria-label="Move a hearing" on.close={on.close()}>
    <form
      edits={edit @draft}
      key={appeal.hearing.id}
      on.submit={
        await Server.appeals.move(appeal.hearing.id, form)
        on.close()
      }
    >
      <h2>"Move {appeal.child}'s hearing"</h2>
      if appeal.has_begun {
        <p class="alert warning">"This hearing has begun, so a new date empties both seats."</p>
      }
      <BookingFields booking={edit @draft}/>
      <footer>
        <button type="button" on.click={on.close()}>"Cancel"</button>
        <button class="primary">"Move it"</button>
      </footer>
    </form>
  </dialog.Dialog>
}

view BookingFields(edit booking: Draft<Booking>) {
  <Field label="Held in" value={edit @booking.room} required/>
  <SlotFields slot={edit @booking.slot}/>
}
