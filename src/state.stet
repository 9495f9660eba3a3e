// What the server saves. Rows are held in memory, and each change is synced to a log on disk before
// the reply is sent.

// The changes, and what they decide by
part access
part alerting
part appointing
part declaring
part diary
part loads
part lodging
part merging
part placing
part recusing
part reserve

// The rules that every change is checked by
part rules
part access_rules
part appeal_rules
part declaration_rules
part group_rules
part place_rules

// What's proved, which is written apart from the code
part brief
part merging_proof
part outcomes
part promises
part secrecy

import calls
import json { Json }
import server/backend { User }
import server/members
import server/private_rows { Private }
import server/saved_state
import server/store
import ../share/alert { Cause, Effect, LostSeat }
import ../share/appeal_seat { AppealSeat }
import ../share/duty { Duty }
import ../share/obstacle { Obstacle }
import ../share/shortage { Shortage }
import ./appeal { Appeal, hearing_has_begun, Hindrance }
import ./colleague { Colleague, Name, Profile }
import ./panel { Applicant, Panel, Sitter }
import ./roles { Registrar, Role }
import ./span { Span }
import ./spelling

// `parents` tells apart two families that have the same surname.
pub data Family { surname: Name, parents: Name }

// The registrar's page is sent the whole row, and edits it, so it mustn't gain a field that she
// can't set.
pub Family is Json

pub data PanelIndexes { holder: store.Index<Text>, stand_in: store.Index<Text> }

pub PanelIndexes is store.Indexes<Int, Panel> {
  fn add_keys(edit self, _id: Int, panel: Panel) {
    claim every id: Text {
      @holder.has(id) == (old @holder.has(id) or panel.has_holder(id))
    }

    claim every id: Text {
      @stand_in.has(id) == (old @stand_in.has(id) or panel.has_stand_in(id))
    }

    for id, sitter in panel.sitters {
      if sitter.is_standing_in { @stand_in.add(id) }
    }

    if panel.chair is some(id) { @holder.add(id) }
    if panel.interviewer is some(id) { @holder.add(id) }
    if panel.observer is some(id) { @holder.add(id) }
  }
}

pub data AppealIndexes { holder: store.Index<Text> }

pub AppealIndexes is store.Indexes<Int, Appeal> {
  fn add_keys(edit self, _child_id: Int, appeal: Appeal) {
    if appeal.chair is some(id) { @holder.add(id) }
    if appeal.colleague is some(id) { @holder.add(id) }
  }
}

pub type State {
  pub colleagues: store.Table<Text, Colleague> = store.Table(),  // by account id
  pub panels: store.Table<Int, Panel, store.InMemory, PanelIndexes> = store.Table(),
  pub families: store.Table<Int, Family> = store.Table(),

  // Where each merged family went, since a screen that's still open may have its id.
  merged_into: store.Table<Int, Int> = store.Table(),

  // The key is the declarer and the family. That's a secret too, so the whole table is private.
  declarations: store.Table<(Text, Int), Private<Declaration>> = store.Table(),
  alerts: store.Table<Int, Private<Alert>> = store.Table(),

  // How many places each person has sat in, and then lost to a declaration. It's as secret as that.
  spent_places: store.Table<Text, Size> = store.Table(),

  // By the child's id. An appeal is kept from teachers, so it mustn't use up an id of its own.
  appeals: store.Table<Int, Appeal, store.InMemory, AppealIndexes> = store.Table(),

  last_id: Int = 0,
  last_alert_id: Int = 0,
}

pub State is store.Tables

// Numbers a panel, a family or an applicant. Teachers see these ids, so nothing secret may use one
// up, which would leave a gap.
pub fn State.new_id(edit self) -> Int {
  @last_id += 1
  @last_id
}

pub fn State.newest_id(self) -> Int { @last_id }

pub fn State.name_of(self, id: Str) -> Text {
  @colleagues.get(id)?.profile.name else "A former colleague"
}

pub fn State.remove_colleague(edit self, id: Str) {
  claim identical(self, State { ..old self, colleagues: @colleagues, declarations: @declarations })
  claim @colleagues.differs_only_at(old @colleagues, id) and not @colleagues.has(id)
  claim @has_only_lost_declarations(old self)
  claim @nobody_is_double_booked() or not (old self).nobody_is_double_booked()
  claim @nobody_interviews_a_friend() or not (old self).nobody_interviews_a_friend()

  for key in @declarations.all().under(id).keys() {
    invariant @has_only_lost_declarations(old self)

    @declarations.remove(key)
  }

  @colleagues.remove(id)
}

pub fn State.is_round_empty(self) -> Bool { @panels.size() == 0 and @families.size() == 0 }

pub fn State.clear_round(edit self) {
  @panels.clear()
  @families.clear()
  @merged_into.clear()
  @declarations.clear()
  @alerts.clear()
  @spent_places.clear()
  @appeals.clear()
}

pub const database = saved_state.Database<State>.new()

// People sign in with an email address that they've shown is theirs. Their session is in a cookie.
pub const store_options: saved_state.Options = saved_state.Options {
  members: members.Options {
    token_transport: :cookie,
    names: :confirmed_emails,
    top_role: Role.registrar.rank(),  // A registrar who leaves can be disabled by her successor.
  },
}
