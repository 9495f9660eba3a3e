// What has to be true of the whole roster. Each function's claim says just what it tests.
part of state

fn State.caps_hold(self) -> Bool {
  claim result == every panel_id: Int {
    every duty: Duty {
      if @panels.row(panel_id) is some(panel) and panel.holder(duty) is some(id) {
        @colleagues.row(id) is some(person) and @load(id) <= person.profile.cap
      }
    }
  }

  @all_places(
    (id, _, _, _) => @colleagues.get(id) is some(person) and @load(id) <= person.profile.cap
  )
}

fn State.diaries_hold(self) -> Bool {
  claim result == every panel_id: Int {
    every duty: Duty {
      if @panels.row(panel_id) is some(panel) and panel.holder(duty) is some(id) {
        @is_only_engagement(id, panel_id, panel)
      }
    }
  }

  @all_places((id, panel_id, panel, _) => @is_only_engagement(id, panel_id, panel))
}

fn State.is_impartial(self) -> Bool {
  claim result == every panel_id: Int {
    every duty: Duty {
      if @panels.row(panel_id) is some(panel) and panel.holder(duty) is some(id) {
        @is_stranger_to(id, panel)
      }
    }
  }

  @all_places((id, _, panel, _) => not @knows_family_on(id, panel))
}

fn State.is_qualified(self, now: Moment) -> Bool {
  claim result == every panel_id: Int {
    every duty: Duty {
      if @panels.row(panel_id) is some(panel) and panel.holder(duty) is some(id) {
        panel.has_begun(now) or @qualifies(id, panel, duty)
      }
    }
  }

  @all_places((id, _, panel, duty) => panel.has_begun(now) or @qualifies(id, panel, duty))
}

// `holds` is given each holder's id, with their panel's id, the panel and their duty.
fn State.all_places(self, holds: fn(Text, Int, Panel, Duty) -> Bool) -> Bool {
  @panels.all().keys().all(panel_id => {
    panel = @panels.get(panel_id) else return true
    Duty.all.all(duty => if panel.holder(duty) is some(id) {
      holds(id, panel_id, panel, duty)
    } else {
      true
    })
  })
}

// Whether someone may keep whatever place they have on this panel.
pub fn State.suits(self, id: Str, panel_id: Int, now: Moment) -> Bool {
  panel = @panels.get(panel_id) else return true
  panel.has_begun(now)
    or Duty.all.all(duty => panel.holder(duty) != id or @qualifies(id, panel, duty))
}

fn State.qualifies(self, id: Str, panel: Panel, duty: Duty) -> Bool {
  profile = @colleagues.get(id)?.profile else return false
  profile.is_on_roster
    and (duty is not :chair or profile.is_senior)
    and (duty is not :interviewer or profile.subject == panel.subject)
}

// Whether someone has nothing else on while this panel sits, not even a second place on it.
pub fn State.is_only_engagement(self, id: Str, panel_id: Int, panel: Panel) -> Bool {
  claim result
    == (not panel.seats_twice(id)
      and @colleagues.row(id)?.is_busy_during(panel.span) != true
      and every other_id: Int {
        if other_id != panel_id
            and @panels.row(other_id) is some(other)
            and holds_place(id, other) {
          are_apart(other.span, panel.span)
        }
      })

  not panel.seats_twice(id)
    and @colleagues.get(id)?.is_busy_during(panel.span) != true
    and @panels_of(id).all(
      other_id => other_id == panel_id or @panels.get(other_id)?.span.overlaps(panel.span) != true
    )
}
