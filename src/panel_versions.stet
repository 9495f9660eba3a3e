// How earlier releases saved a panel, so that their rounds still open.
part of panel

pub Panel is store.Row {
  version = 3

  // Everyone in the other two lists was in `also_sat` too.
  fn upgrade(take old: PanelV2) -> Panel {
    sitters = Map.of(
      old.also_sat,
      id => (
        id,
        Sitter {
          is_standing_in: old.stand_ins.has(id),
          is_earlier_holder: old.earlier_holders.has(id),
        },
      ),
    )

    Panel {
      name: old.name,
      subject: old.subject,
      room: old.room,
      span: old.span,
      applicants: old.applicants,
      chair: old.chair,
      interviewer: old.interviewer,
      observer: old.observer,
      sitters,
    }
  }
}

data PanelV2 {
  name: Name,
  subject: Subject,
  room: Name,
  span: Span,
  applicants: List<Applicant> = [],
  chair: Text? = none,
  interviewer: Text? = none,
  observer: Text? = none,
  also_sat: List<Text> = [],
  stand_ins: List<Text> = [],
  earlier_holders: List<Text> = [],
}

pub PanelV2 is store.Row {
  version = 2

  // The first version didn't record which of them had only stood in, so all their places count.
  fn upgrade(take old: PanelV1) -> PanelV2 {
    PanelV2 {
      name: old.name,
      subject: old.subject,
      room: old.room,
      span: old.span,
      applicants: old.applicants,
      chair: old.chair,
      interviewer: old.interviewer,
      observer: old.observer,
      also_sat: old.also_sat,
      stand_ins: old.stand_ins,
      earlier_holders: old.also_sat,
    }
  }
}

data PanelV1 {
  name: Name,
  subject: Subject,
  room: Name,
  span: Span,
  applicants: List<Applicant> = [],
  chair: Text? = none,
  interviewer: Text? = none,
  observer: Text? = none,
  also_sat: List<Text> = [],
  stand_ins: List<Text> = [],
}

pub PanelV1 is store.Row
