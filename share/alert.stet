// What an alert tells the registrar.
import ./appeal_seat { AppealSeat }
import ./duty { Duty }
import ./shortage { Shortage }

pub data ListedAlert {
  key id: Int,
  raised_at: Moment,
  colleague: Text,
  cause: Cause,
  effects: List<Effect>,
  seats: List<LostSeat>,
}

// What a declaration did to one panel.
pub data Effect {
  panel_id: Int,
  panel_name: Text,
  released: Duty?,
  had_sat: Bool,
  shortage: Shortage?,
}

pub fn Effect.matters(self) -> Bool { @released is not none or @had_sat or @shortage is not none }

// What a colleague did to bring about an alert.
pub type Cause = declared(surname: Text) | stood_in(panel_name: Text)

// What an alert says of a seat that was emptied.
pub data LostSeat { child_id: Int, child: Text, seat: AppealSeat, had_begun: Bool }

// ## How an alert is sent
// A tab that was opened before a deploy knows an alert by these names, so the reply keeps them.

pub data SentAlert {
  id: Int,
  raised_at: Moment,
  declarer: Text,
  surname: Text,
  effects: List<Effect>,
  seats: List<LostSeat>,
  stood_in_on: Text?,
}

pub ListedAlert is StandIn {
  fn stand_in(self) -> SentAlert {
    SentAlert {
      id: @id,
      raised_at: @raised_at,
      declarer: @colleague,
      surname: if @cause is :declared(surname) { surname } else { "" },
      effects: @effects,
      seats: @seats,
      stood_in_on: if @cause is :stood_in(panel) { panel } else { none },
    }
  }

  fn from_stand_in(take sent: SentAlert) -> ListedAlert? {
    ListedAlert {
      id: sent.id,
      raised_at: sent.raised_at,
      colleague: sent.declarer,
      cause: if sent.stood_in_on is some(panel) {
        :stood_in(panel)
      } else {
        :declared(sent.surname)
      },
      effects: sent.effects,
      seats: sent.seats,
    }
  }
}
