// The registrar's alerts, as they're saved. declaring.stet and recusing.stet raise them.
part of state

// An alert keeps the names as they were, so that it still makes sense after a panel is deleted.
pub data Alert {
  raised_at: Moment,
  colleague: Text,
  cause: Cause,
  effects: List<Effect>,
  seats: List<LostSeat>,
}

// The made-up owner of every alert's private row.
const alert_owner = "registrar"

fn State.raise(edit self, take alert: Alert) {
  @last_alert_id += 1
  @alerts.put(@last_alert_id, Private(alert_owner, alert))
}

pub fn State.dismiss_alert(edit self, id: Int) { @alerts.remove(id) }

// ## How earlier releases saved an alert

pub Alert is store.Row {
  version = 2

  fn upgrade(take old: AlertV1) -> Alert {
    Alert {
      raised_at: old.raised_at,
      colleague: old.declarer,
      cause: if old.stood_in_on is some(panel) { :stood_in(panel) } else { :declared(old.surname) },
      effects: old.effects,
      seats: old.seats,
    }
  }
}

data AlertV1 {
  raised_at: Moment,
  declarer: Text,
  surname: Text,
  effects: List<Effect>,
  seats: List<LostSeat> = [],
  stood_in_on: Text? = none,
}

pub AlertV1 is store.Row
