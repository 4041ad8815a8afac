// Takes the two servers from what they show to a plan: the carrier first, and then the broker.
import ./records { Booking, Contents, Party, Records }
import ./servers { Answer, Servers }

pub type Outcome =
  | done
  | carrier_refused(reason: Text)
  | broker_refused(reason: Text)
  | unconfirmed(party: Party, reason: Text)

pub fn Outcome.message(self) -> Text {
  match self {
    :done => "both servers accepted the plan"
    :carrier_refused(reason) => "the carrier refused ({reason}), so nothing was amended"
    :broker_refused(reason) => "the broker refused ({reason})"
    :unconfirmed(party, reason) =>
      "the {party.name} didn't confirm its amendment ({reason}). Run this again to finish"
  }
}

pub fn carry_out(api: Servers, found: Records, planned: Booking) -> Outcome {
  // Both amendments are worked out before either is sent.
  target = planned.contents()
  for_carrier = found.changes_for(:carrier, target) else panic("a plan keeps sealed containers")
  for_broker = found.changes_for(:broker, target) else panic("a plan keeps sealed containers")

  if not for_carrier.is_empty() {
    match api.amend(:carrier, found, for_carrier) {
      :accepted => {}
      :refused(reason) => return :carrier_refused(reason)
      :unconfirmed(reason) => return :unconfirmed(:carrier, reason)
    }
  }

  if for_broker.is_empty() { return :done }
  match api.amend(:broker, found, for_broker) {
    :accepted => :done
    :refused(reason) => :broker_refused(reason)
    :unconfirmed(reason) => :unconfirmed(:broker, reason)
  }
}
