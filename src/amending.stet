// Takes the two servers from what they show to a plan: the carrier first, and then the broker. If
// the broker refuses, the carrier's amendment is reversed.
import ./journal { Journal, PastRuns }
import ./records {
  Booking, Contents, PackingList, Party, Records, are_distinct, fulfills, held_in, is_as_in, meets,
}
import ./reversal { RestorePoint }
import ./servers { Servers, Unreadable }

// `is_in_doubt` means that the broker may have made an unfinished run's amendment, since a reading
// that would have shown it has failed.
pub type Outcome =
  | done
  | carrier_refused(reason: Text)
  | broker_refused(reason: Text, Reversal, is_in_doubt: Bool)
  | unconfirmed(party: Party, reason: Text)

// `undone_by_plan` means that this run's own amendment took back what an earlier run had sent.
pub type Reversal = reversed | not_needed | undone_by_plan | not_reversed(Obstacle)

// What kept the carrier from being taken all the way back.
pub type Obstacle =
  | unreadable(Unreadable)
  | changed_since
  | sealed_since
  | refused(reason: Text)
  | unconfirmed(reason: Text)
  | stranded(containers: List<Text>, overwritten_at: Party)

// Whether this run may have left one server amended and the other not.
pub fn Outcome.is_unfinished(self) -> Bool {
  self is :unconfirmed(_, _) | :broker_refused(_, :not_reversed(_), _)
}

pub fn Outcome.is_in_doubt(self) -> Bool { self is :broker_refused(_, _, true) }

// After a refusal, only a reading of the broker can show that it hasn't made an unfinished run's
// amendment. That takes one before the reversal, and the one for the report.
pub fn Outcome.note_failed_reading(edit self, past: PastRuns) {
  if edit self is :broker_refused(_, _, is_in_doubt) and past.may_have_amended() {
    is_in_doubt = true
  }
}

// `past` is what `history` has now.
pub fn carry_out(
  api: Servers,
  history: Journal,
  past: PastRuns,
  found: Records,
  planned: Booking,
) -> Outcome {
  proved require found.seals_allow(:carrier, planned.contents())
  proved require found.seals_allow(:broker, planned.contents())

  // Each amendment, apart from a reversal, takes its server from what was found to the plan.
  claim before Servers.amend(_, party, shown, changes) {
    Servers.amend(party: :broker) returned :refused(_)
      or (identical(shown, found) and found.lead_to(party, changes, planned.contents()))
  }

  // It's only done if each server has accepted that, or already showed the plan.
  claim every party: Party {
    if succeeds and result is :done {
      found.shows(party, planned.contents()) or Servers.amend(party: party) returned :accepted
    }
  }

  // A run whose amendments are all accepted is done, and one with an answer in doubt is unfinished.
  claim if succeeds {
    (result is :done) == every Servers.amend(_, _, _, _) returned answer { answer is :accepted }
  }

  claim if succeeds and not result.is_unfinished() { Servers.amend never returned :unconfirmed(_) }

  // Nothing is sent until it's in the journal, and that's kept until the run is done.
  claim before Servers.amend(_, _, _, _) { Journal.save returned _ }
  claim before Servers.amend(_, _, _, _) { Journal.clear never called }
  claim Journal.clear never called or (succeeds and result is :done)

  // The broker isn't asked unless the carrier has accepted all that it was sent.
  claim before Servers.amend(_, party, _, _) {
    if party is :broker {
      every Servers.amend(_, _, _, _) returned answer { answer is :accepted }
    }
  }

  claim before Journal.save(_, entry) {
    entry == reversal.next_entry(past, found, planned.contents())
  }

  // A refusal by the broker always leads to the reversal of this plan, and nothing else does.
  claim not (Servers.amend(party: :broker) returned :refused(_)) or after_refusal called
  claim before after_refusal(_, runs, shown, target, _) {
    Servers.amend(party: :broker) returned :refused(_)
      and runs == past
      and identical(shown, found)
      and target == planned.contents()
  }

  // It's always reported, with what became of the reversal.
  claim if succeeds and result is :broker_refused(_, _, _) {
    last after_refusal returned outcome and outcome == result
  }

  claim if succeeds {
    (result is :broker_refused(_, _, _)) == (Servers.amend(party: :broker) returned :refused(_))
  }

  // The report only says that nothing was amended if no server may have changed a container.
  claim if succeeds and result is :carrier_refused(_) | :broker_refused(_, :not_needed, _) {
    every Servers.amend(_, _, _, changes) returned answer {
      answer is :refused(_) or changes.size == 0
    }
  }

  // Both amendments are worked out before either is sent.
  target = planned.contents()
  for_carrier = found.changes_for(:carrier, target) else panic("a plan keeps sealed containers")
  for_broker = found.changes_for(:broker, target) else panic("a plan keeps sealed containers")

  prove if found.shows(:carrier, target) { for_carrier.size == 0 }

  // An unfinished run's amendment may still be on its way. So both servers are sent one now, even
  // if it's empty, which moves their versions on and makes them refuse the old one.
  asks_carrier = past is not :finished or not for_carrier.is_empty()
  asks_broker = past is not :finished or not for_broker.is_empty()
  if not asks_carrier and not asks_broker { return :done }

  history.save(reversal.next_entry(past, found, target))

  if asks_carrier {
    match api.amend(:carrier, found, for_carrier) {
      :accepted => {}
      :refused(reason) => return :carrier_refused(reason)
      :unconfirmed(reason) => return :unconfirmed(:carrier, reason)
    }
  }

  if asks_broker {
    match api.amend(:broker, found, for_broker) {
      :accepted => {}
      :refused(reason) => return after_refusal(api, past, found, target, reason)
      // The broker may yet make this amendment, so a reversal could be what sets the two apart.
      :unconfirmed(reason) => return :unconfirmed(:broker, reason)
    }
  }

  history.clear()
  :done
}

// The broker is read again first, since it may have refused because it had just sealed a container,
// or made an unfinished run's amendment.
fn after_refusal(
  api: Servers,
  past: PastRuns,
  found: Records,
  target: [Contents],
  reason: Str,
) -> Outcome {
  proved require are_distinct(target)

  // How far back the reversal goes is worked out from the latest reading of the broker.
  claim before reversal.restore_point(runs, shown) {
    runs == past
      and shown.booking == found.booking
      and ((last Servers.read_list returned list and shown.list == list)
        or (Servers.read_list failed and shown.list == found.list))
  }

  claim before reverse_amendment(_, shown, list, plan, original) {
    identical(shown, found)
      and plan == target
      and last reversal.restore_point(_, latest) returned point
      and list == latest.list
      and original == point.contents
  }

  // It doesn't count as made while a part of an earlier run's amendment may stand.
  claim result is :broker_refused(_, made, _)
    and last reverse_amendment returned latest
    and last reversal.restore_point returned point
    and if point.stranded.size == 0 { made == latest } else { made is :not_reversed(_) }

  // It's in doubt just if the broker can't be read after an unfinished run.
  claim (result is :broker_refused(_, _, true))
    == (Servers.read_list failed and past is :unfinished(entry) and entry.sent.size > 0)

  // A broker that has refused may well be down, and that mustn't stop the reversal.
  (list, is_in_doubt) = (api.read_list(), false) catch _ {
    (copy found.list, past.may_have_amended())
  }

  now = Records { ..found, list }
  point = reversal.restore_point(past, now)
  made = reverse_amendment(api, found, now.list, target, point.contents)
  :broker_refused(reason, made.allowing_for(point), is_in_doubt)
}

// A reversal keeps someone else's change to a record, and with it whatever an earlier run had left
// stranded.
fn Reversal.allowing_for(take self, point: RestorePoint) -> Reversal {
  claim if point.stranded.size == 0 { result == self } else { result is :not_reversed(_) }

  if point.stranded.is_empty() or self is :not_reversed(_) { return self }
  :not_reversed(:stranded(point.stranded, point.overwritten_at()))
}

// Takes the carrier from `target` back to `original`. It's all or nothing, since reversing just
// some containers could put a set in two. `list` is the latest reading of the broker.
fn reverse_amendment(
  api: Servers,
  found: Records,
  list: PackingList,
  target: [Contents],
  original: [Contents],
) -> Reversal {
  proved require are_distinct(target)

  // None is needed just if the plan is what the carrier had at first. Otherwise one is sent, unless
  // the booking can't be read, or has since been changed or sealed.
  claim (result is :not_needed | :undone_by_plan)
    == is_the_original(target, found.booking, original)
  claim if result is :not_needed { found.shows(:carrier, target) }
  claim result is :not_needed | :undone_by_plan or Servers.read_booking called
  claim after Servers.read_booking(_) returned booking {
    not can_be_reversed(booking, found, target, original)
      or Servers.amend called
      or seals_other_contents(list, booking, original)
  }

  // A container with a new seal at the broker only gets what's in it.
  claim before Servers.amend(_, _, _, changes) { list.has_sealed_in(changes) }

  // What's sent takes the booking, as it has just been read, from the plan back to the original.
  claim before Servers.amend(_, party, now, changes) {
    party is :carrier
      and last Servers.read_booking returned booking
      and identical(now, Records { ..found, booking })
      and can_be_reversed(booking, found, target, original)
      and restores(changes, booking, original)
  }

  // It's sent just once, and is called reversed just if the carrier accepted it.
  claim Servers.amend.calls.size <= 1
  claim if result is :reversed { Servers.amend(party: :carrier) returned :accepted }
  claim result is :reversed or not (Servers.amend(party: :carrier) returned :accepted)

  if fulfills(:carrier, target, found.booking.filled_from(original)) {
    return if found.booking.holds(target) { :not_needed } else { :undone_by_plan }
  }

  // A container may have been sealed or dropped while the broker was being asked.
  booking = api.read_booking() catch e { return :not_reversed(:unreadable(e)) }
  if not booking.holds(target) { return :not_reversed(:changed_since) }

  now = Records { ..found, booking }
  changes = now.changes_for(:carrier, booking.filled_from(original))
    else return :not_reversed(:sealed_since)
  if list.forbids(changes) { return :not_reversed(:sealed_since) }

  match api.amend(:carrier, now, changes) {
    :accepted => :reversed
    :refused(reason) => :not_reversed(:refused(reason))
    :unconfirmed(reason) => :not_reversed(:unconfirmed(reason))
  }
}

// ## Terms for claims

// The target is the original, apart from containers that the booking has lost.
spec fn is_the_original(target: [Contents], booking: Booking, original: [Contents]) -> Bool {
  every number: Text {
    if booking.has(number) {
      meets(:carrier, target, original, number)
    } else {
      held_in(target, number).size == 0
    }
  }
}

// The booking still shows the target, and no container that would change is known to be sealed. The
// carrier's seals are those of `booking`, and the broker's are those that the run `found`.
spec fn can_be_reversed(
  booking: Booking,
  found: Records,
  target: [Contents],
  original: [Contents],
) -> Bool {
  now = Records { ..found, booking }
  booking.matches(target) and every container in booking.containers {
    if now.has_seal(container.number) { container.meets(original) }
  }
}

// A container that would change is sealed at the broker, and not with its original contents.
spec fn seals_other_contents(list: PackingList, booking: Booking, original: [Contents]) -> Bool {
  any listed in list.containers {
    listed.sealed
      and not is_as_in(:broker, listed.cartons, listed.port, original, listed.number)
      and not booking.meets(original, listed.number)
  }
}

// After these changes, each container on the booking has the contents that it had at first.
spec fn restores(changes: [Contents], booking: Booking, original: [Contents]) -> Bool {
  (every change in changes { booking.has(change.number) and change.is_from(original) })
    and (every container in booking.containers {
      (any change in changes { change.number == container.number }) or container.meets(original)
    })
}
