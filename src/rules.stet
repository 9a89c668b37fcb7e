// The rules that every change to the saved data has to follow.
part of state

pub State is saved_state.Stored {
  keeps_members = true
  keeps_jobs = true
  staff_role = Role.staff.rank()  // The lowest rank for an export that takes `Staff`.

  // This runs after every change, whichever mutation, job or sign-up made it. If a rule is broken,
  // nothing is saved. Those with `proved require` are also proved for every mutation.
  fn rules(before: State, after: State, edit tx: saved_state.Tx) {
    // A new table won't compile until it's listed here. Give it a rule, or write `name: _`.
    State {
      names,
      addresses,
      crews,
      drivers,
      hidden_crews,
      fields,
      loads,
      corrections,
      settlements,
    } = after

    only_own_name = names.all_changes(before.names, (member_id, _, _) => member_id == tx.user_id)
    tx.guard_rule(
      "only staff can set someone else's name",
      only_own_name or tx.role >= Role.staff.rank(),
    )

    // An address is the key to someone's fields.
    are_genuine = addresses.all_changes(before.addresses, (user_id, _, new_address) => {
      new_address is none
        or new_address == tx.members.get(user_id).map(account => address.of(account.name))
    })

    tx.guard_rule("a person's address is the one that they sign in with", are_genuine)

    only_own_crew = crews.all_changes(before.crews, (crew_id, _, _) => crew_id == tx.user_id)
    kept_crews = tx.keeps_rule("only its boss can change a crew", only_own_crew)
    proved require kept_crews

    only_own_drivers = drivers.all_changes(before.drivers, (key, _, name) => {
      key.0 == tx.user_id or (name is none and before.addresses.get(tx.user_id) == key.1)
    })

    kept_drivers = tx.keeps_rule("the boss chooses the drivers, who may leave", only_own_drivers)
    proved require kept_drivers

    only_own_choice = hidden_crews.all_changes(
      before.hidden_crews,
      ((user_id, crew_id), _, now) => {
        user_id == tx.user_id and (now is none or crew_id != user_id)
      },
    )

    kept_choice =
      tx.keeps_rule("people hide crews only for themselves, and not their own", only_own_choice)
    proved require kept_choice

    only_own_fields = fields.all_changes(before.fields, (_, was, now) => {
      before.may_change_field(tx.user_id, was, now)
    })

    kept_fields = tx.keeps_rule("only the boss can change a field's terms", only_own_fields)
    proved require kept_fields

    follow_last_load = fields.all_changes(before.fields, (id, was, now) => {
      (some(earlier), some(later)) = (was, now) else return true
      is_boss = earlier.owner == tx.user_id
      may_move_stage(before, after, id, is_boss, opened(earlier).stage, opened(later).stage)
    })

    kept_stages =
      tx.keeps_rule("a driver finishes or reopens a field only by its last load", follow_last_load)
    proved require kept_stages

    are_reopened = loads.all_changes(before.loads, (key, _, _) => {
      stored = fields.get(key.0) else return true
      opened(stored).stage != :ended_by_load(key.1) or after.status_of(key.0, key.1) != :canceled
    })

    kept_reopening = tx.keeps_rule("canceling the last load reopens its field", are_reopened)
    proved require kept_reopening

    by_the_crew = loads.all_changes(before.loads, (key, was, now) => {
      before.may_handle(tx.user_id, key.0, was) and before.may_handle(tx.user_id, key.0, now)
    })

    kept_crew = tx.keeps_rule("only its driver or the boss can enter or change a load", by_the_crew)
    proved require kept_crew

    tickets_stand = loads.all_changes(before.loads, (key, _, _) => {
      before.status_of(key.0, key.1) != :weighed
        or after.status_of(key.0, key.1) != :canceled
        or before.is_boss_of(tx.user_id, key.0)
    })

    kept_tickets = tx.keeps_rule("only the boss can cancel a weighed load", tickets_stand)
    proved require kept_tickets

    // Otherwise, a driver's ticket could be saved beside its own estimate.
    one_at_a_time = loads.all_changes(before.loads, (key, was, _) => {
      was is not none
        or before.is_boss_of(tx.user_id, key.0)
        or not before.has_load_out(tx.user_id, key.0)
    })

    kept_one_out = tx.keeps_rule("a driver with a load on the road adds no other", one_at_a_time)
    proved require kept_one_out

    // Otherwise one truck could count twice, if the boss took either of its loads.
    one_per_driver = loads.all_changes(before.loads, (key, was, now) => {
      was is not none or not before.is_second_load(key.0, opened(now else return true))
    })

    kept_one_each =
      tx.keeps_rule("no load is taken for a driver who has one on the road", one_per_driver)
    proved require kept_one_each

    are_marked = loads.all_changes(before.loads, (_, was, now) => {
      added = opened(now else return true)
      was is not none or added.is_missed == (added.status is :weighed)
    })

    kept_marks =
      tx.keeps_rule("a load that's added already weighed is marked as missed", are_marked)
    proved require kept_marks

    // A ticket could also be saved beside its estimate whenever the boss enters one of the two.
    none_doubled = loads.all_changes(before.loads, (key, was, now) => {
      added = opened(now else return true)
      was is not none or not added.is_missed or not before.is_on_road(added.driver, key.0)
    })

    kept_single = tx.keeps_rule("a missed ticket waits for its driver's load", none_doubled)
    proved require kept_single

    are_steered = loads.all_changes(before.loads, (key, was, now) => {
      was is not none or (now is some(added) and is_steered(before, after, key.0, opened(added)))
    })

    kept_steering =
      tx.keeps_rule("the next load goes to the owner who is furthest below", are_steered)
    proved require kept_steering

    move_forward = loads.all_changes(before.loads, (_, was, now) => {
      earlier = was else return true
      now is some(later) and may_become(opened(earlier).status, opened(later).status)
    })

    kept_order = tx.keeps_rule("a load is never erased, or made an estimate again", move_forward)
    proved require kept_order

    are_open = loads.all_changes(before.loads, (_, was, now) => {
      (some(earlier), some(later)) = (was, now) else return true
      is_changed_openly(opened(earlier), opened(later))
    })

    kept_record = tx.keeps_rule("a load's record is never changed quietly", are_open)
    proved require kept_record

    are_recorded = loads.all_changes(before.loads, (key, was, now) => {
      not is_correction(was, now) or is_recorded(before, after, key.0, key.1, tx.user_id, tx.now)
    })

    kept_figures = tx.keeps_rule("a correction keeps the figures that it replaces", are_recorded)
    proved require kept_figures

    only_added = corrections.all_changes(
      before.corrections,
      ((field_id, number, order), was, _) => {
        was is none
          and order == before.correction_count(field_id, number) + 1
          and is_correction(before.loads.get((field_id, number)), loads.get((field_id, number)))
      },
    )

    kept_history = tx.keeps_rule("earlier figures are never lost, altered or made up", only_added)
    proved require kept_history

    by_the_boss = settlements.all_changes(before.settlements, ((field_id, _), _, _) => {
      before.is_boss_of(tx.user_id, field_id)
    })

    kept_settler = tx.keeps_rule("only the boss settles a field", by_the_boss)
    proved require kept_settler

    stay_listed = settlements.all_changes(before.settlements, ((field_id, number), was, now) => {
      later = now else return false
      later.owner == field_id
        and if was is some(earlier) {
          opened(earlier).counts()
            and opened(later) == Settlement { ..opened(earlier), undone_at: tx.now }
        } else {
          opened(later).counts() and number == before.settlement_count(field_id) + 1
        }
    })

    kept_listed =
      tx.keeps_rule("a settlement may be undone, but never edited or erased", stay_listed)
    proved require kept_listed

    name_owners = settlements.all_changes(before.settlements, ((field_id, _), was, now) => {
      added = opened(now else return true)
      was is not none
        or (fields.get(field_id) is some(terms)
          and opened(terms).has_share(added.debtor.share_id)
          and opened(terms).has_share(added.creditor.share_id))
    })

    kept_parties = tx.keeps_rule("a settlement is between its field's owners", name_owners)
    proved require kept_parties

    are_owed = settlements.all_changes(before.settlements, ((field_id, _), was, now) => {
      added = opened(now else return true)
      was is not none or added.kind is :carried_in(_) or before.is_owed(field_id, added)
    })

    kept_shares = tx.keeps_rule("a settlement takes neither owner past their fair share", are_owed)
    proved require kept_shares

    are_paired = settlements.all_changes(before.settlements, ((field_id, number), _, now) => {
      saved = opened(now else return true)
      there = saved.other_half() else return true
      half = settlements.get((there.field_id, there.number)) else return false
      saved.pairs_with(Place { field_id, number }, opened(half))
    })

    kept_pairs = tx.keeps_rule("a carry counts in both of its fields or in neither", are_paired)
    proved require kept_pairs

    still_stand = fields.all_changes(before.fields, (id, was, now) => {
      earlier = was else return true
      later = now else return after.settlement_count(id) == 0
      after.settlements_for(private_rows.read_as(id))
        .all(it => it.outlasts(opened(earlier), opened(later)))
    })

    kept_terms =
      tx.keeps_rule("a settlement keeps its field, its owners and a carry's crop", still_stand)
    proved require kept_terms

    count_once = loads.all_changes(before.loads, (key, _, now) => {
      saved = opened(now else return true)
      saved.status is :canceled or after.loads_with_ticket(key.0, saved.ticket).size <= 1
    })

    tx.guard_rule("a ticket's number is used once in a field", count_once)

    has_owners = loads.all_changes(before.loads, (key, _, _) => after.has_all_owners(key.0))
      and fields.all_changes(before.fields, (id, _, _) => after.has_all_owners(id))
    tx.guard_rule("every pound is under the name of one of the field's owners", has_owners)
  }
}

// The rules see every row. A claim in main.stet keeps anything else from calling this.
fn opened<T>(stored: Private<T>) -> read T {
  stored.read(private_rows.read_as(stored.owner)) else panic("that's its owner's reader")
}

fn State.status_of(self, field_id: Str, number: Int) -> load.Status? {
  opened(try @loads.get((field_id, number))).status
}

fn State.is_boss_of(self, user_id: Str, field_id: Str) -> Bool {
  @fields.get(field_id)?.owner == user_id
}

fn State.has_load_out(self, user_id: Str, field_id: Str) -> Bool {
  hauled = @loads_for(private_rows.read_as(field_id))
  hauled.any(it => it.status is :on_road and it.taken_by == user_id)
}

fn State.is_second_load(self, field_id: Str, added: Load) -> Bool {
  crew_id = @fields.get(field_id)?.owner else return false
  hauled = @loads_for(private_rows.read_as(field_id))
  loads_out.for_same_driver(self, crew_id, hauled, added) is not none
}

// Whether a load that's listed under this driver is on the road, whoever took it.
fn State.is_on_road(self, driver: Str, field_id: Str) -> Bool {
  crew_id = @fields.get(field_id)?.owner else return false
  hauled = @loads_for(private_rows.read_as(field_id))
  loads_out.under_same_name(self, crew_id, hauled, driver) is not none
}

// A driver changes only a field's stage, and `may_move_stage` says when.
fn State.may_change_field(self, user_id: Str, was: Private<Field>?, now: Private<Field>?) -> Bool {
  if (was?.owner else user_id) == user_id and (now?.owner else user_id) == user_id { return true }
  (some(earlier), some(later)) = (was, now) else return false
  later.owner == earlier.owner
    and @drives_for(user_id, earlier.owner)
    and opened(later) == Field { ..opened(earlier), stage: opened(later).stage }
}

// The last load is taken or canceled in the same change, so the rules for loads say by whom.
fn may_move_stage(
  before: State,
  after: State,
  field_id: Str,
  is_boss: Bool,
  was: Stage,
  now: Stage,
) -> Bool {
  if was == now { return true }
  match (was, now) {
    (_, :ended_by_load(last)) =>
      before.status_of(field_id, last) is none and after.status_of(field_id, last) == :on_road
    (:ended_by_load(last), :cutting) if not is_boss =>
      before.status_of(field_id, last) == :on_road and after.status_of(field_id, last) == :canceled
    else => is_boss
  }
}

// `stored` is none for a load that isn't there yet.
fn State.may_handle(self, user_id: Str, field_id: Str, stored: Private<Load>?) -> Bool {
  crew_id = @fields.get(field_id)?.owner else return false
  is_own = if stored is some(row) { opened(row).taken_by == user_id } else { true }
  user_id == crew_id or (@drives_for(user_id, crew_id) and is_own)
}

// Whether a new load has the name or the split that's due, given every load before it. Only the
// load that finishes a field is split, and none is taken after that.
fn is_steered(before: State, after: State, field_id: Str, added: Load) -> Bool {
  if added.status is :weighed { return true }  // A missed ticket says what has already happened.

  (some(was), some(now)) =
    (before.fields.get(field_id), after.fields.get(field_id)) else return false
  if opened(was).is_finished() { return false }
  earlier = before.loads_for(private_rows.read_as(field_id))
  settled = before.settlements_for(private_rows.read_as(field_id))
  if opened(now).stage == :ended_by_load(added.number) {
    estimate = Weight.of(added.pounds()) else return false
    return added.portions == load.last_portions(opened(was), earlier, settled, estimate)
  }

  added.portions is [whole] and whole.share_id == load.next_share_id(opened(was), earlier, settled)
}

table may_become(was: load.Status, now: load.Status) -> Bool {
  :on_road or :weighed | :weighed or :canceled => true
  _                    | _                     => false
}

// Who took a load, and when, never changes. Its figures change only by a ticket, and any ticket but
// its first is marked as a correction.
fn is_changed_openly(was: Load, now: Load) -> Bool {
  if now == was { return true }
  if now.status is :canceled { return now == Load { ..was, status: :canceled } }
  is_corrected = was.is_corrected or was.status is :weighed
  now
    == Load { ..was, status: now.status, portions: now.portions, ticket: now.ticket, is_corrected }
}

fn is_correction(was: Private<Load>?, now: Private<Load>?) -> Bool {
  (some(earlier), some(later)) = (was, now) else return false
  opened(earlier).status is :weighed
    and opened(later).status is :weighed
    and opened(earlier) != opened(later)
}

// Whether a load's newest correction has what its ticket said, with who changed that and when.
fn is_recorded(
  before: State,
  after: State,
  field_id: Str,
  number: Int,
  user_id: Str,
  now: Moment,
) -> Bool {
  terms = before.fields.get(field_id) else return false
  replaced = before.loads.get((field_id, number)) else return false
  name = before.names.get(user_id) else return false
  order = before.correction_count(field_id, number) + 1
  kept = after.corrections.get((field_id, number, order)) else return false
  kept.owner == field_id
    and opened(kept) == correction.of(opened(terms), opened(replaced), name, now)
}

// Whether a field's tickets are all in, and a new settlement fits both of its owners' gaps.
fn State.is_owed(self, field_id: Str, added: Settlement) -> Bool {
  terms = opened(@fields.get(field_id) else return false)
  reader = private_rows.read_as(field_id)
  (hauled, earlier) = (@loads_for(reader), @settlements_for(reader))
  terms.is_finished()
    and hauled.all(it => it.status is not :on_road)
    and added.pounds <= load.gap(terms, hauled, earlier, added.debtor.share_id)
    and added.pounds <= -load.gap(terms, hauled, earlier, added.creditor.share_id)
}

fn State.has_all_owners(self, field_id: Str) -> Bool {
  hauled = @loads_for(private_rows.read_as(field_id))
  stored = @fields.get(field_id) else return hauled.is_empty()
  hauled.all(it => {
    it.status is :canceled or it.portions.all(portion => opened(stored).has_share(portion.share_id))
  })
}
