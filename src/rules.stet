// Lists the rules that every change to the saved data has to follow. Each subject's checks are in
// a file of rules/.
part of state

pub State is saved_state.Stored {
  keeps_members = true
  keeps_jobs = true
  staff_role = Role.staff.rank()  // The lowest rank for an export that takes `Staff`.

  // This runs after every change, whichever mutation, job or sign-up made it. If a rule is broken,
  // nothing is saved. Those with `proved require` are also proved for every mutation.
  //
  // That's why they're all listed in one function. A `proved require` in a helper would have to
  // hold for any two States at all, and not just for those that a mutation can lead to.
  fn rules(before: State, after: State, edit tx: saved_state.Tx) {
    // A new table won't compile until it's listed here. See whether it needs a rule.
    State {
      names: _,
      addresses: _,
      crews: _,
      drivers: _,
      hidden_crews: _,
      fields: _,
      loads: _,
      corrections: _,
      settlements: _,
    } = after

    // ## People and their crews, in rules/people.stet

    tx.guard_rule(
      "only staff can set someone else's name",
      only_own_name(before, after, tx.user_id, tx.role),
    )

    tx.guard_rule(
      "a person's address is the one that they sign in with",
      addresses_are_genuine(before, after, tx.members),
    )

    kept_only_own_crew =
      tx.keeps_rule("only its boss can change a crew", only_own_crew(before, after, tx.user_id))
    proved require kept_only_own_crew

    kept_boss_chooses_drivers = tx.keeps_rule(
      "the boss chooses the drivers, who may leave",
      boss_chooses_drivers(before, after, tx.user_id),
    )
    proved require kept_boss_chooses_drivers

    kept_only_own_hiding = tx.keeps_rule(
      "people hide crews only for themselves, and not their own",
      only_own_hiding(before, after, tx.user_id),
    )
    proved require kept_only_own_hiding

    // ## Fields, in rules/fields.stet

    kept_boss_sets_terms = tx.keeps_rule(
      "only the boss can change a field's terms",
      boss_sets_terms(before, after, tx.user_id),
    )
    proved require kept_boss_sets_terms

    kept_stage_follows_last_load = tx.keeps_rule(
      "a driver finishes or reopens a field only by its last load",
      stage_follows_last_load(before, after, tx.user_id),
    )
    proved require kept_stage_follows_last_load

    kept_canceling_reopens =
      tx.keeps_rule("canceling the last load reopens its field", canceling_reopens(before, after))
    proved require kept_canceling_reopens

    // ## Loads, in rules/loads.stet

    kept_crew_handles_loads = tx.keeps_rule(
      "only its driver or the boss can enter or change a load",
      crew_handles_loads(before, after, tx.user_id),
    )
    proved require kept_crew_handles_loads

    kept_boss_cancels_tickets = tx.keeps_rule(
      "only the boss can cancel a weighed load",
      boss_cancels_tickets(before, after, tx.user_id),
    )
    proved require kept_boss_cancels_tickets

    kept_missed_are_marked = tx.keeps_rule(
      "a load that's added already weighed is marked as missed",
      missed_are_marked(before, after),
    )
    proved require kept_missed_are_marked

    kept_loads_are_steered = tx.keeps_rule(
      "the next load goes to the owner who is furthest below",
      loads_are_steered(before, after),
    )
    proved require kept_loads_are_steered

    kept_loads_move_forward = tx.keeps_rule(
      "a load is never erased, or made an estimate again",
      loads_move_forward(before, after),
    )
    proved require kept_loads_move_forward

    kept_loads_change_openly =
      tx.keeps_rule("a load's record is never changed quietly", loads_change_openly(before, after))
    proved require kept_loads_change_openly

    tx.guard_rule("a ticket's number is used once in a field", numbers_used_once(before, after))

    tx.guard_rule(
      "every pound is under the name of one of the field's owners",
      pounds_have_owners(before, after),
    )

    // ## A driver who has a load out, in rules/loads_out.stet

    kept_none_entered_by_user = tx.keeps_rule(
      "a driver with a load on the road adds no other",
      none_entered_by_user(before, after, tx.user_id),
    )
    proved require kept_none_entered_by_user

    kept_none_for_same_driver = tx.keeps_rule(
      "no load is taken for a driver who has one on the road",
      none_for_same_driver(before, after),
    )
    proved require kept_none_for_same_driver

    kept_none_under_same_name = tx.keeps_rule(
      "a missed ticket waits for its driver's load",
      none_under_same_name(before, after),
    )
    proved require kept_none_under_same_name

    // ## Corrected tickets, in rules/corrections.stet

    kept_corrections_are_recorded = tx.keeps_rule(
      "a correction keeps the figures that it replaces",
      corrections_are_recorded(before, after, tx.user_id, tx.now),
    )
    proved require kept_corrections_are_recorded

    kept_earlier_figures_stand = tx.keeps_rule(
      "earlier figures are never lost, altered or made up",
      earlier_figures_stand(before, after),
    )
    proved require kept_earlier_figures_stand

    // ## Settlements, in rules/settlements.stet

    kept_boss_settles =
      tx.keeps_rule("only the boss settles a field", boss_settles(before, after, tx.user_id))
    proved require kept_boss_settles

    kept_settlements_stay_listed = tx.keeps_rule(
      "a settlement may be undone, but never edited or erased",
      settlements_stay_listed(before, after, tx.now),
    )
    proved require kept_settlements_stay_listed

    kept_parties_are_owners =
      tx.keeps_rule("a settlement is between its field's owners", parties_are_owners(before, after))
    proved require kept_parties_are_owners

    kept_only_owed_is_settled = tx.keeps_rule(
      "a settlement takes neither owner past their fair share",
      only_owed_is_settled(before, after),
    )
    proved require kept_only_owed_is_settled

    kept_carries_are_paired = tx.keeps_rule(
      "a carry counts in both of its fields or in neither",
      carries_are_paired(before, after),
    )
    proved require kept_carries_are_paired

    kept_settlements_outlast_edits = tx.keeps_rule(
      "a settlement keeps its field, its owners and a carry's crop",
      settlements_outlast_edits(before, after),
    )
    proved require kept_settlements_outlast_edits
  }
}

// The rules see every row. A claim in main.stet keeps anything else from calling this.
fn opened<T>(stored: Private<T>) -> read T {
  stored.read(private_rows.read_as(stored.owner)) else panic("that's its owner's reader")
}

fn State.status_of(self, field_id: Str, number: Int) -> load.Status? {
  opened(try @loads.get((field_id, number))).status
}

fn State.is_boss_of(self, user_id: Str, field_id: Str) -> Bool {
  @fields.get(field_id)?.owner == user_id
}
