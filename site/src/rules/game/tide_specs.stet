// The rules that `Game.pass_tide` claims to keep, in full and in the same order. Each is about a
// game before and after the call.
part of game

spec fn does_not_shrink(before: Game, after: Game, who: Who) -> Bool {
  after.shrimp(who).stage.width >= before.shrimp(who).stage.width
}

spec fn brings_on_no_molt(before: Game, after: Game, who: Who) -> Bool {
  if after.shrimp(who).is_molt_due { before.shrimp(who).is_molt_due }
}

// The only doors that a shrimp outgrows are those that were listed for the molt that it ate for.
spec fn closes_just_the_doors_listed(before: Game, after: Game, who: Who) -> Bool {
  (was, now) = (before.shrimp(who), after.shrimp(who))
  every door: Door {
    (fits(was.stage, door) and not fits(now.stage, door))
      == (was.is_molt_due and not now.is_molt_due and doors_outgrown_next(was.stage).has(door))
  }
}

// Each tide brings a shrimp that's outside, or at work, one nearer to being home and free.
spec fn brings_an_errand_nearer_its_end(before: Game, after: Game, who: Who) -> Bool {
  was = before.shrimp(who)
  if before.is_running() and was.activity is not :idle | :resting {
    after.shrimp(who).tides_to_go() == was.tides_to_go() - 1
  }
}

// So two rests can't idle the years away.
spec fn rests_only_while_its_partner_works(before: Game, after: Game, who: Who) -> Bool {
  if before.is_running() and after.shrimp(who).activity == :resting {
    after.shrimp(who.partner()).activity is not :idle | :resting
  }
}

// When the crab takes a door, an adult that was resting can shoo it at once, unless its partner has
// a molt yet to pay for. Then they'll both be asked before they can settle.
spec fn lets_a_resting_adult_shoo(before: Game, after: Game, who: Who) -> Bool {
  was = before.shrimp(who)
  if was.stage == :adult and was.activity == :resting and brings_the_crab(before, after) {
    after.accepts(who, :shoo) or after.shrimp(who.partner()).coming_stage() != :adult
  }
}

// Nothing else but a molt cuts a rest short. Old saves have their orders at the tides that this
// gives.
spec fn ends_a_rest_only_for_a_reason(before: Game, after: Game, who: Who) -> Bool {
  (was, partner) = (before.shrimp(who), after.shrimp(who.partner()))
  if was.activity == :resting and after.shrimp(who).activity != :resting {
    was.is_molt_due
      or partner.is_idle()
      or (was.stage == :adult
        and partner.coming_stage() == :adult
        and brings_the_crab(before, after))
  }
}

spec fn brings_the_crab(before: Game, after: Game) -> Bool {
  any door: Door {
    before.visit_to(door) == :coming and after.visit_to(door) == :sitting
  }
}

// A door is plugged just when the crab is still sitting in it as its year or their youth ends, and
// then it stays plugged.
spec fn plugs_just_when_due(before: Game, after: Game, door: Door) -> Bool {
  (after.visit_to(door) == :plugged)
    == (before.visit_to(door) == :plugged
      or (before.visit_to(door) == :sitting and after.year() > before.year())
      or (after.is_settled() and after.is_shut(door) and after.crab.will_keep(door)))
}
