// Why the search finds the closest recipes: it tries every strength of each pair of paints in both
// orders, and of each paint alone. It keeps the best of each pair, and then takes the closest few.
part of recipes

// Whether it has the look that these paints really make at its strengths.
spec fn Trial.is_real(self, ground: Color, under: Paint, over: Paint) -> Bool {
  first = Coat { paint: under, strength: @first }
  if @second is some(strength) {
    look_of(ground, first, Coat { paint: over, strength }) == some(@look)
  } else {
    under == over and lone_look_of(ground, first) == some(@look)
  }
}

// Whether they're real, and their strengths count up from 1 and 1 without skipping any.
spec fn are_in_turn(trials: [Trial], ground: Color, under: Paint, over: Paint) -> Bool {
  every at, trial in trials {
    trial.first == at / 100 + 1
      and trial.second == some(at % 100 + 1)
      and trial.is_real(ground, under, over)
  }
}

spec fn Choice.is_real(self, ground: Color, owned: [Paint]) -> Bool {
  @under < owned.size and @over < owned.size and @trial.is_real(ground, owned[@under], owned[@over])
}

spec fn Choice.is_for(self, one: Int, other: Int) -> Bool {
  (@under == one and @over == other) or (@under == other and @over == one)
}

// Whether they're every strength of one paint under every strength of another, and then, if it's
// the same paint, every strength of it alone.
spec fn are_exhaustive(
  choices: [Choice],
  ground: Color,
  owned: [Paint],
  under: Size,
  over: Size,
) -> Bool {
  under < owned.size
    and over < owned.size
    and choices.size == 100 * 100 + (if owned[under] == owned[over] { 100 } else { 0 })
    and every at, choice in choices {
      choice.under == under
        and choice.over == over
        and choice.is_real(ground, owned)
        and if at < 100 * 100 {
          choice.trial.first == at / 100 + 1 and choice.trial.second == some(at % 100 + 1)
        } else {
          choice.trial.first == at - 100 * 100 + 1 and choice.trial.second is none
        }
    }
}

spec fn Trial.holds_off(self, ground: Color, under: Paint, over: Paint, wanted: Oklab) -> Bool {
  is_unbeaten(@rank(wanted), ground, under, over, wanted)
}

spec fn Choice.is_best_of_its_pair(self, ground: Color, owned: [Paint], wanted: Oklab) -> Bool {
  @is_real(ground, owned)
    and @trial.holds_off(ground, owned[@under], owned[@over], wanted)
    and @trial.holds_off(ground, owned[@over], owned[@under], wanted)
}

proof fn best_tried_is_unbeaten(
  best: Trial,
  tried: [Choice],
  ground: Color,
  owned: [Paint],
  under: Size,
  over: Size,
  wanted: Oklab,
) {
  require under < owned.size and over < owned.size
  require are_exhaustive(tried, ground, owned, under, over)
  require every choice in tried { best.rank(wanted) <= choice.trial.rank(wanted) }
  claim best.holds_off(ground, owned[under], owned[over], wanted)

  prove every first: Strength, second: Strength {
    look_of(
      ground,
      Coat { paint: owned[under], strength: first },
      Coat { paint: owned[over], strength: second },
    ) is some(rival) and best.rank(wanted) <= (rival.squared_distance(wanted), first + second, 2)
  } by {
    trial = tried[100 * (first - 1) + second - 1].trial
    prove trial.first == first and trial.second == some(second)
  }

  if owned[under] == owned[over] {
    prove every strength: Strength {
      lone_look_of(ground, Coat { paint: owned[under], strength }) is some(rival)
        and best.rank(wanted) <= (rival.squared_distance(wanted), strength, 1)
    } by {
      trial = tried[100 * 100 + strength - 1].trial
      prove trial.first == strength and trial.second is none
    }
  }
}

// Whether it lists each pair of positions once, with the lower first, up to but not including the
// pair of `one` and `other`.
spec fn are_pairs_before(pairs: [(Size, Size)], one: Int, other: Int, count: Int) -> Bool {
  (every pair in pairs { pair.0 <= pair.1 < count and (pair.0, pair.1) < (one, other) })
    and (every low in 0..count {
      every high in low..count {
        if (low, high) < (one, other) {
          any pair in pairs { pair.0 == low and pair.1 == high }
        }
      }
    })
    and every later in 0..pairs.size {
      every earlier in 0..later { pairs[earlier] != pairs[later] }
    }
}

spec fn are_different_pairs(choices: [Choice]) -> Bool {
  every one in 0..choices.size {
    every other in 0..choices.size {
      if one != other {
        not choices[one].is_for(choices[other].under, choices[other].over)
      }
    }
  }
}

// Whether each of the few is among `all`, and only the ones before it can rank better.
spec fn are_closest_of(few: [Choice], all: [Choice], wanted: Oklab) -> Bool {
  every place, choice in few {
    all.has(choice) and every rival in all {
      few[..place].has(rival) or choice.trial.rank(wanted) <= rival.trial.rank(wanted)
    }
  }
}

// What `Suggestion` claims of recipes, said of the choices that they're made from.
spec fn are_winners(choices: [Choice], ground: Color, owned: [Paint], wanted: Oklab) -> Bool {
  choices.size == min(owned.size * (owned.size + 1) / 2, 3)
    and are_different_pairs(choices)
    and every place, choice in choices {
      choice.is_real(ground, owned) and every under in 0..owned.size {
        every over in 0..owned.size {
          choice.trial.holds_off(ground, owned[under], owned[over], wanted)
            or any earlier in 0..place { choices[earlier].is_for(under, over) }
        }
      }
    }
}

proof fn better_is_unbeaten_too(
  better: Trial,
  worse: Trial,
  ground: Color,
  under: Paint,
  over: Paint,
  wanted: Oklab,
) {
  claim if better.rank(wanted) <= worse.rank(wanted)
      and worse.holds_off(ground, under, over, wanted) {
    better.holds_off(ground, under, over, wanted)
  }
}

proof fn closest_of_every_pair_win(
  few: [Choice],
  all: [Choice],
  pairs: [(Size, Size)],
  ground: Color,
  owned: [Paint],
  wanted: Oklab,
) {
  require are_pairs_before(pairs, owned.size, 0, owned.size) and all.size == pairs.size
  require every at, rival in all {
    rival.is_for(pairs[at].0, pairs[at].1) and rival.is_best_of_its_pair(ground, owned, wanted)
  }

  require few.size == min(owned.size * (owned.size + 1) / 2, 3)
  require are_different_pairs(few) and are_closest_of(few, all, wanted)
  claim are_winners(few, ground, owned, wanted)

  prove every place, choice in few {
    every under in 0..owned.size {
      every over in 0..owned.size {
        choice.trial.holds_off(ground, owned[under], owned[over], wanted)
          or any earlier in 0..place { few[earlier].is_for(under, over) }
      }
    }
  } by {
    (low, high) = (min(under, over), max(under, over))
    prove any pair in pairs { pair.0 == low and pair.1 == high }
    if pairs.find_where(pair => pair.0 == low and pair.1 == high) is some(at) {
      prove all[at].is_for(under, over)
        and all[at].trial.holds_off(ground, owned[under], owned[over], wanted)
      better_is_unbeaten_too(choice.trial, all[at].trial, ground, owned[under], owned[over], wanted)
    }
  }
}

// Whether each recipe has its choice's paints and strengths.
spec fn follow(recipes: [Recipe], choices: [Choice], owned: [Paint]) -> Bool {
  recipes.size == choices.size and every at, choice in choices {
    coats = recipes[at].coats
    coats.size == (if choice.trial.second is none { 1 } else { 2 })
      and owned.get(choice.under) == some(coats[0].paint)
      and coats[0].strength == choice.trial.first
      and if choice.trial.second is some(second) {
        owned.get(choice.over) == some(coats[1].paint) and coats[1].strength == second
      }
  }
}

spec fn has_look(color: Color, look: Oklab) -> Bool { plain_look_of(color) == some(look) }

// What `Suggestion` claims of its recipes, besides how they're made.
spec fn are_the_best(recipes: [Recipe], ground: Color, owned: [Paint], wanted: Oklab) -> Bool {
  are_enough(recipes, owned.size)
    and are_closest(recipes, ground, owned, wanted)
    and (if recipes.first() is some(best) { best.is_worth_laying(ground, owned, wanted) })
    and if has_no_repeats(owned) { use_different_pairs(recipes) }
}

proof fn bare_ground_is_the_best(
  recipes: [Recipe],
  bare: Oklab,
  choices: [Choice],
  ground: Color,
  owned: [Paint],
  wanted: Oklab,
) {
  require are_winners(choices, ground, owned, wanted) and has_look(ground, bare)
  require recipes is [only] and only.coats.is_empty() and only.color == ground
  require choices.first() is some(best)
    and bare.squared_distance(wanted) <= best.trial.look.squared_distance(wanted)
  claim are_the_best(recipes, ground, owned, wanted)

  prove every under in owned {
    every over in owned { choices[0].trial.holds_off(ground, under, over, wanted) }
  }

  // The bare ground is as close as that choice, and takes less paint.
  prove recipes[0].rank(bare, wanted) <= choices[0].trial.rank(wanted)
  prove every under in owned {
    every over in owned { recipes[0].holds_off(ground, under, over, wanted) }
  }
}

proof fn followers_are_the_closest(
  recipes: [Recipe],
  choices: [Choice],
  ground: Color,
  owned: [Paint],
  wanted: Oklab,
) {
  require are_winners(choices, ground, owned, wanted) and follow(recipes, choices, owned)
  require every recipe in recipes { is_made_by(recipe.color, ground, recipe.coats) }
  claim every at, recipe in recipes { has_look(recipe.color, choices[at].trial.look) }
  claim are_closest(recipes, ground, owned, wanted)
  claim if has_no_repeats(owned) { use_different_pairs(recipes) }

  prove every at, recipe in recipes { plain_look_of(recipe.color) == some(choices[at].trial.look) }

  prove every at, recipe in recipes {
    recipe.rank(choices[at].trial.look, wanted) == choices[at].trial.rank(wanted)
  }

  prove every at, recipe in recipes {
    recipe.coats.first() is some(under)
      and recipe.coats.last() is some(over)
      and under.paint == owned[choices[at].under]
      and over.paint == owned[choices[at].over]
  }

  prove every at, choice in choices {
    every one in 0..owned.size {
      every other in 0..owned.size {
        if choice.is_for(one, other) { recipes[at].is_made_of(owned[one], owned[other]) }
      }
    }
  }
}

proof fn winners_make_the_best_recipes(
  recipes: [Recipe],
  bare: Oklab,
  choices: [Choice],
  ground: Color,
  owned: [Paint],
  wanted: Oklab,
) {
  require are_winners(choices, ground, owned, wanted) and has_look(ground, bare)
  require follow(recipes, choices, owned)
  require every recipe in recipes { is_made_by(recipe.color, ground, recipe.coats) }
  require if choices.first() is some(best) {
    best.trial.look.squared_distance(wanted) < bare.squared_distance(wanted)
  }

  claim are_the_best(recipes, ground, owned, wanted)

  followers_are_the_closest(recipes, choices, ground, owned, wanted)
  if choices.first() is some(best) {
    prove every paint in owned { best.trial.holds_off(ground, paint, paint, wanted) }
    prove recipes[0].is_worth_laying(ground, owned, wanted)
  }
}
