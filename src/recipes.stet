// Finds the two washes that come closest to each target color.
part proofs/recipes

import colors { Color }
import parallel
import ./difference { Oklab }
import ./pigment
import ./sheet { Paint, Sheet, Target }

const recipes_per_target = 3

pub type Strength = Int where 1 <= it <= 100

// An even wash of one paint.
pub data Coat { paint: Paint, strength: Strength }

pub type Recipe {
  pub readonly first: Coat,
  pub readonly second: Coat,  // Laid over the first, once that's dry.
  pub readonly target: Color,
  pub readonly color: Color,  // What the two make on the paper.
  pub readonly miss: Size,    // In tenths of a point.
}
  claim @first.paint.is_owned and @second.paint.is_owned
  claim @miss == difference.tenths_apart(@color, @target)

// The closest recipe comes first, and each is for a different pair of paints.
pub data Suggestion { target: Target, recipes: List<Recipe> }

fn layer_of(paint: Paint, strength: Strength) -> pigment.Layer {
  paint.pigment().layer(F64(strength) / 100)
}

// The color that some coats make on the paper, laid in this order.
pub fn color_on(paper: Color, coats: [Coat]) -> Color {
  claim if coats is [first, second] { result == two_washes(paper, first, second) }

  var light = pigment.reflectance_of(paper)
  spec bare = light
  for at, coat in coats {
    invariant if at == 0 { identical(light, bare) }
    invariant if at == 1 { identical(light, coated(bare, coats[0])) }
    invariant if at == 2 { identical(light, coated(coated(bare, coats[0]), coats[1])) }

    light = layer_of(coat.paint, coat.strength).over(light)
  }

  pigment.color_of(light)
}

fn Recipe.new(paper: Color, take first: Coat, take second: Coat, target: Color) -> Recipe {
  proved require first.paint.is_owned and second.paint.is_owned

  color = color_on(paper, [first, second])
  Recipe { first, second, target, color, miss: difference.tenths_apart(color, target) }
}

data Trial { first: Strength, second: Strength, look: Oklab }

// A lower rank is better. Of two that are equally close, the one that uses less paint wins.
fn Trial.rank(self, wanted: Oklab) -> (Int, Int) {
  (@look.squared_distance(wanted), @first + @second)
}

// Every strength of one paint under every strength of another.
fn trials_of(paper: Color, first: Paint, second: Paint) -> List<Trial> {
  claim result.size == 100 * 100 and are_in_turn(result, paper, first, second)

  bare = pigment.reflectance_of(paper)
  glazes = List.filled_by(100, at => layer_of(second, at + 1))
  var trials = List<Trial>()
  for strength in 1..=100 {
    invariant trials.size == 100 * (strength - 1) and are_in_turn(trials, paper, first, second)

    ground = layer_of(first, strength).over(bare)
    for at, glaze in glazes {
      look = Oklab(pigment.color_of(glaze.over(ground)))
      trial = Trial { first: strength, second: at + 1, look }
      prove trial.is_real(paper, first, second)
      trials.push(trial)
    }
  }

  trials
}

// A trial, and the positions of its two paints among those that she owns.
data Choice { under: Size, over: Size, trial: Trial }

fn choices_of(paper: Color, owned: [Paint], under: Size, over: Size) -> List<Choice> {
  proved require under < owned.size and over < owned.size
  claim are_exhaustive(result, paper, owned, under, over)

  trials_of(paper, owned[under], owned[over]).map(trial => Choice { under, over, trial })
}

fn closest(choices: [Choice], wanted: Oklab) -> Choice {
  claim choices.has(result)
  claim every choice in choices { result.trial.rank(wanted) <= choice.trial.rank(wanted) }

  choices.min_by(choice => choice.trial.rank(wanted)) else panic("there are trials")
}

// The best that two paints can do, in either order, for each wanted color. The trials are most of
// the work, so all the targets share them.
fn best_choices(
  paper: Color,
  owned: [Paint],
  one: Size,
  other: Size,
  wanted: [Oklab],
) -> List<Choice> {
  proved require one < owned.size and other < owned.size
  claim result.size == wanted.size
  claim every at, choice in result {
    choice.is_for(one, other) and choice.is_best_of_its_pair(paper, owned, wanted[at])
  }

  choices = choices_of(paper, owned, one, other) + choices_of(paper, owned, other, one)
  best = wanted.map(look => closest(choices, look))
  prove every at, choice in best {
    choice.is_for(one, other) and choice.is_best_of_its_pair(paper, owned, wanted[at])
  } by {
    best_tried_is_unbeaten(choice.trial, choices[..100 * 100], paper, owned, one, other, wanted[at])
    best_tried_is_unbeaten(choice.trial, choices[100 * 100..], paper, owned, other, one, wanted[at])
  }

  best
}

// Each way to pick two of this many paints, which may be the same one.
fn pairs_of(count: Size) -> List<(Size, Size)> {
  claim 2 * result.size == count * (count + 1)
  claim are_pairs_before(result, count, 0, count)

  var pairs = List<(Size, Size)>()
  for one in 0..count {
    invariant 2 * pairs.size == one * (2 * count - one + 1)

    for other in one..count {
      invariant are_pairs_before(pairs, one, other, count)

      pairs.push((one, other))
    }
  }

  pairs
}

fn closest_few(take all: List<Choice>, wanted: Oklab) -> List<Choice> {
  proved require are_different_pairs(all)
  claim result.size == min((old all).size, recipes_per_target) and are_different_pairs(result)
  claim are_closest_of(result, old all, wanted)

  var choices = all
  choices.sort_by(choice => choice.trial.rank(wanted))
  choices.truncate(recipes_per_target)
  choices
}

// For each wanted color, the choices of the few pairs of paints that come closest, in order.
fn search(paper: Color, owned: [Paint], wanted: [Oklab]) -> List<List<Choice>> {
  claim result.size == wanted.size
  claim every at, choices in result { are_winners(choices, paper, owned, wanted[at]) }

  if wanted.is_empty() { return [] }

  pairs = pairs_of(owned.size)
  by_pair = parallel.filled_by(
    pairs.size,
    at => best_choices(paper, owned, pairs[at].0, pairs[at].1, wanted),
  )
  prove every place, best in by_pair {
    best.size == wanted.size and every at, choice in best {
      choice.is_for(pairs[place].0, pairs[place].1)
        and choice.is_best_of_its_pair(paper, owned, wanted[at])
    }
  }

  found = List.filled_by(wanted.size, at => closest_few(by_pair.map(best => best[at]), wanted[at]))
  prove every at, few in found { are_winners(few, paper, owned, wanted[at]) } by {
    closest_of_every_pair_win(few, by_pair.map(best => best[at]), pairs, paper, owned, wanted[at])
  }

  found
}

fn suggestion_for(target: Target, paper: Color, owned: [Paint], choices: [Choice]) -> Suggestion {
  proved require every paint in owned { paint.is_owned }
  claim answers(result, target, paper, owned)
  claim follow(result.recipes, choices, owned)

  var recipes = List<Recipe>()
  for at, choice in choices {
    invariant follow(recipes, choices[..at], owned)

    first = Coat { paint: owned[choice.under], strength: choice.trial.first }
    second = Coat { paint: owned[choice.over], strength: choice.trial.second }
    recipes.push(Recipe(paper, first, second, target.color))
  }

  Suggestion { target, recipes }
}

pub fn suggest(sheet: Sheet) -> List<Suggestion> {
  // Each target gets recipes that are made from the sheet's own paints, have the color that their
  // two washes make on the sheet's paper, and were measured against that target.
  claim result.size == sheet.targets.size
  claim every at, suggestion in result {
    answers(suggestion, sheet.targets[at], sheet.paper.color, sheet.paints)
  }

  // There's a recipe for each pair of her paints, up to three. So one paint is enough for one.
  spec hers = sheet.paints.filter(paint => paint.is_owned)
  claim every suggestion in result {
    suggestion.recipes.size == min(hers.size * (hers.size + 1) / 2, 3)
  }

  // The first recipe is the closest that there is, and each later one is the closest that has a
  // different pair of paints.
  spec looks = sheet.targets.map(target => Oklab(target.color))
  claim every at, suggestion in result {
    are_closest(suggestion.recipes, sheet.paper.color, hers, looks[at])
  }

  // She never lays a wash for nothing: she couldn't have come closer with one, or with none.
  claim every at, suggestion in result {
    if suggestion.recipes.first() is some(best) {
      is_as_close_as_fewer_washes(best.color, sheet.paper.color, hers, looks[at])
    }
  }

  claim if has_no_repeats(sheet.paints) {
    every suggestion in result { use_different_pairs(suggestion.recipes) }
  }

  paper = sheet.paper.color
  owned = sheet.paints.filter(paint => paint.is_owned)
  wanted = sheet.targets.map(target => Oklab(target.color))
  found = search(paper, owned, wanted)
  var suggestions = List<Suggestion>()
  for at, target in sheet.targets {
    invariant suggestions.size == at
    invariant every done, suggestion in suggestions {
      answers(suggestion, sheet.targets[done], paper, sheet.paints)
        and follow(suggestion.recipes, found[done], owned)
    }

    suggestions.push(suggestion_for(target, paper, owned, found[at]))
  }

  prove if has_no_repeats(sheet.paints) { has_no_repeats(owned) }
  prove every at, suggestion in suggestions {
    are_closest(suggestion.recipes, paper, owned, wanted[at])
      and if has_no_repeats(owned) { use_different_pairs(suggestion.recipes) }
  } by {
    winners_make_the_closest_recipes(suggestion.recipes, found[at], paper, owned, wanted[at])
  }

  suggestions
}

// The rest of this file is the terms of those claims. No code runs it, and it's kept apart from
// `color_on` and the search so that a slip in them can't change the claims too.

fn coated(ground: pigment.Reflectance, coat: Coat) -> pigment.Reflectance {
  coat.paint.pigment().layer(F64(coat.strength) / 100).over(ground)
}

// The color of one even wash over another on the paper.
fn two_washes(paper: Color, first: Coat, second: Coat) -> Color {
  pigment.color_of(coated(coated(pigment.reflectance_of(paper), first), second))
}

fn one_wash(paper: Color, coat: Coat) -> Color {
  pigment.color_of(coated(pigment.reflectance_of(paper), coat))
}

// It's optional because a proof takes it to be none if the floating-point arithmetic panics.
fn look_of(paper: Color, first: Coat, second: Coat) -> Oklab? {
  Oklab(two_washes(paper, first, second))
}

spec fn answers(suggestion: Suggestion, target: Target, paper: Color, paints: [Paint]) -> Bool {
  suggestion.target == target and every recipe in suggestion.recipes {
    recipe.target == target.color
      and recipe.color == two_washes(paper, recipe.first, recipe.second)
      and paints.has(recipe.first.paint)
      and paints.has(recipe.second.paint)
  }
}

// Whether one paint under another comes no closer than `look` at any strengths, nor as close with
// strengths that add up to less than `used`.
spec fn is_unbeaten(
  look: Oklab,
  used: Int,
  paper: Color,
  under: Paint,
  over: Paint,
  wanted: Oklab,
) -> Bool {
  every first: Strength, second: Strength {
    look_of(paper, Coat { paint: under, strength: first }, Coat { paint: over, strength: second })
        is some(rival)
      and (look.squared_distance(wanted), used) <= (rival.squared_distance(wanted), first + second)
  }
}

spec fn Recipe.holds_off(self, paper: Color, under: Paint, over: Paint, wanted: Oklab) -> Bool {
  look_of(paper, @first, @second) is some(look)
    and is_unbeaten(look, @first.strength + @second.strength, paper, under, over, wanted)
}

spec fn Recipe.is_made_of(self, one: Paint, other: Paint) -> Bool {
  (@first.paint == one and @second.paint == other)
    or (@first.paint == other and @second.paint == one)
}

// No two washes of these paints beat a recipe, unless an earlier recipe has those two paints.
spec fn are_closest(recipes: [Recipe], paper: Color, paints: [Paint], wanted: Oklab) -> Bool {
  every place, recipe in recipes {
    every under in paints {
      every over in paints {
        recipe.holds_off(paper, under, over, wanted)
          or any earlier in 0..place { recipes[earlier].is_made_of(under, over) }
      }
    }
  }
}

spec fn is_as_close(color: Color, rival: Color, wanted: Oklab) -> Bool {
  Oklab(color).squared_distance(wanted) <= Oklab(rival).squared_distance(wanted)
}

spec fn is_as_close_as_fewer_washes(
  color: Color,
  paper: Color,
  paints: [Paint],
  wanted: Oklab,
) -> Bool {
  is_as_close(color, paper, wanted) and every paint in paints {
    every strength: Strength {
      is_as_close(color, one_wash(paper, Coat { paint, strength }), wanted)
    }
  }
}

spec fn has_no_repeats(paints: [Paint]) -> Bool {
  every later in 0..paints.size {
    every earlier in 0..later { paints[earlier] != paints[later] }
  }
}

spec fn use_different_pairs(recipes: [Recipe]) -> Bool {
  every later, recipe in recipes {
    every earlier in 0..later {
      not recipes[earlier].is_made_of(recipe.first.paint, recipe.second.paint)
    }
  }
}
