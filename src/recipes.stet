// Finds the washes, two at most, that come closest to each target color. They're laid on an even
// color, the ground, which is the paper's unless something has been painted there.
part proofs/recipes

import colors { Color }
import parallel
import ./difference { Oklab }
import ./pigment
import ./sheet { Paint, RecipeNumber, Target, recipes_per_target }

pub type Strength = Int where 1 <= it <= 100

// An even wash of one paint.
pub data Coat { paint: Paint, strength: Strength }

pub type Recipe {
  // Each is laid once the last is dry. With none, the ground is bare.
  pub readonly coats: List<Coat>,
  pub readonly target: Color,
  pub readonly color: Color,  // What they make on the ground.
  pub readonly miss: Size,    // In tenths of a point.
}
  claim @coats.size <= 2 and every coat in @coats { coat.paint.is_owned }
  claim @miss == difference.tenths_apart(@color, @target)

// A passage's real average once a glaze has dried, and how far that is from the target.
pub type AsPainted {
  pub readonly recipe: RecipeNumber,
  pub readonly target: Color,
  pub readonly color: Color,
  pub readonly miss: Size,  // In tenths of a point.
}
  claim @miss == difference.tenths_apart(@color, @target)

pub fn AsPainted.new(recipe: RecipeNumber, color: Color, target: Color) -> AsPainted {
  AsPainted { recipe, target, color, miss: difference.tenths_apart(color, target) }
}

// The closest recipe comes first, and each is for a different pair of paints. One wash counts as
// its paint paired with itself. The bare ground is only ever listed alone.
pub type Suggestion {
  pub readonly target: Target,
  pub readonly ground: Color,
  pub readonly recipes: List<Recipe>,
  pub readonly owned: ProofOnly<List<Paint>>,  // The paints that were tried.
  pub as_painted: AsPainted? = none,
}
  // The recipes are made from those paints, have the color that their washes make on the ground,
  // and were measured against the target.
  claim every recipe in @recipes { recipe.answers(@target.color, @ground, @owned) }
  claim are_enough(@recipes, @owned.size)

  // The first recipe is the closest that there is, and each later one is the closest that has a
  // different pair of paints.
  claim plain_look_of(@target.color) is some(wanted)
    and are_closest(@recipes, @ground, @owned, wanted)
  claim if has_no_repeats(@owned) { use_different_pairs(@recipes) }

  // She never lays a wash for nothing. She couldn't have come closer with one, or as close with
  // none.
  claim if @recipes.first() is some(best) {
    plain_look_of(@target.color) is some(wanted) and best.is_worth_laying(@ground, @owned, wanted)
  }

fn layer_of(paint: Paint, strength: Strength) -> pigment.Layer {
  paint.pigment().layer(F64(strength) / 100)
}

// The color that some coats make on the ground, laid in this order.
pub fn color_on(ground: Color, coats: [Coat]) -> Color {
  claim if coats.size <= 2 { is_made_by(result, ground, coats) }

  if coats.is_empty() { return ground }

  var light = pigment.reflectance_of(ground)
  spec bare = light
  for at, coat in coats {
    invariant if at == 0 { identical(light, bare) }
    invariant if at == 1 { identical(light, coated(bare, coats[0])) }
    invariant if at == 2 { identical(light, coated(coated(bare, coats[0]), coats[1])) }

    light = layer_of(coat.paint, coat.strength).over(light)
  }

  pigment.color_of(light)
}

fn Recipe.new(ground: Color, take coats: List<Coat>, target: Color) -> Recipe {
  proved require coats.size <= 2 and every coat in coats { coat.paint.is_owned }

  color = color_on(ground, coats)
  Recipe { coats, target, color, miss: difference.tenths_apart(color, target) }
}

data Trial { first: Strength, second: Strength?, look: Oklab }

// The squared distance, the total strength and the number of washes. A lower rank is better, so of
// two that are equally close, the one with less paint wins, and then the one with fewer washes.
type Rank = (Int, Int, Int)

fn Trial.rank(self, wanted: Oklab) -> Rank {
  distance = @look.squared_distance(wanted)
  if @second is some(second) { (distance, @first + second, 2) } else { (distance, @first, 1) }
}

// Every strength of one paint under every strength of another.
fn trials_of(ground: Color, first: Paint, second: Paint) -> List<Trial> {
  claim result.size == 100 * 100 and are_in_turn(result, ground, first, second)

  bare = pigment.reflectance_of(ground)
  second_layers = List.filled_by(100, at => layer_of(second, at + 1))
  var trials = List<Trial>()
  for strength in 1..=100 {
    invariant trials.size == 100 * (strength - 1) and are_in_turn(trials, ground, first, second)

    beneath = layer_of(first, strength).over(bare)
    for at, layer in second_layers {
      look = Oklab(pigment.color_of(layer.over(beneath)))
      trial = Trial { first: strength, second: at + 1, look }
      prove trial.is_real(ground, first, second)
      trials.push(trial)
    }
  }

  trials
}

// Every strength of a paint, as one wash.
fn lone_trials_of(ground: Color, paint: Paint) -> List<Trial> {
  claim result.size == 100 and every at, trial in result {
    trial.first == at + 1 and trial.second is none and trial.is_real(ground, paint, paint)
  }

  bare = pigment.reflectance_of(ground)
  var trials = List<Trial>()
  for strength in 1..=100 {
    look = Oklab(pigment.color_of(layer_of(paint, strength).over(bare)))
    trial = Trial { first: strength, second: none, look }
    prove trial.is_real(ground, paint, paint)
    trials.push(trial)
  }

  trials
}

// A trial, and the positions of its two paints among those that she owns.
data Choice { under: Size, over: Size, trial: Trial }

// A paint that's paired with itself may also be laid just once.
fn choices_of(ground: Color, owned: [Paint], under: Size, over: Size) -> List<Choice> {
  proved require under < owned.size and over < owned.size
  claim are_exhaustive(result, ground, owned, under, over)

  var trials = trials_of(ground, owned[under], owned[over])
  if owned[under] == owned[over] { trials.append(lone_trials_of(ground, owned[under])) }
  trials.map(trial => Choice { under, over, trial })
}

fn closest(choices: [Choice], wanted: Oklab) -> Choice {
  claim choices.has(result)
  claim every choice in choices { result.trial.rank(wanted) <= choice.trial.rank(wanted) }

  choices.min_by(choice => choice.trial.rank(wanted)) else panic("there are trials")
}

// The best that two paints can do, in either order, for each wanted color. The trials are most of
// the work, so all the targets share them.
fn best_choices(
  ground: Color,
  owned: [Paint],
  one: Size,
  other: Size,
  wanted: [Oklab],
) -> List<Choice> {
  proved require one < owned.size and other < owned.size
  claim result.size == wanted.size
  claim every at, choice in result {
    choice.is_for(one, other) and choice.is_best_of_its_pair(ground, owned, wanted[at])
  }

  choices = choices_of(ground, owned, one, other) + choices_of(ground, owned, other, one)
  best = wanted.map(look => closest(choices, look))
  prove every at, choice in best {
    choice.is_for(one, other) and choice.is_best_of_its_pair(ground, owned, wanted[at])
  } by {
    best_tried_is_unbeaten(
      choice.trial,
      choices[..choices.size / 2],
      ground,
      owned,
      one,
      other,
      wanted[at],
    )
    best_tried_is_unbeaten(
      choice.trial,
      choices[choices.size / 2..],
      ground,
      owned,
      other,
      one,
      wanted[at],
    )
  }

  best
}

// Each way to pick two of this many paints, which may be the same one.
fn pairs_of(count: Size) -> List<(Size, Size)> {
  claim 2 * result.size == count * (count + 1)
  claim are_pairs_before(result, count, 0, count)

  var pairs = List<(Size, Size)>()
  for one in 0..count {
    invariant 2 * pairs.size == one * (2 * count - one + 1)

    for other in one..count {
      invariant are_pairs_before(pairs, one, other, count)

      pairs.push((one, other))
    }
  }

  pairs
}

fn closest_few(take all: List<Choice>, wanted: Oklab) -> List<Choice> {
  proved require are_different_pairs(all)
  claim result.size == min((old all).size, recipes_per_target) and are_different_pairs(result)
  claim are_closest_of(result, old all, wanted)

  var choices = all
  choices.sort_by(choice => choice.trial.rank(wanted))
  choices.truncate(recipes_per_target)
  choices
}

// For each wanted color, the choices of the few pairs of paints that come closest, in order.
fn search(ground: Color, owned: [Paint], wanted: [Oklab]) -> List<List<Choice>> {
  claim result.size == wanted.size
  claim every at, choices in result { are_winners(choices, ground, owned, wanted[at]) }

  if wanted.is_empty() { return [] }

  pairs = pairs_of(owned.size)
  by_pair = parallel.filled_by(
    pairs.size,
    at => best_choices(ground, owned, pairs[at].0, pairs[at].1, wanted),
  )
  prove every place, best in by_pair {
    best.size == wanted.size and every at, choice in best {
      choice.is_for(pairs[place].0, pairs[place].1)
        and choice.is_best_of_its_pair(ground, owned, wanted[at])
    }
  }

  found = List.filled_by(wanted.size, at => closest_few(by_pair.map(best => best[at]), wanted[at]))
  prove every at, few in found { are_winners(few, ground, owned, wanted[at]) } by {
    closest_of_every_pair_win(few, by_pair.map(best => best[at]), pairs, ground, owned, wanted[at])
  }

  found
}

fn recipes_for(
  target: Color,
  wanted: Oklab,
  ground: Color,
  owned: [Paint],
  choices: [Choice],
) -> List<Recipe> {
  proved require every paint in owned { paint.is_owned }
  proved require are_winners(choices, ground, owned, wanted)
  claim every recipe in result { recipe.answers(target, ground, owned) }
  claim are_the_best(result, ground, owned, wanted)

  // The bare ground wins a tie, since it takes no paint.
  bare = Oklab(ground)
  if choices.first() is some(best)
      and bare.squared_distance(wanted) <= best.trial.look.squared_distance(wanted) {
    recipe = Recipe(ground, [], target)
    proof bare_ground_is_the_best([recipe], bare, choices, ground, owned, wanted)
    return [recipe]
  }

  var recipes = List<Recipe>()
  for choice in choices {
    var coats: List<Coat> = [Coat { paint: owned[choice.under], strength: choice.trial.first }]
    if choice.trial.second is some(strength) {
      coats.push(Coat { paint: owned[choice.over], strength })
    }

    recipes.push(Recipe(ground, coats, target))
  }

  proof winners_make_the_best_recipes(recipes, bare, choices, ground, owned, wanted)
  recipes
}

pub fn suggest(ground: Color, paints: [Paint], targets: [Target]) -> List<Suggestion> {
  // Each target gets recipes over this ground, from all of the paints that she owns and no others.
  claim result.size == targets.size
  claim every at, suggestion in result {
    identical(suggestion.target, targets[at])
      and suggestion.ground == ground
      and suggestion.owned == paints.filter(paint => paint.is_owned)
      and suggestion.as_painted is none
  }

  claim if has_no_repeats(paints) {
    every suggestion in result { use_different_pairs(suggestion.recipes) }
  }

  owned = paints.filter(paint => paint.is_owned)
  wanted = targets.map(target => Oklab(target.color))
  found = search(ground, owned, wanted)
  prove if has_no_repeats(paints) { has_no_repeats(owned) }
  var suggestions = List<Suggestion>()
  for at, target in targets {
    invariant suggestions.size == at

    recipes = recipes_for(target.color, wanted[at], ground, owned, found[at])
    prove has_look(target.color, wanted[at])
    suggestions.push(Suggestion { target, ground, recipes, owned: proof_only(owned) })
  }

  suggestions
}

// The rest of this file is the terms of those claims. No code runs it, and it's kept apart from
// `color_on` and the search so that a slip in them can't change the claims too.

fn coated(beneath: pigment.Reflectance, coat: Coat) -> pigment.Reflectance {
  coat.paint.pigment().layer(F64(coat.strength) / 100).over(beneath)
}

// The color of one even wash over another on the ground.
fn two_washes(ground: Color, first: Coat, second: Coat) -> Color {
  pigment.color_of(coated(coated(pigment.reflectance_of(ground), first), second))
}

fn one_wash(ground: Color, coat: Coat) -> Color {
  pigment.color_of(coated(pigment.reflectance_of(ground), coat))
}

spec fn is_made_by(color: Color, ground: Color, coats: [Coat]) -> Bool {
  match coats {
    [] => color == ground
    [only] => color == one_wash(ground, only)
    [first, second] => color == two_washes(ground, first, second)
    else => false
  }
}

// These are optional because a proof takes them to be none if the floating-point arithmetic panics.
fn look_of(ground: Color, first: Coat, second: Coat) -> Oklab? {
  Oklab(two_washes(ground, first, second))
}

fn lone_look_of(ground: Color, coat: Coat) -> Oklab? { Oklab(one_wash(ground, coat)) }

fn plain_look_of(color: Color) -> Oklab? { Oklab(color) }

spec fn Recipe.answers(self, target: Color, ground: Color, paints: [Paint]) -> Bool {
  @target == target
    and is_made_by(@color, ground, @coats)
    and every coat in @coats { paints.has(coat.paint) }
}

// There's a recipe for each pair of the paints, up to three. So one paint is enough for one.
// The bare ground takes the place of them all, but isn't offered if there's no paint.
spec fn are_enough(recipes: [Recipe], paint_count: Int) -> Bool {
  if any recipe in recipes { recipe.coats.is_empty() } {
    recipes.size == 1 and paint_count > 0
  } else {
    recipes.size == min(paint_count * (paint_count + 1) / 2, 3)
  }
}

// Whether one paint under another ranks no better than this at any strengths. If they're the same
// paint, nor does one wash of it.
spec fn is_unbeaten(rank: Rank, ground: Color, under: Paint, over: Paint, wanted: Oklab) -> Bool {
  (every first: Strength, second: Strength {
    look_of(ground, Coat { paint: under, strength: first }, Coat { paint: over, strength: second })
        is some(rival)
      and rank <= (rival.squared_distance(wanted), first + second, 2)
  })
    and if under == over {
      every strength: Strength {
        lone_look_of(ground, Coat { paint: under, strength }) is some(rival)
          and rank <= (rival.squared_distance(wanted), strength, 1)
      }
    }
}

spec fn Recipe.rank(self, look: Oklab, wanted: Oklab) -> Rank {
  match @coats {
    [] => (look.squared_distance(wanted), 0, 0)
    [only] => (look.squared_distance(wanted), only.strength, 1)
    [first, second, ..] => (look.squared_distance(wanted), first.strength + second.strength, 2)
  }
}

spec fn Recipe.holds_off(self, ground: Color, under: Paint, over: Paint, wanted: Oklab) -> Bool {
  plain_look_of(@color) is some(look)
    and is_unbeaten(@rank(look, wanted), ground, under, over, wanted)
}

spec fn Recipe.is_made_of(self, one: Paint, other: Paint) -> Bool {
  @coats.first() is some(under)
    and @coats.last() is some(over)
    and ((under.paint == one and over.paint == other)
      or (under.paint == other and over.paint == one))
}

// No wash or two of these paints beat a recipe, unless an earlier recipe has that pair of paints.
spec fn are_closest(recipes: [Recipe], ground: Color, paints: [Paint], wanted: Oklab) -> Bool {
  every place, recipe in recipes {
    every under in paints {
      every over in paints {
        recipe.holds_off(ground, under, over, wanted)
          or any earlier in 0..place { recipes[earlier].is_made_of(under, over) }
      }
    }
  }
}

// Whether no one wash comes closer than the recipe, and it's the bare ground unless it's closer
// than that.
spec fn Recipe.is_worth_laying(self, ground: Color, paints: [Paint], wanted: Oklab) -> Bool {
  plain_look_of(@color) is some(look)
    and plain_look_of(ground) is some(bare)
    and (if @coats.is_empty() {
      look == bare
    } else {
      look.squared_distance(wanted) < bare.squared_distance(wanted)
    })
    and every paint in paints {
      every strength: Strength {
        lone_look_of(ground, Coat { paint, strength }) is some(rival)
          and look.squared_distance(wanted) <= rival.squared_distance(wanted)
      }
    }
}

spec fn has_no_repeats(paints: [Paint]) -> Bool {
  every later in 0..paints.size {
    every earlier in 0..later { paints[earlier] != paints[later] }
  }
}

spec fn use_different_pairs(recipes: [Recipe]) -> Bool {
  every later, recipe in recipes {
    every earlier in 0..later {
      recipe.coats.first() is some(under)
        and recipe.coats.last() is some(over)
        and not recipes[earlier].is_made_of(under.paint, over.paint)
    }
  }
}
