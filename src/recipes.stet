// Finds the washes, two at most, that come closest to each target color.
part proofs/recipes

import colors { Color }
import parallel
import ./difference { Oklab }
import ./pigment
import ./sheet { Paint, Target }

const recipes_per_target = 3

pub type Strength = Int where 1 <= it <= 100

// An even wash of one paint.
pub data Coat { paint: Paint, strength: Strength }

pub type Recipe {
  pub readonly coats: List<Coat>,  // Each is laid once the last is dry. With none, it's bare paper.
  pub readonly target: Color,
  pub readonly color: Color,  // What they make on the paper.
  pub readonly miss: Size,    // In tenths of a point.
}
  claim @coats.size <= 2 and every coat in @coats { coat.paint.is_owned }
  claim @miss == difference.tenths_apart(@color, @target)

// The closest recipe comes first, and each is for a different pair of paints. One wash counts as
// its paint paired with itself. Bare paper is only ever listed alone.
pub data Suggestion { target: Target, recipes: List<Recipe> }

fn layer_of(paint: Paint, strength: Strength) -> pigment.Layer {
  paint.pigment().layer(F64(strength) / 100)
}

// The color that some coats make on the paper, laid in this order.
pub fn color_on(paper: Color, coats: [Coat]) -> Color {
  claim if coats.size <= 2 { is_made_by(result, paper, coats) }

  if coats.is_empty() { return paper }

  var light = pigment.reflectance_of(paper)
  spec bare = light
  for at, coat in coats {
    invariant if at == 0 { identical(light, bare) }
    invariant if at == 1 { identical(light, coated(bare, coats[0])) }
    invariant if at == 2 { identical(light, coated(coated(bare, coats[0]), coats[1])) }

    light = layer_of(coat.paint, coat.strength).over(light)
  }

  pigment.color_of(light)
}

fn Recipe.new(paper: Color, take coats: List<Coat>, target: Color) -> Recipe {
  proved require coats.size <= 2 and every coat in coats { coat.paint.is_owned }

  color = color_on(paper, coats)
  Recipe { coats, target, color, miss: difference.tenths_apart(color, target) }
}

data Trial { first: Strength, second: Strength?, look: Oklab }

// The squared distance, the total strength and the number of washes. A lower rank is better, so of
// two that are equally close, the one with less paint wins, and then the one with fewer washes.
type Rank = (Int, Int, Int)

fn Trial.rank(self, wanted: Oklab) -> Rank {
  distance = @look.squared_distance(wanted)
  if @second is some(second) { (distance, @first + second, 2) } else { (distance, @first, 1) }
}

// Every strength of one paint under every strength of another.
fn trials_of(paper: Color, first: Paint, second: Paint) -> List<Trial> {
  claim result.size == 100 * 100 and are_in_turn(result, paper, first, second)

  bare = pigment.reflectance_of(paper)
  glazes = List.filled_by(100, at => layer_of(second, at + 1))
  var trials = List<Trial>()
  for strength in 1..=100 {
    invariant trials.size == 100 * (strength - 1) and are_in_turn(trials, paper, first, second)

    ground = layer_of(first, strength).over(bare)
    for at, glaze in glazes {
      look = Oklab(pigment.color_of(glaze.over(ground)))
      trial = Trial { first: strength, second: at + 1, look }
      prove trial.is_real(paper, first, second)
      trials.push(trial)
    }
  }

  trials
}

// Every strength of a paint, as one wash.
fn lone_trials_of(paper: Color, paint: Paint) -> List<Trial> {
  claim result.size == 100 and every at, trial in result {
    trial.first == at + 1 and trial.second is none and trial.is_real(paper, paint, paint)
  }

  bare = pigment.reflectance_of(paper)
  var trials = List<Trial>()
  for strength in 1..=100 {
    look = Oklab(pigment.color_of(layer_of(paint, strength).over(bare)))
    trial = Trial { first: strength, second: none, look }
    prove trial.is_real(paper, paint, paint)
    trials.push(trial)
  }

  trials
}

// A trial, and the positions of its two paints among those that she owns.
data Choice { under: Size, over: Size, trial: Trial }

// A paint that's paired with itself may also be laid just once.
fn choices_of(paper: Color, owned: [Paint], under: Size, over: Size) -> List<Choice> {
  proved require under < owned.size and over < owned.size
  claim are_exhaustive(result, paper, owned, under, over)

  var trials = trials_of(paper, owned[under], owned[over])
  if owned[under] == owned[over] { trials.append(lone_trials_of(paper, owned[under])) }
  trials.map(trial => Choice { under, over, trial })
}

fn closest(choices: [Choice], wanted: Oklab) -> Choice {
  claim choices.has(result)
  claim every choice in choices { result.trial.rank(wanted) <= choice.trial.rank(wanted) }

  choices.min_by(choice => choice.trial.rank(wanted)) else panic("there are trials")
}

// The best that two paints can do, in either order, for each wanted color. The trials are most of
// the work, so all the targets share them.
fn best_choices(
  paper: Color,
  owned: [Paint],
  one: Size,
  other: Size,
  wanted: [Oklab],
) -> List<Choice> {
  proved require one < owned.size and other < owned.size
  claim result.size == wanted.size
  claim every at, choice in result {
    choice.is_for(one, other) and choice.is_best_of_its_pair(paper, owned, wanted[at])
  }

  choices = choices_of(paper, owned, one, other) + choices_of(paper, owned, other, one)
  best = wanted.map(look => closest(choices, look))
  prove every at, choice in best {
    choice.is_for(one, other) and choice.is_best_of_its_pair(paper, owned, wanted[at])
  } by {
    best_tried_is_unbeaten(
      choice.trial,
      choices[..choices.size / 2],
      paper,
      owned,
      one,
      other,
      wanted[at],
    )
    best_tried_is_unbeaten(
      choice.trial,
      choices[choices.size / 2..],
      paper,
      owned,
      other,
      one,
      wanted[at],
    )
  }

  best
}

// Each way to pick two of this many paints, which may be the same one.
fn pairs_of(count: Size) -> List<(Size, Size)> {
  claim 2 * result.size == count * (count + 1)
  claim are_pairs_before(result, count, 0, count)

  var pairs = List<(Size, Size)>()
  for one in 0..count {
    invariant 2 * pairs.size == one * (2 * count - one + 1)

    for other in one..count {
      invariant are_pairs_before(pairs, one, other, count)

      pairs.push((one, other))
    }
  }

  pairs
}

fn closest_few(take all: List<Choice>, wanted: Oklab) -> List<Choice> {
  proved require are_different_pairs(all)
  claim result.size == min((old all).size, recipes_per_target) and are_different_pairs(result)
  claim are_closest_of(result, old all, wanted)

  var choices = all
  choices.sort_by(choice => choice.trial.rank(wanted))
  choices.truncate(recipes_per_target)
  choices
}

// For each wanted color, the choices of the few pairs of paints that come closest, in order.
fn search(paper: Color, owned: [Paint], wanted: [Oklab]) -> List<List<Choice>> {
  claim result.size == wanted.size
  claim every at, choices in result { are_winners(choices, paper, owned, wanted[at]) }

  if wanted.is_empty() { return [] }

  pairs = pairs_of(owned.size)
  by_pair = parallel.filled_by(
    pairs.size,
    at => best_choices(paper, owned, pairs[at].0, pairs[at].1, wanted),
  )
  prove every place, best in by_pair {
    best.size == wanted.size and every at, choice in best {
      choice.is_for(pairs[place].0, pairs[place].1)
        and choice.is_best_of_its_pair(paper, owned, wanted[at])
    }
  }

  found = List.filled_by(wanted.size, at => closest_few(by_pair.map(best => best[at]), wanted[at]))
  prove every at, few in found { are_winners(few, paper, owned, wanted[at]) } by {
    closest_of_every_pair_win(few, by_pair.map(best => best[at]), pairs, paper, owned, wanted[at])
  }

  found
}

fn recipes_for(
  target: Color,
  wanted: Oklab,
  paper: Color,
  owned: [Paint],
  choices: [Choice],
) -> List<Recipe> {
  proved require every paint in owned { paint.is_owned }
  proved require are_winners(choices, paper, owned, wanted)
  claim every recipe in result { recipe.answers(target, paper, owned) }
  claim are_the_best(result, paper, owned, wanted)

  // Bare paper wins a tie, since it takes no paint.
  bare = Oklab(paper)
  if choices.first() is some(best)
      and bare.squared_distance(wanted) <= best.trial.look.squared_distance(wanted) {
    recipe = Recipe(paper, [], target)
    proof bare_paper_is_the_best([recipe], bare, choices, paper, owned, wanted)
    return [recipe]
  }

  var recipes = List<Recipe>()
  for choice in choices {
    var coats: List<Coat> = [Coat { paint: owned[choice.under], strength: choice.trial.first }]
    if choice.trial.second is some(strength) {
      coats.push(Coat { paint: owned[choice.over], strength })
    }

    recipes.push(Recipe(paper, coats, target))
  }

  proof winners_make_the_best_recipes(recipes, bare, choices, paper, owned, wanted)
  recipes
}

pub fn suggest(paper: Color, paints: [Paint], targets: [Target]) -> List<Suggestion> {
  // Each target gets recipes that are made from these paints, have the color that their
  // washes make on the paper, and were measured against that target.
  claim result.size == targets.size
  claim every at, suggestion in result { answers(suggestion, targets[at], paper, paints) }

  spec hers = paints.filter(paint => paint.is_owned)
  claim every suggestion in result { are_enough(suggestion.recipes, hers.size) }

  // The first recipe is the closest that there is, and each later one is the closest that has a
  // different pair of paints.
  spec looks = targets.map(target => Oklab(target.color))
  claim every at, suggestion in result { are_closest(suggestion.recipes, paper, hers, looks[at]) }

  // She never lays a wash for nothing. She couldn't have come closer with one, or as close with
  // none.
  claim every at, suggestion in result {
    if suggestion.recipes.first() is some(best) { best.is_worth_laying(paper, hers, looks[at]) }
  }

  claim if has_no_repeats(paints) {
    every suggestion in result { use_different_pairs(suggestion.recipes) }
  }

  owned = paints.filter(paint => paint.is_owned)
  wanted = targets.map(target => Oklab(target.color))
  found = search(paper, owned, wanted)
  var suggestions = List<Suggestion>()
  for at, target in targets {
    invariant suggestions.size == at
    invariant every done, suggestion in suggestions {
      answers(suggestion, targets[done], paper, paints)
        and are_the_best(suggestion.recipes, paper, owned, wanted[done])
    }

    recipes = recipes_for(target.color, wanted[at], paper, owned, found[at])
    suggestions.push(Suggestion { target, recipes })
  }

  prove if has_no_repeats(paints) { has_no_repeats(owned) }
  prove identical(hers, owned) and identical(looks, wanted)
  suggestions
}

// The rest of this file is the terms of those claims. No code runs it, and it's kept apart from
// `color_on` and the search so that a slip in them can't change the claims too.

fn coated(ground: pigment.Reflectance, coat: Coat) -> pigment.Reflectance {
  coat.paint.pigment().layer(F64(coat.strength) / 100).over(ground)
}

// The color of one even wash over another on the paper.
fn two_washes(paper: Color, first: Coat, second: Coat) -> Color {
  pigment.color_of(coated(coated(pigment.reflectance_of(paper), first), second))
}

fn one_wash(paper: Color, coat: Coat) -> Color {
  pigment.color_of(coated(pigment.reflectance_of(paper), coat))
}

spec fn is_made_by(color: Color, paper: Color, coats: [Coat]) -> Bool {
  match coats {
    [] => color == paper
    [only] => color == one_wash(paper, only)
    [first, second] => color == two_washes(paper, first, second)
    else => false
  }
}

// These are optional because a proof takes them to be none if the floating-point arithmetic panics.
fn look_of(paper: Color, first: Coat, second: Coat) -> Oklab? {
  Oklab(two_washes(paper, first, second))
}

fn lone_look_of(paper: Color, coat: Coat) -> Oklab? { Oklab(one_wash(paper, coat)) }

fn plain_look_of(color: Color) -> Oklab? { Oklab(color) }

spec fn Recipe.answers(self, target: Color, paper: Color, paints: [Paint]) -> Bool {
  @target == target
    and is_made_by(@color, paper, @coats)
    and every coat in @coats { paints.has(coat.paint) }
}

spec fn answers(suggestion: Suggestion, target: Target, paper: Color, paints: [Paint]) -> Bool {
  suggestion.target == target
    and every recipe in suggestion.recipes { recipe.answers(target.color, paper, paints) }
}

// There's a recipe for each pair of the paints, up to three. So one paint is enough for one.
// Bare paper takes the place of them all, but isn't offered if there's no paint.
spec fn are_enough(recipes: [Recipe], paint_count: Int) -> Bool {
  if any recipe in recipes { recipe.coats.is_empty() } {
    recipes.size == 1 and paint_count > 0
  } else {
    recipes.size == min(paint_count * (paint_count + 1) / 2, 3)
  }
}

// Whether one paint under another ranks no better than this at any strengths. If they're the same
// paint, nor does one wash of it.
spec fn is_unbeaten(rank: Rank, paper: Color, under: Paint, over: Paint, wanted: Oklab) -> Bool {
  (every first: Strength, second: Strength {
    look_of(paper, Coat { paint: under, strength: first }, Coat { paint: over, strength: second })
        is some(rival)
      and rank <= (rival.squared_distance(wanted), first + second, 2)
  })
    and if under == over {
      every strength: Strength {
        lone_look_of(paper, Coat { paint: under, strength }) is some(rival)
          and rank <= (rival.squared_distance(wanted), strength, 1)
      }
    }
}

spec fn Recipe.rank(self, look: Oklab, wanted: Oklab) -> Rank {
  match @coats {
    [] => (look.squared_distance(wanted), 0, 0)
    [only] => (look.squared_distance(wanted), only.strength, 1)
    [first, second, ..] => (look.squared_distance(wanted), first.strength + second.strength, 2)
  }
}

spec fn Recipe.holds_off(self, paper: Color, under: Paint, over: Paint, wanted: Oklab) -> Bool {
  plain_look_of(@color) is some(look)
    and is_unbeaten(@rank(look, wanted), paper, under, over, wanted)
}

spec fn Recipe.is_made_of(self, one: Paint, other: Paint) -> Bool {
  @coats.first() is some(under)
    and @coats.last() is some(over)
    and ((under.paint == one and over.paint == other)
      or (under.paint == other and over.paint == one))
}

// No wash or two of these paints beat a recipe, unless an earlier recipe has that pair of paints.
spec fn are_closest(recipes: [Recipe], paper: Color, paints: [Paint], wanted: Oklab) -> Bool {
  every place, recipe in recipes {
    every under in paints {
      every over in paints {
        recipe.holds_off(paper, under, over, wanted)
          or any earlier in 0..place { recipes[earlier].is_made_of(under, over) }
      }
    }
  }
}

// Whether no one wash comes closer than the recipe, and it's bare paper unless it's closer than
// that.
spec fn Recipe.is_worth_laying(self, paper: Color, paints: [Paint], wanted: Oklab) -> Bool {
  plain_look_of(@color) is some(look)
    and plain_look_of(paper) is some(bare)
    and (if @coats.is_empty() {
      look == bare
    } else {
      look.squared_distance(wanted) < bare.squared_distance(wanted)
    })
    and every paint in paints {
      every strength: Strength {
        lone_look_of(paper, Coat { paint, strength }) is some(rival)
          and look.squared_distance(wanted) <= rival.squared_distance(wanted)
      }
    }
}

spec fn has_no_repeats(paints: [Paint]) -> Bool {
  every later in 0..paints.size {
    every earlier in 0..later { paints[earlier] != paints[later] }
  }
}

spec fn use_different_pairs(recipes: [Recipe]) -> Bool {
  every later, recipe in recipes {
    every earlier in 0..later {
      recipe.coats.first() is some(under)
        and recipe.coats.last() is some(over)
        and not recipes[earlier].is_made_of(under.paint, over.paint)
    }
  }
}
