// Finds the two washes that come closest to each target color.
import colors { Color }
import parallel
import ./difference { Oklab }
import ./pigment
import ./sheet { Paint, Sheet, Target }

const recipes_per_target = 3

pub type Strength = Int where 1 <= it <= 100

// An even wash of one paint.
pub data Coat { paint: Paint, strength: Strength }

// The color of one even wash over another on the paper. The claims are stated with this, apart from
// both the search and `color_on`.
spec fn two_washes(paper: Color, first: Coat, second: Coat) -> Color {
  pigment.color_of(coated(coated(pigment.reflectance_of(paper), first), second))
}

spec fn coated(ground: pigment.Reflectance, coat: Coat) -> pigment.Reflectance {
  coat.paint.pigment().layer(F64(coat.strength) / 100).over(ground)
}

pub type Recipe {
  pub readonly first: Coat,
  pub readonly second: Coat,  // Laid over the first, once that's dry.
  pub readonly target: Color,
  pub readonly color: Color,  // What the two make on the paper.
  pub readonly miss: Size,    // In tenths of a point.
}
  claim @first.paint.is_owned and @second.paint.is_owned
  claim @miss == difference.tenths_apart(@color, @target)

// The closest recipe comes first, and each is for a different pair of paints.
pub data Suggestion { target: Target, recipes: List<Recipe> }

fn layer_of(paint: Paint, strength: Strength) -> pigment.Layer {
  paint.pigment().layer(F64(strength) / 100)
}

// The color that some coats make on the paper, laid in this order.
pub fn color_on(paper: Color, coats: [Coat]) -> Color {
  claim if coats is [first, second] { result == two_washes(paper, first, second) }

  var light = pigment.reflectance_of(paper)
  spec bare = light
  for at, coat in coats {
    invariant if at == 0 { identical(light, bare) }
    invariant if at == 1 { identical(light, coated(bare, coats[0])) }
    invariant if at == 2 { identical(light, coated(coated(bare, coats[0]), coats[1])) }

    light = layer_of(coat.paint, coat.strength).over(light)
  }

  pigment.color_of(light)
}

fn Recipe.new(paper: Color, take first: Coat, take second: Coat, target: Color) -> Recipe {
  proved require first.paint.is_owned and second.paint.is_owned

  color = color_on(paper, [first, second])
  Recipe { first, second, target, color, miss: difference.tenths_apart(color, target) }
}

data Trial { first: Strength, second: Strength, look: Oklab }

// A lower rank is better. Of two that are equally close, the one that uses less paint wins.
fn Trial.rank(self, wanted: Oklab) -> (Int, Int) {
  (@look.squared_distance(wanted), @first + @second)
}

// Every strength of one paint under every strength of another.
fn trials_of(paper: Color, first: Paint, second: Paint) -> List<Trial> {
  bare = pigment.reflectance_of(paper)
  glazes = List.filled_by(100, at => layer_of(second, at + 1))
  var trials = List<Trial>()
  for strength in 1..=100 {
    ground = layer_of(first, strength).over(bare)
    for at, glaze in glazes {
      look = Oklab(pigment.color_of(glaze.over(ground)))
      trials.push(Trial { first: strength, second: at + 1, look })
    }
  }

  trials
}

// A trial, and the positions of its two paints among those that she owns.
data Choice { under: Size, over: Size, trial: Trial }

// The best that two paints can do, in either order, for each wanted color. The trials are most of
// the work, so all the targets share them.
fn best_choices(
  paper: Color,
  owned: [Paint],
  one: Size,
  other: Size,
  wanted: [Oklab],
) -> List<Choice> {
  var choices = List<Choice>()
  for (under, over) in [(one, other), (other, one)] {
    for trial in trials_of(paper, owned[under], owned[over]) {
      choices.push(Choice { under, over, trial })
    }
  }

  wanted.map(
    look => choices.min_by(choice => choice.trial.rank(look)) else panic("there are trials")
  )
}

// For each wanted color, the choices of the few pairs of paints that come closest, in order.
fn search(paper: Color, owned: [Paint], wanted: [Oklab]) -> List<List<Choice>> {
  claim result.size == wanted.size
  claim every choices in result { choices.size == min(owned.size * (owned.size + 1) / 2, 3) }

  if wanted.is_empty() { return [] }

  var pairs = List<(Size, Size)>()
  for one in 0..owned.size {
    invariant 2 * pairs.size == one * (2 * owned.size - one + 1)

    for other in one..owned.size { pairs.push((one, other)) }
  }

  by_pair = parallel.map(pairs, ((one, other)) => best_choices(paper, owned, one, other, wanted))
  List.filled_by(wanted.size, at => {
    var choices = by_pair.map(best => best[at])
    choices.sort_by(choice => choice.trial.rank(wanted[at]))
    choices.truncate(recipes_per_target)
    choices
  })
}

spec fn answers(suggestion: Suggestion, target: Target, paper: Color, paints: [Paint]) -> Bool {
  suggestion.target == target and every recipe in suggestion.recipes {
    recipe.target == target.color
      and recipe.color == two_washes(paper, recipe.first, recipe.second)
      and paints.has(recipe.first.paint)
      and paints.has(recipe.second.paint)
  }
}

fn suggestion_for(target: Target, paper: Color, owned: [Paint], choices: [Choice]) -> Suggestion {
  proved require every paint in owned { paint.is_owned }
  claim answers(result, target, paper, owned)
  claim result.recipes.size == choices.size

  var recipes = List<Recipe>()
  for choice in choices {
    first = Coat { paint: owned[choice.under], strength: choice.trial.first }
    second = Coat { paint: owned[choice.over], strength: choice.trial.second }
    recipes.push(Recipe(paper, first, second, target.color))
  }

  Suggestion { target, recipes }
}

pub fn suggest(sheet: Sheet) -> List<Suggestion> {
  // Each target gets recipes that are made from the sheet's own paints, have the color that their
  // two washes make on the sheet's paper, and were measured against that target.
  claim result.size == sheet.targets.size
  claim every at, suggestion in result {
    answers(suggestion, sheet.targets[at], sheet.paper.color, sheet.paints)
  }

  // There's a recipe for each pair of her paints, up to three. So one paint is enough for one.
  spec owned_count = sheet.paints.count(paint => paint.is_owned)
  claim every suggestion in result {
    suggestion.recipes.size == min(owned_count * (owned_count + 1) / 2, 3)
  }

  paper = sheet.paper.color
  owned = sheet.paints.filter(paint => paint.is_owned)
  found = search(paper, owned, sheet.targets.map(target => Oklab(target.color)))
  var suggestions = List<Suggestion>()
  for at, target in sheet.targets {
    suggestions.push(suggestion_for(target, paper, owned, found[at]))
  }

  suggestions
}
