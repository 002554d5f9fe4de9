// What the user declares: recipes, and the substitutions that they allow.

// Each ingredient is counted in whatever unit the user likes, as long as it's always the same one.
pub type Quantity = Int where it >= 0
pub type Penalty = Int where it >= 0
pub type Weight = Int where it >= 1

// The weight is what each missing unit adds to the shortfall, so that an egg can count for more
// than a gram of flour. An optional need gets what the others leave, and adds nothing to the score.
pub data Need {
  ingredient: Text,
  quantity: Quantity,
  weight: Weight = 1,
  is_optional: Bool = false,
}

// The units that the recipe can't be made without.
internal fn Need.required_units(self) -> Quantity {
  if @is_optional { 0 } else { @quantity }
}

pub data Recipe { name: Text, needs: List<Need> }

// One unit of `substitute` may stand in for one of `replaces`, but not the other way around.
pub data Substitution { substitute: Text, replaces: Text, penalty: Penalty }

pub type Substitutions { by_replaced: Map<Text, List<Substitution>> }

pub fn Substitutions.new(declared: [Substitution]) -> Substitutions {
  claim result.are_exactly(declared)

  var by_replaced = Map<Text, List<Substitution>>()
  for at, substitution in declared {
    invariant Substitutions { by_replaced }.are_exactly(declared[..at])

    by_replaced.get_or_insert(substitution.replaces, []).push(substitution)
  }

  Substitutions { by_replaced }
}

pub fn Substitutions.replacing(self, ingredient: Str) -> [Substitution] {
  if @by_replaced.get(ingredient) is some(found) { found } else { [] }
}

pub spec fn Substitutions.are_exactly(self, declared: [Substitution]) -> Bool {
  every ingredient: Text {
    @replacing(ingredient) == declared.filter(swap => swap.replaces == ingredient)
  }
}

expect Quantity.of(0) == 0 and Quantity.of(-1) is none
expect Penalty.of(0) == 0 and Penalty.of(-1) is none
expect Weight.of(1) == 1 and Weight.of(0) is none
