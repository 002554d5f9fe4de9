// Why an option that looks best, and has been confirmed, is the best purchase of all.

part of purchase

pub spec fn is_shortlist(
  leads: [Lead],
  recipes: [Recipe],
  substitutions: Substitutions,
  stock: Stock,
) -> Bool {
  recipes.all_distinct(recipe => recipe.name)
    and leads.all_distinct(lead => lead.recipe.name)
    and (every lead in leads { recipes.has(lead.recipe) })
    and every recipe in recipes {
      if rules.is_worth_ranking(recipe, substitutions, stock) {
        any lead in leads { lead.recipe == recipe }
      }
    }
}

// Trials leave the leads sound, with the same recipes and quantities.
spec fn follow_from(
  leads: [Lead],
  first: [Lead],
  substitutions: Substitutions,
  stock: Stock,
) -> Bool {
  leads.size == first.size and every at, lead in leads {
    lead.recipe == first[at].recipe
      and lead.remedies.quantity == first[at].remedies.quantity
      and lead.is_sound(substitutions, stock)
  }
}

spec fn is_rising(positions: [Size], limit: Int) -> Bool {
  every later, at in positions {
    at < limit and every earlier in 0..later { positions[earlier] < at }
  }
}

spec fn is_listed(positions: Map<Text, List<Size>>, name: Text, at: Int) -> Bool {
  positions.get(name) is some(listed) and any each in listed { each == at }
}

spec fn has_holder(positions: [Size], ingredient: Text, leads: [Lead]) -> Bool {
  positions.first() is some(at) and at < leads.size and leads[at].remedies.scores.has(ingredient)
}

spec fn lists_all(positions: [Size], ingredient: Text, leads: [Lead]) -> Bool {
  every at, lead in leads {
    if lead.remedies.scores.has(ingredient) { positions.has(at) }
  }
}

// It has no lead twice, and its quantity is the largest of theirs.
spec fn Option.is_tidy(self, leads: [Lead]) -> Bool {
  is_rising(@leads, leads.size)
    and (every at in @leads { leads[at].remedies.quantity <= @quantity })
    and (@quantity == 0 or any at in @leads { leads[at].remedies.quantity == @quantity })
}

spec fn Option.names(self, leads: [Lead]) -> [Text] { @leads.map(at => leads[at].recipe.name) }

spec fn Lead.is_helped_by(
  self,
  ingredient: Text,
  substitutions: Substitutions,
  stock: Stock,
) -> Bool {
  any quantity: Int {
    rules.is_completed_by(@recipe, substitutions, stock, ingredient, quantity)
  }
}

// It has every lead that any amount of its ingredient would complete.
spec fn Option.covers(self, leads: [Lead], substitutions: Substitutions, stock: Stock) -> Bool {
  @is_tidy(leads) and every at, lead in leads {
    if lead.is_helped_by(@ingredient, substitutions, stock) { @leads.has(at) }
  }
}

// There's an option for every ingredient that would complete anything.
spec fn cover_all(
  options: [Option],
  leads: [Lead],
  substitutions: Substitutions,
  stock: Stock,
) -> Bool {
  (every option in options {
    option.leads.size > 0 and option.covers(leads, substitutions, stock)
  })
    and every ingredient: Text {
      every lead in leads {
        if lead.is_helped_by(ingredient, substitutions, stock) {
          any option in options { option.ingredient == ingredient }
        }
      }
    }
}

proof fn updating_still_covers(
  hoped: Option,
  option: Option,
  leads: [Lead],
  first: [Lead],
  substitutions: Substitutions,
  stock: Stock,
) {
  require follow_from(leads, first, substitutions, stock), hoped.covers(first, substitutions, stock)
  require option.ingredient == hoped.ingredient, option.is_tidy(leads)
  require every at in hoped.leads {
    if leads[at].remedies.scores.has(hoped.ingredient) { option.leads.has(at) }
  }

  claim option.covers(first, substitutions, stock)
}

proof fn confirmed_keeps_its_word(
  buy: Purchase,
  option: Option,
  leads: [Lead],
  first: [Lead],
  recipes: [Recipe],
  substitutions: Substitutions,
  stock: Stock,
) {
  require is_shortlist(first, recipes, substitutions, stock),
    follow_from(leads, first, substitutions, stock)
  require option.covers(first, substitutions, stock), option.leads.size > 0
  require every at in option.leads { leads[at].remedies.confirmed.has(option.ingredient) }
  require buy.ingredient == option.ingredient, buy.quantity == option.quantity
  require buy.completes.is_sorted(), is_permutation(buy.completes, option.names(leads))

  claim rules.keeps_its_word(buy, recipes, substitutions, stock)

  spec names = option.names(leads)
  prove names.all_distinct(name => name)
  permutation_distinct(buy.completes, names, name => name)
  prove every name: Text { buy.completes.has(name) == names.has(name) }
  prove every at in option.leads {
    rules.is_completed_by(first[at].recipe, substitutions, stock, buy.ingredient, buy.quantity)
  }
}

// No amount of an ingredient does better than its option says.
proof fn option_is_a_bound(
  option: Option,
  leads: [Lead],
  recipes: [Recipe],
  substitutions: Substitutions,
  stock: Stock,
  quantity: Int,
) {
  require is_shortlist(leads, recipes, substitutions, stock),
    option.covers(leads, substitutions, stock)
  require every lead in leads { lead.is_sound(substitutions, stock) }
  require option.leads.size > 0, Int.min_value() <= quantity <= Int.max_value()

  spec found = rules.completed(recipes, substitutions, stock, option.ingredient, quantity)
  claim found.size < option.leads.size
    or (found.size == option.leads.size and quantity >= option.quantity)

  pigeonhole(found, recipe => recipe.name, option.names(leads))
}

proof fn best_option_is_unbeaten(
  best: Purchase?,
  options: [Option],
  leads: [Lead],
  recipes: [Recipe],
  substitutions: Substitutions,
  stock: Stock,
) {
  require is_shortlist(leads, recipes, substitutions, stock),
    cover_all(options, leads, substitutions, stock)
  require every lead in leads { lead.is_sound(substitutions, stock) }
  require every option in options { rules.is_no_better(option.leads.size, option.quantity, best) }
  require if best is some(buy) { buy.completes.size > 0 }

  claim rules.is_unbeaten(best, recipes, substitutions, stock)

  prove every option in options {
    every quantity: Int {
      rules.is_no_better(
        rules.completed(recipes, substitutions, stock, option.ingredient, quantity).size,
        quantity,
        best,
      )
    }
  } by {
    option_is_a_bound(option, leads, recipes, substitutions, stock, quantity)
  }
}
