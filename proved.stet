// Laws about two calls. This file is only here for its proofs, and users can't import it.

import ./makeable { Allocation, Catalog, Stock }

spec fn covers(more: Stock, less: Stock) -> Bool {
  every ingredient: Text { more.quantity(ingredient) >= less.quantity(ingredient) }
}

pub proof fn more_stock_never_worsens_an_allocation(
  catalog: Catalog,
  name: Text,
  less: Stock,
  more: Stock,
) {
  require covers(more, less)

  claim if catalog.allocate(name, less) returns some(before)
      and catalog.allocate(name, more) returns found {
    found is some(after) and after.score <= before.score
  }
}

pub proof fn more_stock_never_worsens_a_ranked_score(catalog: Catalog, less: Stock, more: Stock) {
  require covers(more, less)

  claim if catalog.rank(less) returns first and catalog.rank(more) returns second {
    every before in first.recipes {
      every after in second.recipes {
        if after.recipe == before.recipe { after.score <= before.score }
      }
    }
  }
}
