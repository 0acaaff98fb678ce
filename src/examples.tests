// Short ways to write a market in a test.
import ./cover { Cover, Limit, Share }
import ./market { Company, Contract, Market }
import ./money { Amount, Fraction }

pub fn quota(cedent: Size, reinsurer: Size, share: Share, limit: Limit) -> Contract {
  Contract { cedent, reinsurer, cover: Cover { share, threshold: 0, limit } }
}

pub fn layer(cedent: Size, reinsurer: Size, limit: Limit, above: Amount) -> Contract {
  Contract { cedent, reinsurer, cover: Cover { share: 1, threshold: above, limit } }
}

pub fn market_of(
  losses: [Amount],
  take contracts: List<Contract>,
  failures: [(Size, Fraction)] = [],
) -> Market {
  var companies = losses.map(loss => Company { loss })
  for (company, pays) in failures { companies[company].pays = pays }
  Market.of(companies, contracts) else panic("the test's contracts are valid")
}
