// Short ways to write covers, contracts and markets in a test, and to read an outcome.
import ./cover { Cover, Limit, Share }
import ./market { Company, Contract, Market, Stage }
import ./model { Report }
import ./money { Amount, Fraction }
import ./outcome { Outcome }

pub fn share_cover(share: Share, limit: Limit) -> Cover { Cover { share, threshold: 0, limit } }

pub fn slice_cover(limit: Limit, above: Amount, share: Share = 1) -> Cover {
  Cover { share, threshold: above, limit }
}

// A contract that covers a share.
pub fn quota(
  cedent: Size,
  reinsurer: Size,
  share: Share,
  limit: Limit,
  stage: Stage = 1,
) -> Contract {
  Contract { cedent, reinsurer, stage, cover: share_cover(share, limit) }
}

// A contract that covers all of a slice.
pub fn layer(
  cedent: Size,
  reinsurer: Size,
  limit: Limit,
  above: Amount,
  stage: Stage = 1,
) -> Contract {
  Contract { cedent, reinsurer, stage, cover: slice_cover(limit, above) }
}

pub fn market_of(
  losses: [Amount],
  take contracts: List<Contract>,
  failures: [(Size, Fraction)] = [],
) -> Market {
  var companies = losses.map(loss => Company { loss })
  for (company, pays) in failures { companies[company].pays = pays }
  Market.of(companies, contracts) else panic("the test's contracts are valid")
}

// An outcome in the model's form.
pub fn figures(settled: Outcome) -> Report {
  Report {
    companies: settled.burdens.map(line => {
      [
        line.loss,
        line.assumed,
        line.recovered,
        line.unsettled,
        line.retained,
        line.unpaid,
        line.returned,
      ].map(amount => amount.units)
    }),
    contracts: settled.recoveries.map(line => {
      [line.subject, line.claimed, line.paid, line.unpaid, line.unsettled].map(
        amount => amount.units
      )
    }),
    exhausted: settled.recoveries.map(line => line.is_exhausted),
  }
}
