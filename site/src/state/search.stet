// The results for the sample.
import ../catalog/catalog
import ../rules/ranking
import ./sample

pub live variants = catalog.variants()
pub live folds = ranking.rank(@variants, sample.look, :a_little)
