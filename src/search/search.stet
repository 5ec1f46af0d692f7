// Asks Go for a recipe's constants. search.go answers the port.
import big { Integer }
import ../recipe { ProductWords, Recipe }
import ../words { Word }

pub data Sample { input: Integer, answer: Integer }

pub data Request {
  samples: List<Sample>,
  word: Word,
  product_words: ProductWords,
  allows_tie_step: Bool,
  is_signed_product: Bool,
  whole: Integer,  // The fraction's whole part, which a recipe may multiply by separately.
}

pub port Search {
  // Proposes the simplest recipe that's right for the samples. Nothing is proved about the Go code,
  // so the caller has to judge it.
  derive(request: Request) readonly -> Recipe?
}
