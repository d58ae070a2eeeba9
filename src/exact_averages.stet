// The ratings as the suggestion adds them up, which is in whole numbers of any size. As floats,
// they would be rounded, and programs with the same total wouldn't always tie.
import big
import ./ratings { middle_score }

// Takes each proposal's scores, and multiplies every average by one number that makes them all
// whole.
pub fn scaled(all: [List<Int>]) -> List<big.Integer> {
  claim result.size == all.size and any multiple: big.Integer {
    multiple.value() > 0
      and every at, scores in all { is_average(result[at].value(), multiple.value(), scores) }
  }

  multiple = common_multiple(Set.of(all.map(scores => scores.size)))
  all.map(scores => scaled_average(scores, multiple))
}

fn scaled_average(scores: [Int], multiple: big.Integer) -> big.Integer {
  claim if scores.is_empty() or multiple.value() % scores.size == 0 {
    is_average(result.value(), multiple.value(), scores)
  }

  match multiple.div_rem_floor(big.Integer.from_int(scores.size)) {
    some(share) => share.quotient.mul_int(scores.sum())
    none => multiple.mul_int(middle_score)
  }
}

fn common_multiple(counts: Set<Size>) -> big.Integer {
  claim result.value() > 0 and every count in counts { count == 0 or result.value() % count == 0 }

  var multiple = big.Integer.from_int(1)
  for count in counts {
    invariant multiple.value() > 0 and every earlier in counts {
      _rest.has(earlier) or earlier == 0 or multiple.value() % earlier == 0
    }

    if count > 0 { multiple = multiple.mul_int(count) }
  }

  multiple
}

spec fn is_average(product: Int, multiple: Int, scores: [Int]) -> Bool {
  if scores.is_empty() {
    product == 3 * multiple
  } else {
    product * scores.size == scores.sum() * multiple
  }
}
