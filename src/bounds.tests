fn kept(all: [Fact]) -> List<Fact> {
  strongest(all.map(fact => Finding { fact, support: 5 })).map(finding => finding.fact)
}

fn at_least(word: Size, limit: Int) -> Fact { :compare(:word(word), :at_least, limit) }
fn at_most(word: Size, limit: Int) -> Fact { :compare(:word(word), :at_most, limit) }

test "only the strongest bound is kept, whatever the order" {
  limits = each([0, 1, 7], [7, 1, 0], [1, 7, 7, 0])
  expect kept(limits.map(limit => at_least(0, limit))) == [at_least(0, 7)]
  expect kept(limits.map(limit => at_most(0, limit))) == [at_most(0, 0)]
}

test "bounds on other values or other sides are all kept" {
  all: List<Fact> = [
    at_least(0, 0),
    at_least(1, 5),
    at_most(0, 9),
    :compare(:items(0), :at_most, 3),
  ]
  expect kept(all) == all
}

test "a strict order stands in for the loose one between the same values" {
  below = Fact.relate(:word(1), :below, 0)
  other = Fact.relate(:word(1), :at_most, 2)
  expect kept([:relate(:word(1), :at_most, 0), below, other]) == [below, other]
}
