// Checks candidate facts against the calls of a function or a way out, one call at a time. It's
// slow but proved, and the tests hold the tallies to its answers. Training only uses it to count an
// equation's cases.
import ./facts { Fact, Finding }
import ./observation { Call, Observation }
import ./rules { always_held }
import ./settings { MinSupport }

data Candidate {
  fact: Fact,
  support: Int = 0,
  missing_cases: i128,  // how many more different cases it needs
  cases: Set<List<Int>> = Set(),
}

pub type Sieve {
  pub readonly min_support: MinSupport,
  candidates: List<Candidate>,
  pub readonly proposed: ProofOnly<List<Fact>>,
  pub readonly history: ProofOnly<List<Call>> = proof_only([]),
}
  // The candidates are the proposals that have met no counterexample.
  claim every candidate in @candidates { always_held(candidate.fact, @history) }
  claim every fact in @proposed {
    if always_held(fact, @history) {
      any candidate in @candidates { candidate.fact == fact }
    }
  }

pub fn Sieve.new(proposals: [Fact], min_support: MinSupport) -> Sieve {
  claim result.proposed == proposals, result.history.is_empty(), result.min_support == min_support

  candidates =
    proposals.map(fact => Candidate { fact, missing_cases: fact.cases_needed(min_support) })
  Sieve { min_support, candidates, proposed: proof_only(proposals) }
}

pub fn Sieve.is_empty(self) -> Bool { @candidates.is_empty() }

pub fn Sieve.observe(edit self, observation: Observation) {
  claim @history == old @history + [observation.call()], @proposed == old @proposed

  @history = proof_only(@history + [observation.call()])
  @candidates.retain(candidate => candidate.fact.holds(observation))
  for edit candidate in @candidates { candidate.count(observation) }
}

fn Candidate.count(edit self, observation: Observation) {
  @support += Int(@fact.is_supported_by(observation))
  if @missing_cases == 0 { return }

  @fact.each_case(observation, case => {
    if @missing_cases > 0 and @cases.add(case) { @missing_cases -= 1 }
  })
}

// The survivors that were seen often enough.
pub fn Sieve.findings(self) -> List<Finding> {
  claim every finding in result { always_held(finding.fact, @history) }
  claim every finding in result { finding.support >= @min_support }
  claim every candidate in @candidates {
    if candidate.support >= @min_support and candidate.missing_cases == 0 {
      any finding in result { finding.fact == candidate.fact }
    }
  }

  @candidates
    .filter(candidate => candidate.support >= @min_support and candidate.missing_cases == 0)
    .map(candidate => Finding { fact: candidate.fact, support: candidate.support })
}
