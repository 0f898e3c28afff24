// Plants a pair of mistakes, and gathers what its verdict goes by. Grading and checking share this.
import ./judging { Half, PairOutcome, PlantedPair, judge }
import ./laws/verdicts { verdicts_are_borne_out }
import ./mistakes { Mistake, site_of }
import ./parses { Diagnostic, Parse }
import ./reports { Pair }
import ./rules { always_answers, are_distant, is_half, leads_to, pair_leads_to }
import ./scoring { Recovery, complaints_among }
import ./subjects { Problem, Subject }

// Plants a pair, given how the parser recovers from each of its mistakes alone. An unpaired one is
// still parsed, so that a stray position in it is refused.
pub fn outcome_of<Token: Owned + Copy + Equal, E>(
  subject: Subject<Token>,
  pair: Pair<Token>,
  first_alone: Recovery?,
  second_alone: Recovery?,
  slack: Size,
  parse: fn([Token]) -> Parse fails E,
) -> PairOutcome fails E | Problem<Token> {
  spec is_ready = are_distant(pair.first, pair.second, 1)
    and leads_to(pair.first, first_alone, subject.tokens, parse)
    and leads_to(pair.second, second_alone, subject.tokens, parse)

  claim if succeeds and is_ready { pair_leads_to(pair, result, subject.tokens, slack, parse) }
  claim if succeeds {
    (result == :unpaired) == (first_alone is none or second_alone is none)
  }

  claim if always_answers(parse) { succeeds }

  parsed = subject.parse_broken([pair.first, pair.second], parse)
  some(first) = first_alone else return :unpaired
  some(second) = second_alone else return :unpaired
  planted = PlantedPair {
    first: half_of(subject, pair.first, first, parse),
    second: half_of(subject, pair.second, second, parse),
    in_broken: parsed.diagnostics,
    input_size: subject.tokens.size,
    slack,
  }

  // This is the planted pair that the outcome is true of.
  proof verdicts_are_borne_out(planted)
  prove if is_ready { is_half(planted.first, pair.first, subject.tokens, parse) }
  prove if is_ready { is_half(planted.second, pair.second, subject.tokens, parse) }
  prove if is_ready { planted.first.site.end < planted.second.site.start }
  judge(planted)
}

// A Recovery only counts its false errors, since there can be one for each token. So if it had any,
// this parses the mistake again to find them.
fn half_of<Token: Owned + Copy + Equal, E>(
  subject: Subject<Token>,
  mistake: Mistake<Token>,
  recovery: Recovery,
  parse: fn([Token]) -> Parse fails E,
) -> Half fails E | Problem<Token> {
  claim if succeeds and leads_to(mistake, recovery, subject.tokens, parse) {
    is_half(result, mistake, subject.tokens, parse)
      and every each in result.complaints { result.alone_in_original.has(each) }
  }

  claim if succeeds { result.site == site_of(mistake, subject.tokens.size) }
  claim if always_answers(parse) { succeeds }

  site = site_of(mistake, subject.tokens.size)
  complaint = recovery.complaint
  if recovery.false_errors == 0 {
    return Half {
      site,
      complaint_at: complaint.at,
      complaints: [complaint],
      alone_in_original: [complaint],
    }
  }

  parsed = subject.parse_broken([mistake], parse)
  alone_in_original =
    parsed.diagnostics.map(each => { Diagnostic { ..each, at: site.original_position(each.at) } })

  complaints = complaints_among(parsed.diagnostics, site)
  Half { site, complaint_at: complaint.at, complaints, alone_in_original }
}
