// Screens a job's names: searches both registers, and makes the report from what they answered.
import tasks
import web
import ./coverage
import ./input { Job }
import ./patterns { Pattern }
import ./planner { Targets }
import ./report { Finding }
import ./resemblance { Lookup }
import ./searches { Survey }
import ./shortlist
import ./survey
import ./variations { Candidate }

// Returns the report, and whether every variation and pattern was checked.
pub fn screen(job: Job) -> (Text, Bool) {
  // Each register is surveyed once, within its own allowance, and nothing else sends a request.
  claim survey.run(:national).calls.size <= 1 and survey.run(:international).calls.size <= 1
  claim never uses web.Http except [survey.run]
  claim before survey.run(register, connection, _, _, allowed) {
    match register {
      :national => identical(connection, job.national) and allowed == job.national_requests
      :international =>
        identical(connection, job.international) and allowed == job.international_requests
    }
  }

  // Both surveys are planned for each name's own spellings.
  claim before survey.run(_, _, targets, _, _) {
    targets.own_spellings == job.candidates.map(candidate => candidate.own_spellings)
  }

  // The report has a finding for each name, made from what both registers answered.
  claim before report.render(findings, surveys) {
    surveys is [national, international]
      and survey.run(:national) returned national
      and survey.run(:international) returned international
      and findings.size == job.candidates.size
      and every at, candidate in job.candidates {
        is_finding_for(findings[at], candidate, surveys, job)
      }
  }

  claim any report.render(findings, _) returned text {
    result == (text, every finding in findings { has_no_gaps(finding) })
  }

  variations_by_name = job.candidates.map(candidate => candidate.variations(job.changes))
  patterns_by_name: List<List<Pattern>> = List.filled_by(job.candidates.size, at => {
    if job.deep { patterns.deep(job.candidates[at], variations_by_name[at]) } else { [] }
  })

  targets = Targets {
    own_spellings: job.candidates.map(candidate => candidate.own_spellings),
    variations: variations_by_name.flat_map(list => list),
  }

  all_patterns = patterns_by_name.flat_map(list => list)
  (national, international) = tasks.all(
    () => survey.run(:national, job.national, targets, all_patterns, job.national_requests),
    () => survey.run(
      :international, job.international, targets, all_patterns, job.international_requests,
    ),
  )

  surveys = [national, international]
  seen = shortlist.sightings(surveys)
  var findings = List<Finding>()
  for at, candidate in job.candidates {
    variations = variations_by_name[at]
    lookup = Lookup.of(variations)
    findings.push(Finding {
      candidate,
      shortlist: shortlist.rank(candidate, lookup, seen, job.rules, job.top, job.client),
      variations: coverage.of_variations(variations, candidate.own_spellings, surveys),
      patterns: if job.deep { coverage.of_patterns(patterns_by_name[at], surveys) } else { none },
    })
  }

  (report.render(findings, surveys), findings.all(finding => finding.is_all_checked()))
}

spec fn is_finding_for(
  finding: Finding,
  candidate: Candidate,
  surveys: [Survey],
  job: Job,
) -> Bool {
  variations = candidate.variations(job.changes)
  seen = shortlist.sightings(surveys)
  finding.candidate == candidate
    and finding.shortlist
      == shortlist.rank(candidate, Lookup.of(variations), seen, job.rules, job.top, job.client)
    and finding.variations == coverage.of_variations(variations, candidate.own_spellings, surveys)
    and if job.deep {
      finding.patterns == coverage.of_patterns(patterns.deep(candidate, variations), surveys)
    } else {
      finding.patterns is none
    }
}

spec fn has_no_gaps(finding: Finding) -> Bool {
  finding.variations.gaps.is_empty() and if finding.patterns is some(deep) { deep.gaps.is_empty() }
}
