import ./job { JobSize }
import ./protocol

fn terms_of(request: Str) -> Text {
  :job(job) = protocol.parse(request) else panic("that isn't a JOB")
  terms(job)
}

expect terms_of("JOB sizes=64:240m,16:25h memory=1T")
  == "TERMS memory=1024G sizes=64:4h,16:1d1h restart=never pieces=16 after=any by=any\n"

expect terms_of("JOB memory=5M sizes=1:1m restart=0h pieces=2 by=1970-01-01T01:00+01:00")
  == "TERMS memory=5M sizes=1:1m restart=0m pieces=2 after=any by=1970-01-01T00:00Z\n"

test "JOB reads the terms back as the same job" (any_terms: Job, first: JobSize) {
  // JOB only takes from 1 to 16 sizes, with different processor counts.
  var sizes = ([first] + any_terms.sizes).sorted_by(size => -size.processors)
  sizes.dedup_by(size => size.processors)
  sizes.truncate(16)

  job = Job { ..any_terms, sizes }
  expect protocol.parse(terms(job).replace("TERMS", "JOB")) == :job(job)
}
