// Removes repostings, and groups the ads that are left by role.
import ./ads { Ad }
import ./pay { Range }
import ./spelling { name_key }

pub data Role { name: Text, ranges: List<Range> }

// Two ads with the same job are one ad, posted twice.
data Job { role: Text, employer: Text, location: Text, range: Range }

fn job_of(ad: Ad) -> Job {
  Job {
    role: name_key(ad.role),
    employer: name_key(ad.employer),
    location: name_key(ad.location),
    range: ad.range,
  }
}

pub spec fn is_same_name(a: Text, b: Text) -> Bool { name_key(a) == name_key(b) }

spec fn is_same_job(a: Ad, b: Ad) -> Bool {
  is_same_name(a.role, b.role)
    and is_same_name(a.employer, b.employer)
    and is_same_name(a.location, b.location)
    and a.range == b.range
}

// The ads that count: each one that names no employer, or is for a job that no earlier one is for.
pub spec fn distinct_ads(postings: [Ad]) -> [Ad] {
  last = postings.last() else return []
  earlier = postings[..postings.size - 1]
  is_reposting = not last.employer.is_empty() and any ad in earlier { is_same_job(ad, last) }
  if is_reposting { distinct_ads(earlier) } else { distinct_ads(earlier) + [last] }
}

// Keeps the first posting of each job. Round ranges are common, so ads that name no employer can't
// be told from different jobs, and are all kept.
pub fn without_repostings(postings: [Ad]) -> List<Ad> {
  claim result == distinct_ads(postings)
  claim result.filter(ad => ad.employer.is_empty()) == postings.filter(ad => ad.employer.is_empty())

  // No job is lost, none is made up, and none counts twice.
  claim every ad in postings {
    any kept in result { job_of(kept) == job_of(ad) }
  }

  claim every ad in postings {
    any kept in result { is_same_name(ad.role, kept.role) }
  }

  claim every kept in result { postings.has(kept) }
  claim every later in 0..result.size, earlier in 0..later {
    if job_of(result[earlier]) returns first and job_of(result[later]) returns second {
      first != second or result[later].employer.is_empty()
    }
  }

  var seen = Set<Job>(), distinct = List<Ad>()
  for at, ad in postings {
    invariant distinct == distinct_ads(postings[..at])
    invariant distinct.filter(kept => kept.employer.is_empty())
      == postings[..at].filter(done => done.employer.is_empty())
    invariant every job in seen {
      any done in postings[..at] { job_of(done) == job }
    }

    invariant every job in seen {
      any kept in distinct { job_of(kept) == job }
    }

    invariant every kept in distinct {
      if job_of(kept) returns job { seen.has(job) }
    }

    invariant every done in postings[..at] {
      if job_of(done) returns job { seen.has(job) }
    }

    invariant every later in 0..distinct.size, earlier in 0..later {
      if job_of(distinct[earlier]) returns first and job_of(distinct[later]) returns second {
        first != second or distinct[later].employer.is_empty()
      }
    }

    invariant every done in postings[..at] { job_of(done) returns _ }

    is_new = seen.add(job_of(ad))
    prove every done in postings[..at] { is_same_job(done, ad) == (job_of(done) == job_of(ad)) }
    prove is_new == not any done in postings[..at] { is_same_job(done, ad) }
    prove postings[..at + 1][..at] == postings[..at]
    prove distinct_ads(postings[..at + 1])
      == if is_new or ad.employer.is_empty() { distinct + [ad] } else { distinct }
    if is_new or ad.employer.is_empty() { distinct.push(ad) }
  }

  distinct
}

spec fn is_first_posting(postings: [Ad], at: Int, original: Int?) -> Bool {
  ad = postings.get(at) else return false
  match original {
    some(first) => 0 <= first < at
      and not ad.employer.is_empty()
      and is_same_job(postings[first], ad)
      and every earlier in 0..first { not is_same_job(postings[earlier], ad) }
    none => ad.employer.is_empty()
      or every earlier in 0..at { not is_same_job(postings[earlier], ad) }
  }
}

// For each ad, returns where its job was first posted, or none if it isn't a reposting.
pub fn first_postings(postings: [Ad]) -> List<Int?> {
  claim result.size == postings.size
  claim every at in 0..postings.size { is_first_posting(postings, at, result[at]) }

  var first_at = Map<Job, Int>(), originals = List<Int?>()
  for at, ad in postings {
    invariant originals.size == at
    invariant every done in 0..at { is_first_posting(postings, done, originals[done]) }
    invariant every job, place in first_at { 0 <= place < at and job_of(postings[place]) == job }
    invariant every done in 0..at {
      if job_of(postings[done]) returns job { first_at.get(job) is some(place) and place <= done }
    }

    invariant every done in postings[..at] { job_of(done) returns _ }

    first = first_at.get_or_insert(job_of(ad), at)
    originals.push(if first == at or ad.employer.is_empty() { none } else { first })
  }

  originals
}

// The pay of each ad for this role, in the ads' order.
pub spec fn ranges_for(all_ads: [Ad], name: Text) -> [Range] {
  all_ads.filter(ad => is_same_name(ad.role, name)).map(ad => ad.range)
}

// Each role is named as its first ad spells it.
pub fn group(distinct: [Ad]) -> List<Role> {
  // Every ad has one role, which holds its own ads and no others.
  claim every ad in distinct {
    any role in result { is_same_name(ad.role, role.name) }
  }

  claim every later in 0..result.size, earlier in 0..later {
    not is_same_name(result[earlier].name, result[later].name)
  }

  claim every role in result { role.ranges == ranges_for(distinct, role.name) }
  claim result.sum(role => role.ranges.size) == distinct.size

  var by_key = Map<Text, Role>()
  for at, ad in distinct {
    invariant every key, role in by_key { key == name_key(role.name) }
    invariant every done in distinct[..at] { by_key.has(name_key(done.role)) }
    invariant every _, role in by_key { role.ranges == ranges_for(distinct[..at], role.name) }
    invariant by_key.values().sum(role => role.ranges.size) == at

    edit role = by_key.get_or_insert(name_key(ad.role), Role { name: ad.role, ranges: [] })
    role.ranges.push(ad.range)
  }

  by_key.values()
}
