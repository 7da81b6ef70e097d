// Removes repostings, and groups the ads that are left by role.
import ./ads { Ad, Entry, ads_in }
import ./pay { Range }
import ./spelling { name_key }

pub data Role { name: Text, ranges: List<Range> }

// Two ads with the same job are one ad, posted twice.
data Job { role: Text, employer: Text, location: Text, range: Range }

fn job_of(ad: Ad) -> Job {
  Job {
    role: name_key(ad.role),
    employer: name_key(ad.employer),
    location: name_key(ad.location),
    range: ad.range,
  }
}

pub spec fn is_same_name(a: Text, b: Text) -> Bool { name_key(a) == name_key(b) }

spec fn is_same_job(a: Ad, b: Ad) -> Bool {
  is_same_name(a.role, b.role)
    and is_same_name(a.employer, b.employer)
    and is_same_name(a.location, b.location)
    and a.range == b.range
}

// The ads that count: each one that names no employer, or is for a job that no earlier one is for.
pub spec fn distinct_ads(postings: [Ad]) -> [Ad] {
  // Every ad that names no employer is kept.
  claim result.filter(ad => ad.employer.is_empty()) == postings.filter(ad => ad.employer.is_empty())

  // No job is lost, none is made up, and none counts twice.
  claim every ad in postings {
    any kept in result { is_same_job(kept, ad) }
  }

  claim every ad in postings {
    any kept in result { is_same_name(ad.role, kept.role) }
  }

  claim every kept in result { postings.has(kept) }
  claim every later in 0..result.size, earlier in 0..later {
    not is_same_job(result[earlier], result[later]) or result[later].employer.is_empty()
  }

  last = postings.last() else return []
  earlier = postings[..postings.size - 1]
  is_reposting = not last.employer.is_empty() and any ad in earlier { is_same_job(ad, last) }
  if is_reposting { distinct_ads(earlier) } else { distinct_ads(earlier) + [last] }
}

spec fn is_for_same_job(entry: Entry, ad: Ad) -> Bool {
  entry.outcome is :paid(other) and is_same_job(other, ad)
}

spec fn is_first_posting(entries: [Entry], at: Int, original: Int?) -> Bool {
  entry = entries.get(at) else return false
  :paid(ad) = entry.outcome else return original is none
  match original {
    some(first) => 0 <= first < at
      and not ad.employer.is_empty()
      and is_for_same_job(entries[first], ad)
      and every earlier in 0..first { not is_for_same_job(entries[earlier], ad) }
    none => ad.employer.is_empty()
      or every earlier in 0..at { not is_for_same_job(entries[earlier], ad) }
  }
}

// For each entry, returns where its job was first posted, or none if it isn't a reposting. Round
// ranges are common, so ads that name no employer can't be told from different jobs, and never are.
pub fn first_postings(entries: [Entry]) -> List<Int?> {
  claim result.size == entries.size
  claim every at in 0..entries.size { is_first_posting(entries, at, result[at]) }

  var first_at = Map<Job, Int>(), originals = List<Int?>()
  for at, entry in entries {
    invariant originals.size == at
    invariant every done in 0..at { is_first_posting(entries, done, originals[done]) }
    invariant every job, place in first_at {
      0 <= place < at and entries[place].outcome is :paid(ad) and job_of(ad) == job
    }

    invariant every done in 0..at {
      if entries[done].outcome is :paid(ad) and job_of(ad) returns job {
        first_at.get(job) is some(place) and place <= done
      }
    }

    invariant every done in entries[..at] {
      if done.outcome is :paid(ad) { job_of(ad) returns _ }
    }

    :paid(ad) = entry.outcome else {
      originals.push(none)
      continue
    }

    first = first_at.get_or_insert(job_of(ad), at)
    originals.push(if first == at or ad.employer.is_empty() { none } else { first })
  }

  originals
}

// Returns the ads that have pay and aren't repostings.
pub fn without_repostings(entries: [Entry]) -> List<Ad> {
  claim result == distinct_ads(ads_in(entries))

  originals = first_postings(entries)
  var distinct = List<Ad>()
  for at, entry in entries {
    // What's been kept is the answer for the entries so far.
    invariant distinct == distinct_ads(ads_in(entries[..at]))

    proof adds_if_first(entries, at, originals[at])
    if entry.outcome is :paid(ad) and originals[at] is none { distinct.push(ad) }
  }

  distinct
}

// An entry adds a distinct ad exactly when it has pay and no earlier posting.
proof fn adds_if_first(entries: [Entry], at: Int, original: Int?) {
  require 0 <= at < entries.size, is_first_posting(entries, at, original)

  spec before = ads_in(entries[..at])
  spec after = ads_in(entries[..at + 1])
  claim if entries[at].outcome is :paid(ad) and original is none {
    distinct_ads(after) == distinct_ads(before) + [ad]
  } else {
    distinct_ads(after) == distinct_ads(before)
  }

  prove entries[..at + 1][..at] == entries[..at]
  if entries[at].outcome is :paid(ad) {
    prove after == before + [ad]
    prove after[..after.size - 1] == before
    same_job_in_ads(entries[..at], ad)
    prove (any other in before { is_same_job(other, ad) })
      == any earlier in 0..at { is_for_same_job(entries[earlier], ad) }
  } else {
    prove after == before
  }
}

proof fn same_job_in_ads(entries: [Entry], ad: Ad) {
  claim (any other in ads_in(entries) { is_same_job(other, ad) })
    == any entry in entries { is_for_same_job(entry, ad) }

  if entries.size > 0 { same_job_in_ads(entries[..entries.size - 1], ad) }
}

// The pay of each ad for this role, in the ads' order.
pub spec fn ranges_for(all_ads: [Ad], name: Text) -> [Range] {
  all_ads.filter(ad => is_same_name(ad.role, name)).map(ad => ad.range)
}

// Each role is named as its first ad spells it.
pub fn group(distinct: [Ad]) -> List<Role> {
  // Every ad has one role, which holds its own ads and no others.
  claim every ad in distinct {
    any role in result { is_same_name(ad.role, role.name) }
  }

  claim every later in 0..result.size, earlier in 0..later {
    not is_same_name(result[earlier].name, result[later].name)
  }

  claim every role in result { role.ranges == ranges_for(distinct, role.name) }
  claim result.sum(role => role.ranges.size) == distinct.size

  var by_key = Map<Text, Role>()
  for at, ad in distinct {
    invariant every key, role in by_key { key == name_key(role.name) }
    invariant every done in distinct[..at] { by_key.has(name_key(done.role)) }
    invariant every _, role in by_key { role.ranges == ranges_for(distinct[..at], role.name) }
    invariant by_key.values().sum(role => role.ranges.size) == at

    edit role = by_key.get_or_insert(name_key(ad.role), Role { name: ad.role, ranges: [] })
    role.ranges.push(ad.range)
  }

  by_key.values()
}
