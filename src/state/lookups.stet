// Finds a member's jobs.
part of state

// Someone else's job looks the same as one that doesn't exist.
pub fn State.job_of(self, member: Member, id: JobId) -> Job fails Rejection {
  claim succeeds == (@request_of(member, id) is not none)
  claim if fails { fails Rejection.missing }
  claim if succeeds { identical(@jobs.row(id), some(result)) }

  job = @jobs.get(id) else fail Rejection.missing
  if not job.requesters.has(member) { fail Rejection.missing }
  job
}

// Returns the ids of a member's jobs, oldest request first.
pub fn State.jobs_of(self, member: Member) -> List<JobId> {
  claim every id: JobId { result.has(id) == (@request_of(member, id) is not none) }
  claim @is_oldest_first(member, result)

  @oldest_first(member, @jobs.all_with_key(it => it.requester, member).keys())
}

// Returns the ids of a member's finished jobs, oldest request first.
pub fn State.inbox_of(self, member: Member) -> List<JobId> {
  claim every id: JobId { result.has(id) == @is_result_for(member, id) }
  claim @is_oldest_first(member, result)

  @oldest_first(member, @jobs.all_with_key(it => it.inbox, member).keys())
}

fn State.oldest_first(self, member: Member, ids: [JobId]) -> List<JobId> {
  proved require every id in ids { @request_of(member, id) is not none }
  proved require every i in 0..ids.size, j in 0..i { ids[j] != ids[i] }

  claim every id: JobId { result.has(id) == ids.has(id) }
  claim @is_oldest_first(member, result)

  places = ids.map(id => {
    some(some(request)) =
      @jobs.read(id, job => job.request_of(id, member)) else panic("a request in an index exists")
    (request.age, copy id)
  })

  prove every i in 0..ids.size {
    places[i].1 == ids[i] and @age_of(member, ids[i]) == places[i].0
  }

  spec unsorted = places
  sorted = places.sorted()
  prove is_permutation(sorted, unsorted)
  prove every place in sorted { @age_of(member, place.1) == place.0 }
  prove every place in sorted { ids.has(place.1) }
  prove every i in 0..ids.size { sorted.has(unsorted[i]) }
  prove unsorted.all_distinct(place => place.1)
  proof permutation_distinct(sorted, unsorted, place => place.1)
  prove every i in 1..sorted.size { sorted[i - 1] < sorted[i] }
  sorted.map(place => place.1)
}

pub fn State.has_results_for(self, member: Member) -> Bool {
  claim result == any id: JobId { @is_result_for(member, id) }

  @jobs.count_by(it => it.inbox, member) > 0
}
