// The rules that every change has to keep.
part of state

pub State is saved_state.Stored {
  // This runs after every change, and nothing is saved if a rule is broken.
  fn rules(before: State, after: State, edit tx: saved_state.Tx) {
    jobs_are_fixed = after.jobs.all_changes(before.jobs, (_, old_job, new_job) => {
      was = old_job else return true
      now = new_job else return true
      now.figure == was.figure and (was.stage is not :finished(_) or now.stage == was.stage)
    })

    kept_jobs = tx.keeps_rule("a job's figure and result never change", jobs_are_fixed)
    proved require kept_jobs

    shared_jobs_stay = after.jobs.all_changes(before.jobs, (_, old_job, new_job) => {
      new_job is not none or old_job?.requesters.size == 1
    })

    kept_shared_jobs = tx.keeps_rule("a job that's shared is never removed", shared_jobs_stay)
    proved require kept_shared_jobs

    pictures_stay = after.pieces.all_changes(before.pieces, ((id, _), old_piece, _) => {
      old_piece is none or (before.leftovers.has(id) and not after.jobs.has(id))
    })

    kept_pictures = tx.keeps_rule("a picture is kept until after its job has gone", pictures_stay)
    proved require kept_pictures

    pictures_come_whole = after.pieces.all_changes(before.pieces, ((id, _), _, new_piece) => {
      new_piece is none or (after.is_ready(id) and not before.is_ready(id))
    })

    kept_whole =
      tx.keeps_rule("a piece is only added as its picture is delivered", pictures_come_whole)
    proved require kept_whole

    // These two are only proved, and never run.
    if not tx.skips_proof {
      proved require if before.has_whole_pictures() { after.has_whole_pictures() }
      proved require every id: JobId, bytes: List<u8> {
        if before.has_picture(id, bytes) and after.jobs.row(id) is not none {
          after.has_picture(id, bytes)
        }
      }
    }
  }
}

fn State.is_ready(self, id: JobId) -> Bool {
  @jobs.read(id, job => job.stage is :finished(:ready(_))) else false
}
