// Carries out a member's commands, and words their replies.
import server/rules
import ./job { Job, Member, Stage }
import ./protocol { MemberCommand }
import ./state { database, JobId }

pub fn run(member: Member, command: MemberCommand) -> Text {
  match command {
    :request(priority, figure) => {
      id = database.change(rules.no_caller(), (state, tx) => {
        state.request(member, priority, figure, tx.new_id())
      })

      "OK {id}"
    }
    :cancel(id) => {
      database.change(rules.no_caller(), (state, tx) => {
        tx.allow_when_full()
        state.withdraw(member, id)
      })

      "OK"
    }
    :list => listing(database.state().jobs_of(member, (id, job) => request_line(member, id, job)))
    :show(id) => "OK {database.state().job_of(member, id).figure.text()}"
  }
}

fn listing(lines: [Text]) -> Text {
  var text = "OK {lines.size}"
  for line in lines { text.add("\n{line}") }

  text
}

fn request_line(member: Member, id: JobId, job: Job) -> Text {
  "{id} {stage_word(job.stage)} {job.requesters[member]} {job.priority()} {job.figure.settings_text()}"
}

table stage_word(stage: Stage) -> Str {
  :queued       => "queued"
  :rendering(_) => "rendering"
}
