// Brings what earlier releases saved up to date. This runs at each start, before the server serves,
// and finds nothing to do once it has been done.
import server/backend { Tx }
import server/jobs { Queue }
import server/rules
import ./notices { Notices }
import ./state { database, State }

// Earlier releases had no lines for notices, and gave every notice a job.
pub fn line_up_earlier_jobs() {
  database.change(rules.no_caller(), (db, tx) => {
    for id in db.profiles.all().keys() {
      if db.unsent.count_under(id) == 0 { line_up(edit db, edit tx, id) }
    }
  })
}

fn line_up(edit db: State, edit tx: Tx, to_id: Str) {
  while (Notices {}).first_for(tx, to_id) is some(job) {
    db.unsent.put((to_id, job.value.entry_id), ())
    Notices {}.cancel(edit tx, job)
  }

  // Or `notices.queue` would bring back any that were given up.
  Notices {}.remove_for(edit tx, to_id)
  notices.start_next(db, edit tx, to_id)
}
