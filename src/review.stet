// The leaders' list of the runs that have gone longest without a new best.
import server/backend { Now, User }
import ./access
import ./board { RunSummary }
import ./requests { Case, case_for }
import ./roles { Role }
import ./state { State }

export query queue(user: User, db: State, now: Now) -> List<Case> {
  claim succeeds == (user.role >= Role.leader.rank())

  // It has just the runs on the board, with their true counts, and the highest count comes first.
  claim if succeeds {
    every case in result {
      access.belongs_on_board(db, case.run.id) and case.run.is_true_to(db, user, now)
    }
  }

  claim if succeeds {
    every id: Text {
      if access.belongs_on_board(db, id) {
        any case in result { case.run.id == id }
      }
    }
  }

  claim if succeeds {
    every i in 1..result.size {
      result[i - 1].run.days_without_best >= result[i].run.days_without_best
    }
  }

  access.check_leader(user)
  longest_first(
    access.running(db, user).filter_map(((id, run)) => case_for(db, user, id, run, now))
  )
}

// Every query sends summaries that are true. So at any one moment, a run's owner and each leader
// get the same last word about it, whether that's for the board, My runs or this list.
pub proof fn badges_agree(
  db: State,
  now: Moment,
  reader: User,
  card: RunSummary,
  leader: User,
  row: RunSummary,
) {
  require card.id == row.id and card.is_true_to(db, reader, now) and row.is_true_to(db, leader, now)
  require leader.role >= Role.leader.rank()
  require reader.role >= Role.leader.rank() or db.runs.row(card.id)?.owner_id == reader.id

  claim card.last_word == row.last_word
}

// Ties keep their order, so the run that was added first comes first.
fn longest_first(cases: [Case]) -> List<Case> {
  claim is_permutation(result, cases)
  claim every i in 1..result.size {
    result[i - 1].run.days_without_best >= result[i].run.days_without_best
  }

  cases.sorted_by(case => -i128(case.run.days_without_best))
}
