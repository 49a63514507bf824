// Who is to have one copy, and when.
import ./due_dates { Due }
import ./editions { Edition }
import ./meetings { Visit }

// `aboard` means on the trip that's under way.
pub type Whereabouts = on_shelf | aboard | lent(Due)
pub data BookCopy { id: Int, edition: Edition, whereabouts: Whereabouts }

// The copy is the reader's from `pickup` until `due`, or for good if no visit to return it at is
// scheduled yet. The next reader may collect it at the very visit where it's returned.
pub data Promise { request_id: Int, copy_id: Int, pickup: Visit, due: Visit? }

pub spec fn Promise.holds_at(self, moment: Moment) -> Bool {
  @pickup.arrives_at <= moment and not (@due is some(due) and due.arrives_at <= moment)
}

pub fn is_back_by(due: Visit?, pickup: Visit) -> Bool {
  due is some(visit) and visit.arrives_at <= pickup.arrives_at
}

fn are_apart(a: Promise, b: Promise) -> Bool {
  is_back_by(a.due, b.pickup) or is_back_by(b.due, a.pickup)
}

fn BookCopy.is_back_for(self, pickup: Visit) -> Bool {
  if @whereabouts is :lent(due) { is_back_by(due.visit(), pickup) } else { true }
}

pub type Schedule { pub readonly book_copy: BookCopy, pub readonly promises: List<Promise> }
  claim every j in 0..@promises.size {
    every i in 0..j { are_apart(@promises[i], @promises[j]) }
  }
  claim every promise in @promises {
    promise.copy_id == @book_copy.id and @book_copy.is_back_for(promise.pickup)
  }

pub fn Schedule.new(book_copy: BookCopy) -> Schedule { Schedule { book_copy, promises: [] } }

pub fn Schedule.has_room_for(self, promise: Promise) -> Bool {
  promise.copy_id == @book_copy.id
    and @book_copy.is_back_for(promise.pickup)
    and @promises.all(other => are_apart(other, promise))
}

pub fn Schedule.add(edit self, promise: Promise) {
  proved require @has_room_for(promise)

  @promises.push(promise)
}

// At no moment is a copy promised to two readers, or to one while another may still keep it.
pub proof fn one_reader_at_a_time(schedule: Schedule, moment: Moment, i: Size, j: Size) {
  require i < schedule.promises.size and j < schedule.promises.size
  require schedule.promises[i].holds_at(moment)

  claim i == j or not schedule.promises[j].holds_at(moment)
  claim if schedule.book_copy.whereabouts is :lent(due) {
    due is :at(visit) and visit.arrives_at <= moment
  }
}
