// Reads what the server shows, and sums it up for a scene to compare.
import json { Json }
import time { Date, TimeOfDay }
import server/scenarios { Reply }
import ./access { Trip }
import ./calendar { day_of }
import ./rules/editions { Edition, Language }
import ./rules/meetings { Visit }
import ./scenes { Reader, librarian }

// ## Replies as records

pub data ShownLoan is Json {
  id: Int,
  reader_id: Int,
  copy_id: Int,
  status: Text,
  lent_on: Date,
  due: Visit?,
  renewals: Int,
}

pub data ShownDelay { visit_id: Int, promised_for: Moment }

pub data ShownRequest is Json {
  id: Int,
  reader_id: Int,
  book_id: Int,
  language: Language,
  status: Text,
  copy_id: Int?,
  pickup: Visit?,
  due: Visit?,
  delayed_by: List<ShownDelay>,
}

pub fn ShownRequest.edition(self) -> Edition { Edition { book_id: @book_id, language: @language } }

pub data ShownTrip is Json { visits: List<Visit> }

pub data ShownLine {
  action: Text,
  visit_id: Int,
  date: Date,
  time: TimeOfDay,
  stop: Text,
  reader_id: Int,
  reader: Text,
  copy_id: Int,
  barcode: Text,
  title: Text,
  language: Language,
}

data ShownList is Json { trip: Trip, lines: List<ShownLine> }
data Page<T> { items: List<T> }

Page<T: Json> is Json

// Returns the first page of a list, as a librarian sees it.
pub fn items<T: Json + Owned>(path: Str) -> List<T> {
  json.decode<Page<T>>(librarian().get(path).body).items
}

pub fn lines(trip_id: Int) -> List<ShownLine> {
  json.decode<ShownList>(librarian().get("/trips/{trip_id}/packing-list").body).lines
}

// The loans, the requests, and each trip with its list, to check that nothing has changed.
pub fn everything() -> List<Text> {
  var paths: List<Text> = ["/loans", "/requests"]
  for trip in items<Trip>("/trips") {
    paths.extend(["/trips/{trip.id}", "/trips/{trip.id}/packing-list"])
  }

  paths.map(path => librarian().get(path).body)
}

// ## Replies in a few words

// As in "409 canceled".
pub fn refusal(reply: Reply) -> Text { "{reply.status()} {reply.text_at("code")}" }

data Dated is Json { status: Text, pickup: Visit? = none, due: Visit? }

fn dated(path: Str, to: Reader?) -> Dated {
  json.decode<Dated>((to?.client else librarian()).get(path).body)
}

// Sums up a loan as it's shown to that reader, or else to a librarian, as in "due on 7".
pub fn loan(id: Int, to: Reader? = none) -> Text {
  Dated { status, due, .. } = dated("/loans/{id}", to)
  "{status} on {day_of((due else return status).date)}"
}

// The same for a request, as in "promised from 7 to 28".
pub fn request(id: Int, to: Reader? = none) -> Text {
  Dated { status, pickup, due } = dated("/requests/{id}", to)
  promised = "{status} from {day_of((pickup else return status).date)}"
  "{promised} to {day_of((due else return promised).date)}"
}

pub type VisitLabel = day | time | stop

// Sums up a trip's packing list, as in "collect B-001 elle 7, pass_on B-001 niila 7". `by` is what
// each line ends with.
pub fn list(trip_id: Int, by: VisitLabel = :day) -> Text {
  lines(trip_id)
    .map(line => "{line.action} {line.barcode} {line.reader} {line.label(by)}")
    .join(", ")
}

fn ShownLine.label(self, by: VisitLabel) -> Text {
  match by {
    :day => "{day_of(@date)}"
    :time => "{@time.hour.zero_pad(2)}:{@time.minute.zero_pad(2)}"
    :stop => @stop
  }
}
