// Reads what the server shows, and sums it up for a scene to compare.
import json { Json }
import ./calendar { day_of }
import ./rules/meetings { Visit }
import ./scenes { Reader, librarian }

data Dated is Json { status: Text, pickup: Visit? = none, due: Visit? }

fn dated(path: Str, to: Reader?) -> Dated {
  json.decode<Dated>((to?.client else librarian()).get(path).body)
}

// Sums up a loan as it's shown to that reader, or else to a librarian, as in "due on 7".
pub fn loan(id: Int, to: Reader? = none) -> Text {
  Dated { status, due, .. } = dated("/loans/{id}", to)
  "{status} on {day_of((due else return status).date)}"
}

// The same for a request, as in "promised from 7 to 28".
pub fn request(id: Int, to: Reader? = none) -> Text {
  Dated { status, pickup, due } = dated("/requests/{id}", to)
  promised = "{status} from {day_of((pickup else return status).date)}"
  "{promised} to {day_of((due else return promised).date)}"
}
