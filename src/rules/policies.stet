// What the librarians have decided about how long a book may be kept.
import json { Json }
import sql { Row }

pub type LoanDays = Int where 1 <= it <= 365
pub type RenewalLimit = Int where 0 <= it <= 20

pub data Policy { shortest_loan_days: LoanDays, most_renewals: RenewalLimit }
pub Policy is Json
pub Policy is Row
