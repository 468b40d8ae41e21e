// What becomes of a hall's offer: it's booked, declined for a reason, or booked and then canceled.
import json { Json }
import time { Date }

pub type Reason = dates | distance | cost

// What stood in a hall's way. The wording is fixed, so that it can't quote another hall's offer.
pub table Obstacle | reason: Reason | explanation: Str {
  too_far          | :distance      | "The hall is too far from the performer's home for a tour this short."
  too_near         | :distance      | "Another performance is nearer than you or its hall would allow."
  no_free_date     | :dates         | "Each of your dates is needed for another show, for driving or for rest."
  fee_too_low      | :cost          | "A date was free, but the fee wouldn't cover the extra travel and time away."
}

pub type Party = hall | performer

pub data Cancellation { date: Date, by: Party }
pub Cancellation is Json

pub type Outcome = booked(Date) | declined(Obstacle) | canceled(Cancellation)
