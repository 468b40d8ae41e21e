# Village Hall Tour Offers

An HTTP service that turns village halls' sealed offers into a solo performer's tour.
