// The gas that the dispatcher wants kept in hand against a trip.
import ./line { most_in_hand }

// In whole tonnes.
pub type Reserve = Int where 0 <= it <= most_in_hand
