// Decides which obligation an arrival settles. Slips are often wrong, so the goods have to fit, and
// the slip only says whose they are and helps to choose among items of the same kind.
import sql { Row }
import ./chain { Status }
import ./money { Price }

pub data Candidate is Row {
  id: Int,
  customer: Text,
  sku: Text,
  price: Price,
  status: Status,
  due_at: Moment?,
}

// `slip_item` is the item whose slip came with the goods, whatever its status.
pub data Clues { sku: Text, sender: Text?, slip_item: Candidate? }

// Whom the arrival belongs to.
pub fn Clues.owner(self) -> Text? { @sender else @slip_item?.customer }

spec fn is_expected(item: Candidate, sku: Str) -> Bool {
  item.sku == sku and item.status is not :kept | :damaged | :returned | :canceled
}

spec fn could_be(item: Candidate, clues: Clues) -> Bool {
  is_expected(item, clues.sku)
    and if clues.sender is some(sender) {
      item.customer == sender
    } else {
      clues.slip_item is some(slip_item) and item.customer == slip_item.customer
    }
}

spec fn is_in_doubt(clues: Clues) -> Bool {
  clues.slip_item is some(slip_item)
    and is_expected(slip_item, clues.sku)
    and clues.sender is some(sender)
    and sender != slip_item.customer
}

spec fn is_due_sooner(item: Candidate, other: Candidate) -> Bool {
  match (item.due_at, other.due_at) {
    (some(mine), some(theirs)) => mine < theirs
    (some(_), none) => true
    (none, _) => false
  }
}

spec fn stands_in_for(item: Candidate, slip_item: Candidate) -> Bool {
  (item.status, slip_item.status) is (:owed, :owed)
    and item.price == slip_item.price
    and slip_item.due_at is not none
    and is_due_sooner(item, slip_item)
}

spec fn goes_before(item: Candidate, other: Candidate) -> Bool {
  if item.status != other.status { return item.status is :owed or other.status is :awaited }
  is_due_sooner(item, other) or (item.due_at == other.due_at and item.id < other.id)
}

pub fn choose(candidates: [Candidate], clues: Clues) -> Candidate? {
  claim (result is not none)
    == (candidates.any(item => could_be(item, clues)) and not is_in_doubt(clues))
  claim if result is some(chosen) { candidates.has(chosen) and could_be(chosen, clues) }
  spec possible = candidates.filter(item => could_be(item, clues))
  claim if result is some(chosen) {
    if possible.first_where(item => clues.slip_item?.id == item.id) is some(slip_item) {
      (chosen == slip_item or stands_in_for(chosen, slip_item))
        and not possible.any(item => stands_in_for(item, slip_item) and goes_before(item, chosen))
    } else {
      not possible.any(item => goes_before(item, chosen))
    }
  }

  // An item with no deadline may yet be canceled, and is only refunded then if it's known to be
  // back.
  claim if possible.first_where(item => clues.slip_item?.id == item.id) is some(slip_item)
      and clues.slip_item == slip_item {
    slip_item.due_at is not none or result == slip_item
  }

  // Nobody is credited for a parcel whose slip and goods both say that it's someone else's.
  claim if result is some(chosen) and clues.slip_item is some(slip_item) {
    chosen.customer == slip_item.customer or not is_expected(slip_item, clues.sku)
  }

  customer = try clues.owner()

  // Either the sender or the slip is wrong, and an agent has to say which.
  if clues.slip_item is some(slip_item)
      and slip_item.customer != customer
      and slip_item.fits(clues.sku) {
    return none
  }

  fitting = candidates.filter(item => item.customer == customer and item.fits(clues.sku))
  slip_item =
    fitting.first_where(item => clues.slip_item?.id == item.id) else return most_urgent(fitting)

  // Nobody should be charged for one item because they sent it back under its twin's slip.
  most_urgent(fitting.filter(item => item.is_earlier_twin_of(slip_item))) else slip_item
}

// Whether an agent may match a parcel to an item of this customer's. One whom the agent has named
// overrides both the sender and the slip. The SKUs may differ, since the goods may have been
// mislabeled or misread.
pub fn may_match_by_hand(
  customer: Str,
  sender: Str?,
  slip_customer: Str?,
  named_customer: Str?,
) -> Bool {
  if named_customer is not none { return named_customer == customer }
  sender == customer or slip_customer == customer
}

fn Candidate.fits(self, sku: Str) -> Bool { @sku == sku and @status is :awaited | :owed | :charged }

fn Candidate.is_earlier_twin_of(self, other: Candidate) -> Bool {
  @status is :owed
    and other.status is :owed
    and @price == other.price
    and @due_at is some(mine)
    and other.due_at is some(theirs)
    and mine < theirs
}

fn most_urgent(items: [Candidate]) -> Candidate? {
  // Items with no deadline yet come after the others of their rank, and go by age.
  items.min_by(item => {
    (rank(item.status), item.due_at is none, item.due_at else Moment.epoch(), item.id)
  })
}

// Preventing a charge comes before reversing one.
table rank(status: Status) -> Int {
  :owed    => 0
  :charged => 1
  :awaited or :kept or :damaged or :returned or :canceled => 2
}
