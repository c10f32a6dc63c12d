# Notes

## Open questions
- **Does an item still count toward the limit once it has been charged as overdue?** Here it does,
  since it's still unreturned. So a customer who keeps and pays for one has less room for good.
- **Is the limit a value or a number of items?** Here it's a value, the same for every customer, and
  it applies to a first exchange too.
- **What if a charge is declined?** The service decides on payments, and billing carries them out. A
  chain's later payments wait behind one that isn't settled, but its replacements still ship.
- **What about damaged goods?** The spec doesn't speak of them, so a matched arrival gets full credit.

## What must always hold
1. A customer is never refunded more along a chain than they paid into it.
2. A customer has paid for all that they keep, and never for more than the goods that they have.
3. An overdue item is charged once, and never before it's due. Its late arrival reverses that charge.
4. No replacement ships early if that would put the customer's unreturned goods over the shop's limit.
5. One arrival settles at most one item, and no item is settled twice.
6. Only support agents authorize exchanges, and only warehouse staff record arrivals. An admin may do both.
