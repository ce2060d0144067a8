# Notes

## Open questions
- **How much padding should a record have?** The spec doesn't say. The sender chooses how many
  packets there are, and the least number of them that are spare. The transform needs a power of
  two, so rounding up can add more. All of it is used to solve for losses.
- **What is "an indication of their quality"?** Here it's exact or estimate, and an estimate comes
  with its root-mean-square error, in the samples' own units.
- **What if a packet is damaged, or belongs to another record?** The spec only speaks of loss,
  order and duplicates. A damaged packet counts as lost. A mix of records is refused, since picking
  one would let the order of arrival decide.

## Rules that must always hold
1. When every packet arrives, I get my samples back exactly.
2. The order in which packets arrive, and how often each does, never changes what I get.
3. A record is never called exact unless the packets that arrived determine it, and then it's the
   record that was sent.
4. A loss that the padding can make up for costs me nothing.
5. A larger loss gives me the least-squares estimate. Its error is spread over the whole record,
   grows with each loss, and is as large as I'm told.
6. No bytes that arrive can crash my receiver.
7. No samples can crash my sender, and what `plan` tells me about sizes and losses is true.

## Other rules
- The record's mean, rounded down, travels in every packet and is taken out before the transform.
  So an estimate shrinks toward the mean and not toward zero, and a steady level adds no noise.
- The label only depends on the equations. A flat record that lost too much is an estimate, with an
  error of zero.
- An estimate's samples are rounded to the nearest integer, and limited to the range of an `i32`.
- The solver works modulo 2^61 - 1. With more than 37 losses, that could in theory call a determined
  record an estimate. It can't do the reverse.
- An empty record is allowed, and is exact from any one of its packets.
- Two records with the same id are still told apart by their length, options and fingerprint.
