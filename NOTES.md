# Notes

## Open questions
- **How much padding should a record have?** The spec doesn't say. The sender chooses how many
  packets there are, and the least number of them that are spare. The transform needs a power of
  two, so rounding up can add more. All of it is used to solve for losses.
- **What is "an indication of their quality"?** Here it's exact or estimate, and an estimate comes
  with its root-mean-square error, in the samples' own units.
- **What if a packet is damaged, or belongs to another record?** The spec only speaks of loss,
  order and duplicates. A damaged packet counts as lost. A mix of records is refused, since picking
  one would let the order of arrival decide. So one stray packet costs a whole record, unless the
  sender gives each record its own id and the receiver sorts by it. The default id is always 0.
- **Should `decode` have a limit by default?** It has none, so that it reads all that `encode`
  writes. A default would protect a receiver that forgets to pass one, and refuse long records.
- **Does "across the whole record" mean every sample?** Here it means every stretch of time. A few
  closely related losses put all of their error in some of the samples, at regular intervals, and
  leave the others exact. Spreading it to all of them would take a new format.
- **May a determined record ever be called an estimate?** The spec only forbids the reverse. The
  solver works modulo 2^61 - 1, so with more than 37 losses it could happen, by a chance of about
  one in 10^18. No such loss is known. Ruling it out would take more primes, and a new proof.

## Rules that must always hold
1. When every packet arrives, I get my samples back exactly.
2. The order in which packets arrive, and how often each does, never changes what I get.
3. A record is never called exact unless the packets that arrived determine it, and then it's the
   record that was sent.
4. A loss that the padding can make up for costs me nothing.
5. A larger loss gives me the least-squares estimate. Its error is spread over the whole record,
   grows with each loss, and is as large as I'm told.
6. No bytes that arrive can crash my receiver, or make it rebuild a record that's over my limit.
7. No samples can crash my sender, and what `plan` tells me about sizes and losses is true.

## Other rules
- The record's mean, rounded down, travels in every packet and is taken out before the transform.
  So an estimate shrinks toward the mean and not toward zero, and a steady level adds no noise.
- The label only depends on the equations. A flat record that lost too much is an estimate, with an
  error of zero.
- An estimate's samples are rounded to the nearest integer, and limited to the range of an `i32`.
- An empty record is allowed, and is exact from any one of its packets.
- Two records with the same id are still told apart by their length, options and fingerprint.
