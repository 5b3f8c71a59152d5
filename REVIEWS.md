# Reviews

## 2027-01-07, after backups were added
**No bug found.**

### What was tried, on the built server
- **A separate brute-force model,** on 900 small shops. It agreed on 7,200 questions about a line (873 with a backup listed, 772 with a mix) and 7,200 records, with their refusals, totals and counts, and on cancelling and restarts.
- **Odd input:** repeated keys, nulls, misspelled fields, exponents, a fourth decimal place, options named `1` and `true`, huge counts, empty and chunked bodies, and bad page cursors.
- **Strangers and repeats:** each role on another's backup, a demoted picker, an `idempotency-key` that's repeated, reused or someone else's, and joining under a departed admin's name.
- **Sixteen callers at once,** placing, recording, cancelling and naming backups, with the server killed five times. Every pack was on a shelf or in one bag. A second server on the same data, and a data file cut short, are both refused at startup. A linked data folder works.
- **The largest input:** 5,000 products of 200 values, with 100 callers asking at once; a product counted at 5,000 stores; an account with 3,000 orders of 200 lines; and a 71 MB order, which could still be listed, given a backup, finished or cancelled. The slowest single ranking took 1.1 s, on 5,000 products with 100 `worst_to_best` rules of 400 options.

### For the owner to decide
README.md or NOTES.md allows each of these, and some are settled, but each could hurt a user. All were seen. The milk is that of the backups ticket, with an order for two `whole` at 200 cents.

1. **Deleting a product and saving it again can end a restriction's cover.** Ann has `nuts` `{"be":false}` for the category `plant`. `almond`, with nuts, moves from `plant` to `milk`, and is rightly left out. A manager deletes it and saves it again in `milk`. It's then her first suggestion.
2. **The ordered product is never checked against restrictions.** Ann rules out nuts everywhere. After her order is placed, `whole` is corrected to have nuts. `{"found":2}` and the finish both get 200, with no warning. A substitute with that correction would stop the finish.
3. **A backup that can never be offered is accepted without a word.** Ann names `oat`, in another category, or a milk at 261 cents, one over the price limit. She gets 200 and the line shows it. The picker's list doesn't have it, and recording it gets 409 `not_allowed`. This is the open question in NOTES.md.
4. **A reused SKU is shown as the customer's choice.** Ann names `light`. It's deleted, and a goat's milk at 250 cents is saved and stocked as `light`. That comes first, with `is_backup`, though she never chose it.
5. **A picker can learn a restriction.** Asking for Ann gave `"breaks_restriction":1`, and asking with the picker's own id showed that the product was `almond`.
6. **A customer who deletes their account takes a picked order with them.** After `{"found":2}`, the order gets 404 for staff and the count stays at 0, so nothing says which packs to put back. The picker's repeat with its `idempotency-key` still gets 200, and shows the order.
7. **An order doesn't keep the price or size that was ordered.** A line is recorded at 400 cents. `whole` is then changed to 500 ml at 900 cents, and the same record, sent again, makes the total 1,800.
8. **A late repeat of a placement brings back a cancelled order.** Place, name a backup, cancel, and send the placement again with no `idempotency-key`. The order is open again, without its backup.
9. **Finishing doesn't check the profile again.** `nuts` must match, and `farm` is recorded and then corrected to have nuts. For a customer with no restriction, the finish gets 200.
10. **Cancelling after a recount can count packs twice.** Record the store's two packs, count the shelf as 2 once they're back on it, and cancel. The count is 4.
11. **A search that's cut short can list nothing.** 1,001 g is missing, and the amount has to be exact. There's one pack each of 300 products with even weights from 250 to 448 g, and of a less close one of 401 g. The list is empty, with `"complete":false`, though 250 + 350 + 401 g would do. With 200 such products it's found.

NOTES.md puts the limit on an order's size down to a request's memory. The 413 that was seen, at about that size, names the limit of 64 MiB on one change.
