# Reviews

## 2027-01-07, after backups were added
**No bug found.**

### What was tried, on the built server
- **A separate brute-force model,** on 900 small shops. It agreed on 7,200 questions about a line (873 with a backup listed, 772 with a mix) and 7,200 records, with their refusals, totals and counts, and on cancelling and restarts.
- **Odd input:** repeated keys, nulls, misspelled fields, exponents, a fourth decimal place, options named `1` and `true`, huge counts, empty and chunked bodies, and bad page cursors.
- **Strangers and repeats:** each role on another's backup, a demoted picker, an `idempotency-key` that's repeated, reused or someone else's, and joining under a departed admin's name.
- **Sixteen callers at once,** placing, recording, cancelling and naming backups, with the server killed five times. Every pack was on a shelf or in one bag. A second server on the same data, and a data file cut short, are both refused at startup. A linked data folder works.
- **The largest input:** 5,000 products of 200 values, with 100 callers asking at once; a product counted at 5,000 stores; an account with 3,000 orders of 200 lines; and a 71 MB order, which could still be listed, given a backup, finished or cancelled. The slowest single ranking took 1.1 s, on 5,000 products with 100 `worst_to_best` rules of 400 options.

### For the owner to decide
README.md or NOTES.md allows each of these, and some are settled, but each could hurt a user. All were seen. The milk is that of the backups ticket, with an order for two `whole` at 200 cents.

1. **Deleting a product and saving it again can end a restriction's cover.** Ann has `nuts` `{"be":false}` for the category `plant`. `almond`, with nuts, moves from `plant` to `milk`, and is rightly left out. A manager deletes it and saves it again in `milk`. It's then her first suggestion.
2. **The ordered product is never checked against restrictions.** Ann rules out nuts everywhere. After her order is placed, `whole` is corrected to have nuts. `{"found":2}` and the finish both get 200, with no warning. A substitute with that correction would stop the finish.
3. **A backup that can never be offered is accepted without a word.** Ann names `oat`, in another category, or a milk at 261 cents, one over the price limit. She gets 200 and the line shows it. The picker's list doesn't have it, and recording it gets 409 `not_allowed`. This is the open question in NOTES.md.
4. **A reused SKU is shown as the customer's choice.** Ann names `light`. It's deleted, and a goat's milk at 250 cents is saved and stocked as `light`. That comes first, with `is_backup`, though she never chose it.
5. **A picker can learn a restriction.** Asking for Ann gave `"breaks_restriction":1`, and asking with the picker's own id showed that the product was `almond`.
6. **A customer who deletes their account takes a picked order with them.** After `{"found":2}`, the order gets 404 for staff and the count stays at 0, so nothing says which packs to put back. The picker's repeat with its `idempotency-key` still gets 200, and shows the order.
7. **An order doesn't keep the price or size that was ordered.** A line is recorded at 400 cents. `whole` is then changed to 500 ml at 900 cents, and the same record, sent again, makes the total 1,800.
8. **A late repeat of a placement brings back a cancelled order.** Place, name a backup, cancel, and send the placement again with no `idempotency-key`. The order is open again, without its backup.
9. **Finishing doesn't check the profile again.** `nuts` must match, and `farm` is recorded and then corrected to have nuts. For a customer with no restriction, the finish gets 200.
10. **Cancelling after a recount can count packs twice.** Record the store's two packs, count the shelf as 2 once they're back on it, and cancel. The count is 4.
11. **A search that's cut short can list nothing.** 1,001 g is missing, and the amount has to be exact. There's one pack each of 300 products with even weights from 250 to 448 g, and of a less close one of 401 g. The list is empty, with `"complete":false`, though 250 + 350 + 401 g would do. With 200 such products it's found.

NOTES.md puts the limit on an order's size down to a request's memory. The 413 that was seen, at about that size, names the limit of 64 MiB on one change.

## 2027-01-07, a second look at the same program
**No bug found.** This review looked where the one above didn't.

### What was tried, on the built server
- **The wording and numbers of sentences,** against a separate model, for 2,883 suggestions (1,370 of them mixes). They had numbers from 0.001 to 1,000,000,000, all three units, unknown values, and shared or non-ASCII names.
- **Real older releases.** Data from the first saved format, killed just after 20 accounts were deleted, opened with the same products, counts, restrictions and ranking. Two older releases refused today's data and left it whole.
- **Changes during picking:** 12 callers made 110,000 requests, which moved and deleted products, closed stores, changed restrictions and deleted accounts while orders were picked. None got a 5xx, no finished order changed, nobody's list had another's order, and a kill afterward lost nothing.
- **A failing disk.** With a limit on file size, 755 of 1,500 records got 507, and after a kill just the others were saved, with their counts. Once the data folder or its files are replaced in use, writes get 503.
- **Ordinary categories** of 20 to 200 products, with 1 to 100 packs missing. None of 360 searches was cut short with `max_products` 3, and 4 of 360 were with 5, none of them empty. With 150 callers running a search that's cut short, all got the same answer, within 1.5 s.
- **Input and lists:** two conditions in one `must`, two rules for one attribute, another list's or customer's cursor, odd paths, and paging through large orders across a restart and a cancellation.
- **Accounts:** an `ADMIN_NAME` that a customer holds, a role sent with joining, an `idempotency-key` on joining and logging in, and joining again after leaving. README.md's example gives the answer that it shows.

### For the owner to decide
These follow on from the eleven above, with the same milk. Each was seen, and none breaks a written rule. Unless it says otherwise, Ann rules out nuts everywhere.

12. **A stale save undoes an allergen's correction.** Mo reads `small`. Another manager corrects it to have nuts, and it's rightly left out. Mo sends back what he read, with a new price, and gets 200. `small` is Ann's first suggestion again. Replies have no `ETag`, and `If-Match` is ignored.
13. **A stale save drops a restriction.** Ann adds `nuts` to an empty list. A device that still has the empty list adds a limit on `fat`, and gets 204. `almond` is then offered.
14. **A correction under the wrong case makes a second product.** Saving `SMALL` with nuts gets 200, just as an update does, and `small` is still her first suggestion.
15. **A restriction with a category misses a product that's first saved elsewhere.** If Ann rules out nuts only in `plant`, she's offered `almond`, which has always been in `milk`. README.md warns of this.
16. **A backup that's short of packs can still come first.** Ten `whole` are missing, and the store has nine of the backup, `light`. Nine is 90%, so they're listed ahead of 20 `small`, which make the exact amount, and with `limit` 1 they're all that's listed. NOTES.md reads the ticket's "too few packs" this way, but it could also mean fewer than the ten that would be best.
17. **A substitute can take a pack that the same order needs.** An order has one `whole` and one `farm`, and the store has one `farm` and no `small`. `farm` is the first suggestion for `whole`. Once that's recorded, the `farm` line gets 409 `not_in_stock`.
18. **A count that arrives late lets a pack be recorded twice.** The last `farm` is recorded, and then a count of 1 from before that is saved. A second order records it too.
19. **Making someone an admin by mistake can't be undone.** Setting their role back gets 403 `outranked`.
20. **Strangers can fill the server's memory.** With `STET_MEMORY` at 256 MiB, one address joined 450 times and saved the largest restrictions, which filled it in 10 s. Ann's new restriction got 507, though it was saved 20 s later. Joining got 503, even after a restart. Pickers could still log in and record, and no route lets an admin remove an account.

Three things that a client would notice are in neither README.md nor NOTES.md:
- Ten minutes after logging in, `DELETE /me` needs a `password`. Without one it gets 403, "the password is wrong". Before then, even a wrong one deletes the account.
- A page of large orders can have fewer than `limit`, as few as one, so only a null `next` ends a list.
- Repeating a finish with its `idempotency-key` gets 409 `already_done` if the order is very large, as one of 1.4 MB was.
