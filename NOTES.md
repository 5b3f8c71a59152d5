# Notes

## Rules that must always hold

Substitutes:
1. I'm never offered a product that breaks one of my restrictions, or that lacks the data to check one.
2. A substitute matches the missing item wherever it must match, and is no worse wherever it may only improve.
3. The packs that I'm told to pick are whole and in stock, and none is the missing item.
4. What I get, and what I pay, are within the category's allowed ranges.
5. Every difference in content, amount and price is explained.
6. The same catalog and stock always give the same ranking.
7. The list is in order and keeps to its limits, and a product that would do alone is only left out for better suggestions. The one exception is my backup, which goes ahead of them on its own line's list alone.

Orders:

8. No pack is picked twice or lost: an order changes counts by exactly the packs that it records or puts back, even with pickers at the same moment, or a crash.
9. A substitute is recorded only if it keeps every rule of a suggestion.
10. No order is finished with a substitute that my restrictions then rule out, or with found packs whose product was corrected to break one since the order was placed. An order that's older than the rule on corrections is exempt from it.
11. A finished order never changes.

The catalog and the stock:

12. Every saved value, rule and restriction fits the dictionary of attributes.
13. Once a restriction of mine covers a product, no move of that product and no change to a category ends that. Nor does deleting the product and saving it again under the same SKU.
14. No new product's SKU differs only in case from one in the catalog.
15. Stock is counted only at open stores.
16. A save with an outdated tag changes nothing, even when two arrive together.

Access:

17. Only I can read or change my restrictions, and only I can set or remove the backups on my orders.
18. Only staff and I can see my orders.
19. Only managers change the catalog, or open or close a store.
20. A wrong password never deletes my account.

## Other rules
These are the rules that neither SPEC.md nor README.md gives.

### Accounts
- No admin can demote another, or change their own role. An admin's access ends only when they delete their account. If the last one leaves, starting with a new `ADMIN_NAME` adds another.
- After five wrong passwords at `PUT /me/password` or `DELETE /me`, further tries at either are slowed, and can get 429.
- Deleting an account removes even an order that's being picked, and nothing then says which packs to put back. For a day, staff who repeat a write with its `idempotency-key` may still get their first reply, which shows the order.

### The catalog and restrictions
- A profile, a product or a restriction is refused if it names an attribute, an option or a category that isn't defined, except in `earlier_categories`.
- A save of a product, a category or restrictions is refused for the first of these: a body that can't be read (400), `If-Match` (412), something that doesn't fit the catalog (400), and `sku_taken`.
- A category can be deleted while restrictions name it, since a refusal would reveal them. Until it comes back, a customer can keep those as they are, but nobody can save a new one that names it.
- A name that's repeated, or is the product's present category, doesn't count toward the 100 earlier categories. A product with a full list, even a deleted one, can only move to a category that's on it.
- A product has one price in all stores, and one value for each attribute. So each allergen needs a flag of its own, and can't be an option of one choice.
- A restriction with no category rules out every product that lacks its attribute, even where the attribute makes little sense.

### Stock
- Any picker can count any open store. A product that a store hasn't counted is out of stock there, and deleting a product deletes its counts.
- A stock update saves all of its counts or none, and closing a store deletes all or none.
- A count replaces the one before it, whenever the shelf was looked at. So one that arrives late can bring back a pack that has since been recorded, and a second order can then record it too.
- Cancelling, or recording a line again, adds the earlier packs to the count as it is then. So a picker who counts a shelf should leave out the packs that are in bags.
- The limit on a count applies to what a request would leave. So recording the same packs again works at a full count, and so does asking.
- Suggested packs aren't reserved, so two pickers can be shown the same last pack, and the first to record it gets it. A substitute can even take a pack that another line of the same order needs.

### Substitutes and backups
- Missing data for an attribute that must match or may only improve rules a product out, whichever of the two products lacks it. So a missing item with such a gap has no substitutes until a manager fills it in.
- An improvement neither raises nor lowers closeness. An option that `worst_to_best` leaves out can only replace itself.
- Grams and milliliters are never converted, and a customer can't narrow a category's ranges of amount and price.
- The missing item isn't offered even if its count is above 0.
- The search for mixes is likeliest to stop early with hundreds of products that nearly fit, a large order, or a `max_products` over 3. Its list can then be empty, though a mix would do.
- A backup is judged each time that a picker asks, by the catalog, counts and restrictions as they then are. Its product can be deleted, and whatever is next saved under that SKU is then listed as the backup.
- A backup that's short of packs still comes first, in the best number that the store has, if that's within the allowed ranges.

### Orders
- When an order is placed again, an id that's in use is checked before any 404. An exact repeat returns the order as it now is, even if it's finished and its store has since closed. Anything different gets 409, even if it names something unknown.
- A cancelled order's id can be used again. So a late repeat of its placement, with no `idempotency-key`, opens it again without its backups.
- A line is judged and priced by the catalog as it is when it's recorded, even if it's sent again unchanged. Finishing checks the picked products against the restrictions alone, and not against the profile.
- A record is refused for the first of these: an unknown order or line (404), a finished order (409), a `found` or `picks` that doesn't suit the quantity (400), an unknown pick (404), `not_allowed`, `not_in_stock`, and `count_too_high`. Empty `picks` are no picks.
- Naming or removing a backup is refused for the first of these: a body that can't be read (400), an unknown order (404), someone else's order (404, or 403 for staff), an unknown line (404), a finished order (409), the line's own product (400), and an unknown product (404). Staff can name backups on their own orders.
- A finished order outlasts its store and its products, so asking, recording or cancelling still gets 409 and not 404.

### Names and sizes
- Names and ids are 1 to 64 of a-z, 0-9, _ and -. A SKU may have capitals too, and they come first in SKU order, which is by bytes.
- Prices are in cents of one currency, from 1 to 100,000,000. A pack's amount is a whole number from 1 to 1,000,000, and a count is at most 1,000,000. An attribute's number is from 0 to 1,000,000,000, with up to three decimal places.
- A category has at most 100 rules, a product 200 values, a choice 1,000 options, a customer 100 restrictions and a stock update 10,000 counts.
- `quantity`, in a question or an order's line, is from 1 to 1,000. A question's `limit` is at most 50, `max_products` 5, `max_packs_per_item` 100 and a percentage 1,000.
- A request's body is at most 256 KiB, or 64 KiB for restrictions and 1 MiB for stock.
- An order has to fit in one change to the store, whose limit is 64 MiB, or about 70 MB of JSON. That takes dozens of lines whose picks differ in hundreds of attributes. A record past that gets 413, and the order can still be cancelled, or its other lines recorded without picks.

### Memory, time and the disk
- Strangers can fill the server's memory, since anyone can join and save restrictions, and no route lets an admin remove an account. With `STET_MEMORY` at 256 MiB, 450 accounts with the largest restrictions filled it. Saving restrictions can then get 507 and joining 503, even after a restart.
- An open order keeps its products' values in memory until it's finished or removed. That's about 9 MB for 200 products that each have 200 of the longest values.
- The search for mixes has taken up to 0.3 s on a category of 5,000 products, and a whole ranking 1.1 s with the largest profile.
- Other saves wait while a store is closed, which takes about 3 s for 200,000 counts, or while an account is deleted, which takes about 2 s for 3,000 open orders of 200 lines. Closing a store with 400,000 counts of the longest SKUs needs more memory than a request has, and gets 413.
- A write that the disk has no room for gets 507, and writes get 503 once the data folder or its files are replaced in use. The server won't start on data that another is using, or whose file has been cut short.
