# Notes

## Rules that must always hold
1. I'm never offered a product that breaks one of my restrictions, or that lacks the data to check one.
2. A substitute matches the missing item wherever it must match, and is no worse wherever it may only improve.
3. The packs that I'm told to pick are whole and in stock, and none is the missing item.
4. What I get, and what I pay, are within the category's allowed ranges.
5. The same catalog and stock always give the same ranking.
6. Every difference in content, amount and price is explained.
7. Only I can read or change my restrictions, and only managers can change the catalog.
8. The list is in order and keeps to its limits, and a product that would do alone is only left out for better suggestions. The one exception is a line's backup, which goes ahead of them.
9. Every saved value, rule and restriction fits the dictionary of attributes.
10. Once a restriction of mine covers a product, no move of that product and no change to a category ends that. Nor does deleting the product and saving it again.
11. Stock is counted only at open stores, and only managers open or close them.
12. No pack is picked twice or lost: an order changes counts by exactly the packs that it records or puts back, even with pickers at the same moment, or a crash.
13. A substitute is recorded only if it keeps every rule of a suggestion, and no order is finished with one that my restrictions then rule out.
14. Only staff and I can see my orders, and a finished one never changes.
15. Only I can set or remove the backups on my order.
16. Apart from putting my backup first, the picker's list keeps its order, and no other line's list changes.
17. No order is finished with found packs whose product was corrected, since the order was placed, to break my restriction. The exception is an order that's older than this rule.
18. A save with an outdated tag changes nothing, even when two arrive together.
19. No new product's SKU differs only in case from one in the catalog.
20. A wrong password never deletes my account.

## Other rules
The owner has settled these:
- Stock is stored for each store, and isn't reserved, so two pickers can be shown the same last pack. Only the first to record it gets it.
- A category's manager sets the allowed amount and price, as percentages of the whole missing order line. A customer can't narrow them. A product has one price in all stores.
- Missing data for an attribute that must match or may only improve rules a product out, whichever of the two products lacks it. So a missing item with such a gap has no substitutes until a manager fills it in.
- The search for mixes may stop early, and says so. It can then miss the best mix, or the only one. That's likeliest with hundreds of products that nearly fit, a large order, or a `max_products` over 3.
- No admin can demote another, or change their own role. An admin's access ends only when they delete their account. If the last one leaves, starting with a new `ADMIN_NAME` adds another.
- Pickers aren't shown a customer's restrictions. README.md says what one could still infer.
- A new restriction can't name a deleted category, though it would cover the products that have been in it.
- When an order is placed again, an id that's in use is checked before any 404. An exact repeat returns the order, even if it's finished and its store has since closed, and anything different gets 409, even if it names something unknown.
- Packs go back on top of a recount. Cancelling, or recording a line again, adds the earlier packs to the count as it is then. So a picker who counts a shelf should leave out the packs that are in bags.
- A backup that breaks a rule of a suggestion isn't listed. It's still saved and shown on the line, and the customer isn't told.
- A backup has too few packs only if no number of them is within the allowed ranges. Its best number of packs is the best that the store has.

The rest:
- An attribute can't be deleted, and can't change its type or unit. A choice can gain options but not lose them.
- A profile, a product or a restriction is refused if it names an attribute, an option or a category that isn't defined, except in `earlier_categories`.
- Deleting a category leaves the restrictions that name it, since a refusal would reveal them. They go on covering the products that have been in it. Until it comes back, their customer can keep them as they are, but can't save a new one that names it.
- The limit of 100 earlier categories is on the list that a save would leave. A name that's repeated, or is the product's present category, doesn't count. A product with a full list can only move to a category that's on it.
- A product has one value for each attribute. So each allergen needs a flag of its own, and can't be an option of one choice.
- A restriction with no category rules out every product that lacks its attribute, even where the attribute makes little sense.
- An improvement neither raises nor lowers closeness. An option that `worst_to_best` leaves out can only replace itself.
- Grams and milliliters are never converted.
- The missing item is never offered, even if its count is above 0, and asking doesn't change that count.
- A product that a store hasn't counted is out of stock there. Any picker can count any open store.
- Closing a store deletes all of its counts or none, and other saves wait meanwhile: about 3 s for 200,000 counts. With 400,000 counts of the longest SKUs it needs more memory than a request has, and gets 413.
- A stock update saves all of its counts or none. Deleting a product deletes its counts.
- A store that isn't open, or an unknown product or customer, gets 404. It's never treated as empty shelves or as having no restrictions.
- A finished order outlasts its store and its products. It can still be read and finished again, and asking, recording or cancelling gets 409, not 404.
- A record is refused for the first of these: an unknown order or line (404), a finished order (409), a `found` or `picks` that doesn't suit the quantity (400), an unknown pick (404), `not_allowed`, `not_in_stock`, and a count over its limit. Empty `picks` are no picks.
- Naming or removing a backup is refused for the first of these: a body that can't be read (400), an unknown order (404), someone else's order (404, or 403 for staff), an unknown line (404), a finished order (409), the line's own product (400), and an unknown product (404). Staff can name backups on their own orders.
- A backup is judged each time that a picker asks, by the catalog, counts and restrictions as they then are. A deleted backup is listed again if a product is saved under its SKU.
- The limit on a count applies to what a request would leave. So recording the same packs again works at a full count, and so does asking.
- A line is judged and priced by the catalog as it is when it's recorded, even if it's sent again unchanged. Finishing checks the picked products, as the catalog then has them, against the restrictions alone.
- An order has to fit in one change to the store, whose limit is 64 MiB, or about 70 MB of JSON. That takes dozens of lines whose picks differ in hundreds of attributes. A record past that gets 413 and changes nothing, and the order can still be cancelled, or its other lines recorded without picks.
- Deleting an account removes its orders in the same change, and other saves wait meanwhile: about 2 s for 3,000 open orders of 200 lines. For a day, staff who repeat a write with its `idempotency-key` may still get their first reply, which shows the order.
- SKU order is by bytes, so capitals come first. A cancelled order's id can be used again.
- After five wrong passwords at `PUT /me/password` or `DELETE /me`, further tries at either are slowed, and can get 429.
- A save of a product, a category or restrictions is refused for the first of these: a body that can't be read (400), `If-Match` (412), something that doesn't fit the catalog (400), and `sku_taken`.
- Of two saves of the same thing, the later wins, unless its `If-Match` refuses it.
- A page of large orders can have fewer than `limit`, so only a null `next` ends a list. Repeating a write with its `idempotency-key` gets 409 `already_done` if its reply was very large.
- Names and ids are 1 to 64 of a-z, 0-9, _ and -. A SKU may have capitals too, and its case matters.
- Prices are in cents of one currency, from 1 to 100,000,000. A pack's amount is a whole number from 1 to 1,000,000, and a count is at most 1,000,000. An attribute's number is from 0 to 1,000,000,000, with up to three decimal places.
- A category has at most 5,000 products and 100 rules, a product 200 values, a choice 1,000 options, a customer 100 restrictions and a stock update 10,000 counts.
- `quantity`, in a question or an order's line, is from 1 to 1,000. `limit` is at most 50, `max_products` 5, `max_packs_per_item` 100 and a percentage 1,000.
- A request's body is at most 256 KiB, or 64 KiB for restrictions and 1 MiB for stock.
