# Notes

## Open questions
SPEC.md is a short brief. These are the places where it's silent and the choice matters.
- **Is stock sent with each question, or stored?** It's stored, for each store. A suggestion reserves nothing, so two pickers can be shown the same last pack.
- **Who sets the allowed amount and price?** The category's manager, as percentages of the whole missing order line. A customer can't narrow them. A product has one price in all stores.
- **What if data is missing for an attribute that must match or may only improve?** The product isn't offered, whichever of the two products lacks it. So a missing item with such a gap has no substitutes until a manager fills it in.
- **May pickers see a customer's restrictions?** No, since they can reveal health or religion. But the service knows nothing of orders, so any picker who has a customer's id can ask for that customer, and could guess a restriction from what's left out.

## Rules that must always hold
1. I'm never offered a product that breaks one of my restrictions, or that lacks the data to check one.
2. A substitute matches the missing item wherever it must match, and is no worse wherever it may only improve.
3. The packs that I'm told to pick are whole and in stock, and none is the missing item.
4. What I get, and what I pay, are within the category's allowed ranges.
5. The same catalog and stock always give the same ranking.
6. Every difference in content, amount and price is explained.
7. Only I can read or change my restrictions, and only managers can change the catalog.
