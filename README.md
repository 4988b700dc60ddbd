# Next Best

A grocery catalog that works out acceptable stand-ins for each product by size, price and dietary
marks, and finds the products that have none. When a depot runs out of one-kilo flour, it says to send
two half-kilo bags, and why the cheaper bag beside them won't do.

It's a web page with no server, written in Stet. **Stet's pages are experimental**, and this one has
only been tried in Chromium. It needs Node 22.15 or later.

    stet run --watch    # serves it at http://127.0.0.1:8080
    stet test           # runs the tests, some of them in Chromium
    stet prove          # proves the claims
    stet release        # writes site/dist, for a host that answers every path with index.html

## Using it

It opens on a made-up grocer's catalog. Choose a depot, and a language for the products' names, in the
top bar.

- **Today** shows what the depot has run out of, and what to send instead.
- **Products** has each product's pane, with its stand-ins in order and the reasons for each rejection.
  Try a larger order or a shopper's own dietary needs, approve or forbid a swap, or edit the product.
- **Gaps** lists the products with no stand-in, each with its nearest miss.
- **Swaps** lists the saved swaps, and whether each works at this depot.
- **Brands** previews a delisting: which products lose their fallback, where, and which swaps break.
- **Depots** keeps the depots and their stock.
- **Settings** has the limits on size and price, CSV import and download, and backups.

The catalog is saved in the browser and shared by its tabs. The last 50 changes can be undone, until
the page is reloaded or another tab makes a change.

## The rules

From the brief, and nothing lifts these:

1. A stand-in carries every required dietary mark, and an unknown mark never qualifies.
2. Two approved swaps never imply a third.
3. A suggestion is a whole number of packs that the depot has in stock.
4. Weight and volume are never converted, and neither is a count of pieces.

Where the brief is silent, these were decided, and the owner may want them otherwise:

- **Required marks.** Staff say which of a product's marks its stand-ins have to carry, and a shopper's
  needs add to those. No mark implies another, so vegan doesn't count as dairy-free.
- **Candidates** are the products of the same kind. By default, the packs may come to 10% less or 50%
  more than the order, and cost 25% more. A suggestion never mixes products.
- **A swap goes one way.** An approval lifts the limits on kind, extra amount and price. A forbidden
  swap is never suggested. A product at the end of two approvals can still qualify on its own merits.
- **Ranking** puts approved swaps first, then the least difference in amount plus rise in price, both
  as a share of the order, then the fewest packs, and then the cheapest.
- **Gaps and previews** are for an order of one pack, at today's stock. Every depot is taken to sell
  every product, and a product is popular from 100 orders a week by default.
- **A delisted brand** is never suggested, but keeps its records, and its products still get stand-ins.
  The preview counts its own products that nothing could replace, and every approved swap that sends
  one of them, even a swap that's blocked today for another reason.
- **A product is known by its brand, name and size.** A spreadsheet's row with the same three updates
  it, and any other row adds one. A mark's cell is `required` (or `yes`), `optional`, `no` or blank.
- Prices are in euros, and the main name is in English. The eight marks and the fourteen other
  languages are fixed lists.

## What's proved

These hold for every catalog, depot and order, in any call that returns. The claims are in
site/src/rules.

- Every suggestion keeps rules 1, 3 and 4, is neither forbidden nor delisted, and is within the limits
  that apply to it. Of the numbers of packs allowed, it has the one closest to the order.
- A ruling on any other pair of products has no effect on a suggestion, which is rule 2.
- No product that the rules allow is left out. In particular, one of the same kind with the right
  marks and no ruling is suggested if it's listed, and its packs in stock make up the exact amount for
  no more money.
- Approved swaps come first, and the rest of the order follows a distance. The formula for that
  distance, and the breaking of ties, are only tested.
- A rejected product couldn't be sent in any number of packs. It has at least one reason, and each
  reason is true. Which rejections are shown, their order and their wording are only tested.
- The gaps are exactly the listed products that have no stand-in.
- A delisting's preview has exactly the products and depots that depend on the brand, and exactly the
  approved swaps that send its products. Delisting changes no other suggestion. Dividing the preview
  into popular and less popular is only tested.
- A saved swap always joins two different products that exist, and a refused spreadsheet changes
  nothing.

## What's only tested

All that the screens draw and do, saving, undo, two tabs at once, and reading typed sizes, prices and
files. Page tests read back the figures and lists for the sample catalog, and compare them with answers
that were worked out separately. The proofs compare brands and kinds by their exact spelling. Keeping
one spelling of each, in the form and the spreadsheet, is only tested, and a backup that was edited by
hand isn't respelled.

With 2,000 products and three depots, the slowest screen took about 0.7 s to open, measured by hand.
Finding gaps takes time that grows with the square of the catalog, so it isn't meant for far more. If
two tabs save within a few milliseconds of each other, one change can be lost.

## The code

site/src/rules has the rules, with no vars or views: start with matching.stet and ranking.stet.
store.stet has the saved catalog and undo, wording.stet the explanations, and views/ the screens.

It uses Stet's look, data_table, undo, dialog, toasts, combobox, menus, tooltips, shortcuts, uploads
and icons. These parts were left:

- **panes:** the look's `split` already puts a list beside an item, and becomes one column on a phone.
- **data_table for a pane's stand-ins:** their order is the answer, so they're a list that can't be
  sorted.
- **data_table's grid for stock:** it edits a row's own fields, and the depots' columns are made as the
  page runs.
- **MultiSelect for a shopper's needs:** there are eight marks at most, so toggles show them all.
- **`dialog.confirm` for restoring a backup:** it withdrew its question when that came from a file
  button, so that one is an `AlertDialog`.
