# Next Best

Next Best is a web page for the staff who keep a grocer's catalog. When a depot runs out of a product, it
says what to send instead, going by size, price and dietary marks, and why the other products won't do. It
also shares a depot's stock among a batch of orders, and finds the products that have no stand-in.

It has no server, so the catalog is kept in your browser. It's written in Stet, whose pages are
experimental, and it has only been tried in Chromium.

## Start it

You need Stet, and Node 22.15 or later. Run this in the project's folder, and open http://127.0.0.1:8080.

    stet run --watch

The page opens on a sample catalog, at the Ixelles depot. The top bar has the screens, and lets you choose
another depot, or another language for the products' names.

## Try it

First, find a stand-in for a product that has sold out.

1. Look at the first card on **Today**. Moulin Clair's 1 kg Plain flour is sold out, and the card says
   "Send 2 × 500 g Moulin Clair Plain flour".
2. Click the card to open that product's pane. It ranks the two half-kilo bags first, and Stoneground flour
   second. It turns down the cheaper Everyday flour, and says why: "It isn't known to be nut-free."

Then fill and send a small batch of orders.

3. Save this as `orders.csv`.

   ```csv
   Order,Brand,Name,Size,Packs
   A,Moulin Clair,Plain flour,1 kg,1
   B,Casa Lina,Extra virgin olive oil,750 ml,2
   B,Basko,Spaghetti,500 g,3
   ```

4. Go to **Orders**, press **Import orders**, and choose that file. The flour and the oil are sold out, so
   the page fills the three lines like this.

   | Order | Send | Status |
   |-|-|-|
   | A | 2 × 500 g Moulin Clair Plain flour | Made up |
   | B | 6 × 250 ml Atlas Extra virgin olive oil | Made up |
   | B | 3 as ordered | As ordered |

5. Open **Pick list** to see what to take from the shelves. That's 6 bottles of oil, 2 bags of flour and
   3 of spaghetti, which will leave 6, 16 and 26.
6. Press **Mark as sent**, and then **Send batch**. The page says "Took 11 packs off the stock at Ixelles."

The other screens look after the catalog.

- **Products** has each product's pane. There you can try a larger order or a shopper's dietary needs,
  approve or forbid a swap, and edit the product.
- **Gaps** lists the products that have no stand-in, each with its nearest miss.
- **Swaps** lists the approved and forbidden swaps, and whether each works at this depot.
- **Brands** previews a delisting: which products would lose their fallback, and which swaps would break.
- **Depots** keeps the depots and their stock.
- **Settings** has the limits on size and price, and your backups. To use your own catalog, start an empty
  one there and import a spreadsheet. **Load the sample** lets you try the example again.

## What you can rely on

**The answers are proved,** for every catalog, depot and order. A stand-in has the required dietary marks,
is whole packs in stock, and is in the order's own measure, and two approved swaps never imply a third. No
product that could stand in is left out, and the gaps and a delisting's preview are exact. A batch never
sends more than the depot has, and sending takes just its pick list off the stock, once.

**The page around them is only tested.** That covers what the screens draw, splitting a file into cells,
deciding that two names are the same, saving, undo, two tabs at once and outlasting a crash.

[Proofs and tests](#proofs-and-tests) has the detail, after the rules and the limits.

## The rules

### What must always hold

Nothing lifts these, not even an approved swap.

1. A stand-in carries every required dietary mark, and an unknown mark never qualifies.
2. Two approved swaps never imply a third.
3. A suggestion is a whole number of packs that the depot has in stock, and a batch never sends more packs
   of a product than the depot has.
4. Weight and volume are never converted, and neither is a count of pieces.
5. Every stand-in in a batch keeps all the rules for stand-ins, with its order's needs. None takes a pack
   from a shopper who ordered that very product.
6. Sending takes exactly a batch's packs off the stock, once, and nothing is ever added to a sent batch.
7. Adding orders never loses a line or a pack that was ordered, and counts each row of the file once.
8. A refused or cancelled file changes nothing.
9. No import changes an existing product's mark or stock, and no undo unsends a batch, until someone has
   said yes.
10. A change that's shown as made is saved, or the page says that it isn't. No tab silently overwrites
    another's, short of the few milliseconds under [Limits](#limits).

### Stand-ins

- **Required marks.** Staff say which of a product's marks its stand-ins have to carry, and a shopper's
  needs add to those. No mark implies another, so vegan doesn't count as dairy-free.
- **Candidates** are the products of the same kind. By default, the packs may come to 10% less or 50%
  more than the order, and cost 25% more. A suggestion never mixes products.
- **The number of packs** is the allowed one that comes closest to the order. If two are as close, it's
  the larger, since a shopper would sooner have too much than too little.
- **A swap goes one way.** An approval lifts the limit on kind, and those on extra amount and price as
  far as the ceiling. A forbidden swap is never suggested. A product at the end of two approvals can
  still qualify on its own merits. Reversing a ruling keeps its note.
- **The ceiling** is three times the order's amount and three times its price, at today's sizes and
  prices. Exactly three times is allowed, and it isn't a setting. An approval beyond it is saved and
  kept, and the pane, Swaps and the swap dialog say that the ceiling blocks it. A miss beyond it,
  approved or not, can't be mended, and gives the ceiling as its reason in place of the lower limit.
- **Ranking** puts approved swaps first, then the least difference in amount plus rise in price, both
  in whole thousandths of the order, then the fewest packs, and then the cheapest.
- **A pane turns down** the rest of the products that are of the same kind, have a saved swap, or are two
  approvals away. Misses that a delivery, an approval or a look at the label could mend come first, and
  then those with the fewest reasons.

### Gaps and delisting

- **Today, Gaps and previews** are for an order of one pack, at today's stock. Every depot is taken to
  sell every product, and a product is popular from 100 orders a week by default.
- **A preview also looks past today's stock.** If a listed product of another brand would have a
  stand-in with unlimited stock before the delisting, and none after it, it's shown once, at every
  depot, as losing its last stand-in for good.
- **A delisted brand** is never suggested, but keeps its records, and its products still get stand-ins.
  The preview counts its own products that nothing could replace, and every approved swap that sends
  one of them, even a swap that's blocked today for another reason.

### Products and names

- **A product is known by its brand, name and size.** Its price is in euros, and its main name is in
  English. The eight marks and the fourteen other languages are fixed lists.
- **Two names are the same** if they differ only in case, extra spaces, characters that can't be seen, or
  among ' ‘ ’, among " “ ” or among - – —. The letters i, I, ı and İ are one, so PINAR is Pınar. Other
  accents and punctuation tell names apart. That goes for brands, kinds, products, depots, orders and a
  spreadsheet's headings.
- **A brand, a kind or an order takes the spelling that's already there,** so order "a-17" joins "A-17".
  A saved catalog or a backup with two spellings of a brand opens with one, which is delisted if either
  was. Two spellings of an order in an unsent batch open as the first, with every line, and with the needs
  and any "no" of both. A sent batch stays as it was.
- **Twins** are two products, or two depots, that are the same by name, as an older or hand-edited
  catalog can have. Both are kept, with their own marks, stock and swaps, and each can be edited, renamed
  or deleted. A file whose row or heading could mean either is refused, naming the twin.
- **A catalog with no ids left,** as a hand-edited backup can be, still opens and can be changed. Adding
  a product or a depot to it is refused with that reason, and changes nothing.

### A spreadsheet of products

- **The file** is a CSV of up to 5 MB. A row updates the product with its brand, name and size, or else
  adds one.
- **A mark's cell** is `required` (or `yes`), `optional`, `no` or `unknown`. A blank one is unknown too,
  but the file is refused if that would withdraw a required mark. A blank cell for stock, packaging,
  weekly orders or a local name changes nothing.
- **Stock at a depot that isn't there** adds that depot, even for a misspelled heading, and the page says
  so. A product that was never counted at a depot has 0 there, even if the file adds that depot.
- **An import asks first** just if it would change a mark or a stock count of a product that's already
  there. The question counts the changes and lists them all, marks first, and a yes imports the whole
  file as one change. Nobody can tell that a file is old, so **a yes still applies an old file,** with any
  mark that has been withdrawn and any stock that has been sent since.

### A file of orders

- **The file** is a CSV with the columns Order, Brand, Name, Size and Packs, and optionally Needs and
  Substitutes. Needs lists marks, between commas or semicolons. Substitutes is yes, no or blank, which is
  yes. A missing or unknown column, no rows or any bad cell refuses the whole file.
- **Rows with the same order and product are one line,** at the first one's place, whichever files they
  came in. A line has 1 to 99 packs in all, and a file that would make it more is refused.
- **A need or a "no" on any row holds for its whole order,** whichever file it came in. So a late row can
  change an earlier line's stand-in, and can't lift a need or a "no".
- **Import orders** replaces the depot's batch, but asks first if that's unsent or shares an order with
  the new file.
- **Add orders** joins a file to an unsent batch, with its new lines at the end of the queue, in the file's
  order. It asks first just if the file names an order that's in the batch, and names the first of those
  in the file. Afterwards the page says how many lines are new, and how many of those that were there got
  more packs.

### A batch

- **Each depot has one batch,** which is saved with the catalog and goes if the depot does.
- **Filling** takes two rounds, each in the file's order. First every line takes what's left of its own
  product, whatever its needs, unless the brand is delisted. Then every line with packs missing gets one
  stand-in at most, unless its shopper said no. That's the first that the pane would give for the missing
  packs, with the order's needs, from the stock now left. Failing that it's for one pack fewer, and so on.
  Its difference in amount and price is from the packs that it covers, and the other packs are short.
- **A short line says why.** It says that other lines took the stock if they took packs of its own product
  that it wanted, or if a stand-in would have covered more of its missing packs from the untouched shelf.
  If no stand-in could have covered more, it names the order's needs that are to blame. If none are, it
  gives the pane's nearest miss for the missing packs.
- **An unsent batch** changes no stock, and follows every change to the catalog. A line keeps its product
  through a rename. If that's deleted, the line is short, and shows the name that it had last.
- **The lists** show an order's lines together, where its first is, and the picks by kind and then by
  brand. A download has its whole list, whatever the screen is filtered by. An order such as 007 gets a '
  before it there, so that a spreadsheet keeps it as it is.
- **Sending** asks first, and takes the pick list that was shown off the stock. From then on the batch
  shows and downloads as it was sent, in any language that the catalog still has.
- **Discarding** asks first. Discarding a sent batch puts no stock back, and forgets its orders.

### Undo

- **The last 50 changes can be undone,** until the page is reloaded or another tab makes a change.
  Importing, adding to, discarding and sending a batch are each one change, for undo and for two tabs.
- **Each undo and redo says which change** it took back or repeated, and an undo's message offers Redo.
- **The question before an undo unsends a batch** names the depot. It's asked too before undoing the
  restoring of a backup, if that would unsend one. A redo never asks.
- **The undo and redo keys** do nothing while a product's form or a dialog is open.

### Saving

- **The catalog is saved in the browser, and shared by its tabs.** A tab that has missed another's save,
  as a frozen one does, refuses its next change and shows the newer catalog. So does a dialog that was
  open while another tab saved.
- **A change survives a crash** of the browser from a moment after it's shown, since each save is also
  copied to a file in the browser's database. Closing the page in that moment asks first. The page puts
  the copy back before it draws a screen, and warns if it couldn't make or read one.
- **If the browser is full,** the page warns, and keeps its changes until a later one can be saved.
  Meanwhile, closing or reloading asks first, and moving between screens doesn't.
- **If another tab saves in that time,** the first says so on every screen, and refuses further changes.
  It offers a backup of what it has, which would erase the other's work if it were restored. It also
  offers to drop its unsaved changes, which asks first and then reloads the page.
- **If the saved catalog can't be read,** the page shows the sample and keeps that text. Settings offers it
  as a download, exactly as it was saved, and a warning points there. Once a change has been saved, the
  warning can be hidden, and the offer stays.

## Limits

**Speed and room,** measured by hand

- The catalog is meant for about 2,000 products. With three depots, ten products to a kind and most in
  stock, the slowest screen takes about 1 s to open. At a depot with no stock, Today takes 2 s.
- Finding gaps grows with the square of the catalog. With all 2,000 of one kind and no stock, Today and
  Gaps take about 4 s, and a preview 5 to 7 s.
- A batch of 2,000 lines on 2,000 products usually opens in about 1 s. With all of one kind, and lines
  of 30 packs that nothing can cover, it has frozen the page for 25 s. A change isn't safe from a crash
  until such a wait is over.
- A sent batch of that size takes about a fifth of the browser's room, since it keeps its own record of
  each product. Discarding it frees that.

**Saving**

- If two tabs save within a few milliseconds, one change can be lost.
- Screens wait for the browser's database, with no time limit. If it never answered, only the top bar would
  show.
- An unreadable catalog of about 2.8 MB or more leaves no room to save anything again, even a good backup,
  and the page has no way to remove it.
- On a phone, the warning that a save failed covers the product search, New and the first brand.
- Today's note to a first visitor goes once anything has been saved, and that includes a batch.

**Names and files**

- Correcting a name in a spreadsheet adds a product, unasked. It has a second count of the same packs, and
  none of the first one's forbidden swaps.
- A non-breaking hyphen isn't one of the dashes that are alike, so it makes another brand, which escapes
  a delisting.
- A stock heading is refused if there's a character that can't be seen in or before "Stock at".
- Two rows with a bare `"` for their order are read as one, and the first row's product is left out.
- A brand with several products can't have its capitals corrected, short of renaming each product twice.
  The same goes for the style of its quotes and dashes.
- An Arabic name splits a size from its unit, in a nearest miss and in a question or a message that gives
  a product's whole name.

**Batches**

- Only a depot's latest batch is kept, so an order from an earlier one is imported or added without a
  question, and can be sent twice.
- If another window chooses a depot while a file of orders is being picked, the file goes to that depot.
- A product that's deleted and made again is another product. Its earlier lines are short, and its packs
  can go to others as stand-ins.
- Changing a product's size changes what an unsent line ordered.
- A need isn't checked against the product that was ordered, and the line doesn't warn.
- Adding orders doesn't say when it has taken an earlier line's stand-in.
- A delisting's preview leaves out unsent batches.
- A sent batch can't be shown in a language once no product in the catalog has a name in it.
- The downloaded lines don't have an order's needs, and neither download names its depot.

## Proofs and tests

The proofs hold unless the page crashes or hangs. Their claims are in site/src/rules, planning.stet,
wording.stet and app.stet, and they all share three gaps.

- They're about the answers that are worked out from one tab's catalog. They don't say that a screen draws
  an answer, or that a change is saved. The page may refuse a change that they allow, as it does after
  another tab has saved.
- They take two spellings of a brand, a kind or an order as two different ones. So a delisting, a need or
  a "no" only reaches the names that the page has matched.
- Undo, redo, restoring a backup and starting over are outside them, but for undo's question. Those replace
  the whole catalog, so they can remove a product, or send, unsend or remove a batch.

### Stand-ins

- Every suggestion keeps rules 1, 3 and 4, is neither forbidden nor delisted, and is within its limits and
  the ceiling. Its number of packs is the one that the rules give. A ruling on any other pair of products
  has no effect on it, which is rule 2.
- No product that the rules allow is left out. A pane ranks its stand-ins and turns down the rest as the
  rules say, with each product there once.
- A rejected product couldn't be sent in any number of packs. It has at least one reason, each reason is
  true, and none is left out, except that nothing is said of the packs of a product in another measure, or
  of a limit where the ceiling is passed too. If a pane says that a product is two approvals away, it is.
- What Swaps and the swap dialog say of an approval is what the pane has for one pack once that's saved.
- The sold-out products are exactly the listed ones with no stock, and the gaps exactly the listed ones
  with no stand-in for one pack. Each is there once, with the most ordered first.
- A delisting's preview has exactly the products and depots that depend on the brand, today or for good,
  divided by popularity, and exactly the approved swaps that send its products. No listed product loses its
  last stand-in for one pack unannounced, and delisting changes no other suggestion.

**Only tested:** which reasons count as ones that could be mended, the sentences themselves, and adding up
Today's figures.

### Batches

- A batch never sends more of a product than the depot has, and its pick list has exactly what's sent, with
  what that leaves.
- Each line gets as many of its own packs as it wants and the earlier lines have left, and none of a
  delisted or deleted product. If a product is anyone's stand-in, every line that ordered it is full. One
  that's deleted and made again counts as another product.
- Every stand-in keeps rules 1, 3 and 4 with its line's needs, is neither forbidden nor delisted, is of the
  same kind unless that very swap is approved, and is within the limits and the ceiling for the packs that
  it covers. A line whose shopper said no gets none.
- No line is short while one product's leftover packs could have covered more of it, unless its shopper
  said no or its product was deleted. The search for a stand-in finds the pane's first, for as many of the
  missing packs as any could cover.
- Once rows have been read, joining them keeps rule 7 and every earlier line's place, and no new line
  repeats another's order and product. It only refuses a line of over 99 packs. A need or a "no" reaches
  every line of its order, and no other.
- Sending takes exactly a pick list's packs off that depot's stock, and adding changes no stock. Both are
  refused if the batch has been sent or discarded, or its lines have changed meanwhile. Otherwise sending
  is refused just if a picked product's stock has changed, and adding just if a new line's product has
  gone. A refusal changes nothing.
- Importing, adding, sending and discarding touch no other depot's batch. Removing a depot takes its own,
  and no other change or spreadsheet alters a sent batch or an unsent one's lines.

**Only tested:** reading the rows, that a bad or cancelled file changes nothing, that new lines are in the
file's order, and that each line gets that first stand-in in turn, from the stock that's left. So are why a
line is short, the counts, the order of the two lists and their downloads, and that the list that's sent is
the one that was shown, and still fits the catalog's marks, swaps and delistings.

### Changes and files

- Each change to a product, a swap, a depot, its stock or a brand does what it says and touches nothing
  else. It's only refused if what it names has gone, or if it adds something when there are no ids left,
  which can't crash. The last depot stays.
- A saved swap always joins two different products that exist. A deleted product takes only its own stock
  and swaps, and a new one never inherits them.
- A refused spreadsheet changes nothing. An accepted one has no row or heading that could mean either of
  two twins. It removes no product or depot, and keeps the swaps, the delisted brands, the settings, any
  product that no row names and any mark that has no column, which is unknown for a new product. A required
  mark stays required unless its cell says `optional`, `no` or `unknown`.
- The list of what an import would change is empty just if every product that's already there keeps all its
  marks and counts.
- When a backup or the saved catalog is read, a brand with the same name as a delisted one is delisted too.
  Giving each brand and kind one spelling loses no product, changes no marks, stock, swaps or settings, and
  relists nothing. Giving each unsent order one spelling loses no line, pack, need or "no", and changes no
  sent batch.
- Deleting a single product or depot, Mark as sent, Discard and an undo that would unsend a batch do
  nothing until the person has said yes in a dialog. This rests on Stet's experimental model of a page.

**Only tested:** that a sound spreadsheet or backup is accepted, saving what each cell says and keeping the
product's other fields, what an import's list holds, that the right orders are joined, and reading typed
sizes and prices. So are the questions before importing, adding or replacing the whole catalog, that a
question is about the right product or depot, and that every way of undoing takes the path that asks.

### Checked as it runs

A backup, or the catalog that the browser has saved, is refused if a size, price, count or setting is out
of range, a swap or a stock count names a missing product, a batch names a missing depot or a product that
it has no record of, or its ids clash. Every change checks that its tab has shown the newest catalog, or,
after a failed save, that no other tab has saved since. Saving a swap checks that its two products differ.

### How it's tested

Generated catalogs, batches, late files and runs of two tabs are compared with slow models, and the
sample's screens with answers that were worked out separately. A downloaded spreadsheet or backup has to
read back the same. Page tests fill the browser's storage, damage it, and take its texts back after each
kind of change, as a crash does. test/crash.py kills a real Chromium 5 s after a sending, with the sample
and with 2,000 more products. A power cut hasn't been tried.

## The code

    stet test --scripts   # runs the tests, which need Chromium and Python 3
    stet prove            # proves the claims
    stet release          # writes site/dist, for a host that answers every path with index.html

The code is in site/src, and each file's first lines say what it's for.

| For | Read |
|-|-|
| Stand-ins and batches | rules/matching.stet, ranking.stet and filling.stet. Nothing in rules/ has a var or a view. |
| When two names are the same | rules/naming.stet |
| CSV files | rules/csv_file.stet, and then spreadsheet.stet for products, or order_file.stet and joining.stet for orders |
| Explanations, and what's shown of a batch | wording.stet and planning.stet |
| Saving | store.stet, and then overtaken.stet, closing.stet, crash_copy.stet and unread.stet |
| Undo | undoing.stet, history.stet and undo_offer.stet |
| The screens | views/, where order_uploads.stet and catalog_uploads.stet take in the files |

A test is in the .tests file that's named for its subject, and the page tests share helpers.tests.

It uses Stet's look, data_table, undo, dialog, toasts, tabs, combobox, menus, tooltips, shortcuts,
uploads and icons. These parts were left:

- **panes:** the look's `split` already puts a list beside an item, and becomes one column on a phone.
- **data_table for a pane's stand-ins:** their order is the answer, so they're a list that can't be
  sorted.
- **data_table's groups for orders:** they need one list that scrolls inside the page, which is awkward on
  a phone. So the lines are in pages, with each order's together.
- **data_table's grid for stock:** it edits a row's own fields, and the depots' columns are made as the
  page runs.
- **`storage.slot`'s area `:unsent`, for outlasting a crash:** a saved catalog would have to move there. If
  a crash undoes the move of a 3 MB one, the two don't fit together, and the newer is dropped unannounced.
- **`storage.records` for the catalog:** the later of two tabs' saves wins there, unchecked.
- **MultiSelect for a shopper's needs:** there are eight marks at most, so toggles show them all.
- **`dialog.confirm` for importing, restoring a backup, or replacing or adding to a batch:** it withdrew
  its question when that came from a file button, so those are an `AlertDialog`.
