# Next Best

A grocery catalog that works out acceptable stand-ins for each product by size, price and dietary
marks, and finds the products that have none. When a depot runs out of one-kilo flour, it says to send
two half-kilo bags, and why the cheaper bag beside them won't do.

It's a web page with no server, written in Stet. **Stet's pages are experimental**, and this one has
only been tried in Chromium. It needs Node 22.15 or later.

    stet run --watch    # serves it at http://127.0.0.1:8080
    stet test           # runs the tests, some of them in Chromium
    stet prove          # proves the claims
    stet release        # writes site/dist, for a host that answers every path with index.html

## Using it

It opens on a made-up grocer's catalog. Choose a depot, and a language for the products' names, in the
top bar.

- **Today** shows what the depot has run out of, and what to send instead.
- **Orders** shares the depot's stock among a batch of real orders, gives a pick list, and takes that
  off the stock once it's sent. Until then, late orders can be added to it.
- **Products** has each product's pane, with its stand-ins in order and the reasons for each rejection.
  Try a larger order or a shopper's own dietary needs, approve or forbid a swap, or edit the product.
- **Gaps** lists the products with no stand-in, each with its nearest miss.
- **Swaps** lists the saved swaps, and whether each works at this depot.
- **Brands** previews a delisting: which products lose their fallback, where, and which swaps break.
- **Depots** keeps the depots and their stock.
- **Settings** has the limits on size and price, CSV import and download, and backups.

## The rules

### What must always hold

Nothing lifts these, not even an approved swap.

1. A stand-in carries every required dietary mark, and an unknown mark never qualifies.
2. Two approved swaps never imply a third.
3. A suggestion is a whole number of packs that the depot has in stock, and a batch never sends more packs
   of a product than the depot has.
4. Weight and volume are never converted, and neither is a count of pieces.
5. Every stand-in in a batch keeps all the rules for stand-ins, with its order's needs. None takes a pack
   from a shopper who ordered that very product.
6. Sending takes exactly a batch's packs off the stock, once, and nothing is ever added to a sent batch.
7. Adding orders never loses a line or a pack that was ordered, and counts each row of the file once.
8. A refused or cancelled file changes nothing.
9. No import changes an existing product's mark or stock, and no undo unsends a batch, until someone has
   said yes.
10. A change that's shown as made is saved, or the page says that it isn't. No tab silently overwrites
    another's, short of the few milliseconds under [Limits](#limits).

### Stand-ins

- **Required marks.** Staff say which of a product's marks its stand-ins have to carry, and a shopper's
  needs add to those. No mark implies another, so vegan doesn't count as dairy-free.
- **Candidates** are the products of the same kind. By default, the packs may come to 10% less or 50%
  more than the order, and cost 25% more. A suggestion never mixes products.
- **The number of packs** is the allowed one that comes closest to the order. If two are as close, it's
  the larger, since a shopper would sooner have too much than too little.
- **A swap goes one way.** An approval lifts the limit on kind, and those on extra amount and price as
  far as the ceiling. A forbidden swap is never suggested. A product at the end of two approvals can
  still qualify on its own merits. Reversing a ruling keeps its note.
- **The ceiling** is three times the order's amount and three times its price, at today's sizes and
  prices. Exactly three times is allowed, and it isn't a setting. An approval beyond it is saved and
  kept, and the pane, Swaps and the swap dialog say that the ceiling blocks it. A miss beyond it,
  approved or not, can't be mended, and gives the ceiling as its reason in place of the lower limit.
- **Ranking** puts approved swaps first, then the least difference in amount plus rise in price, both
  in whole thousandths of the order, then the fewest packs, and then the cheapest.
- **A pane turns down** the rest of the products that are of the same kind, have a saved swap, or are two
  approvals away. Misses that a delivery, an approval or a look at the label could mend come first, and
  then those with the fewest reasons.

### Gaps and delisting

- **Today, Gaps and previews** are for an order of one pack, at today's stock. Every depot is taken to
  sell every product, and a product is popular from 100 orders a week by default.
- **A preview also looks past today's stock.** If a listed product of another brand would have a
  stand-in with unlimited stock before the delisting, and none after it, it's shown once, at every
  depot, as losing its last stand-in for good.
- **A delisted brand** is never suggested, but keeps its records, and its products still get stand-ins.
  The preview counts its own products that nothing could replace, and every approved swap that sends
  one of them, even a swap that's blocked today for another reason.

### Products and names

- **A product is known by its brand, name and size.** Its price is in euros, and its main name is in
  English. The eight marks and the fourteen other languages are fixed lists.
- **Two names are the same** if they differ only in case, extra spaces, characters that can't be seen, or
  among ' ‘ ’, among " “ ” or among - – —. The letters i, I, ı and İ are one, so PINAR is Pınar. Other
  accents and punctuation tell names apart. That goes for brands, kinds, products, depots, orders and a
  spreadsheet's headings.
- **A brand, a kind or an order takes the spelling that's already there,** so order "a-17" joins "A-17".
  A saved catalog or a backup with two spellings of a brand opens with one, which is delisted if either
  was. Two spellings of an order in an unsent batch open as the first, with every line, and with the needs
  and any "no" of both. A sent batch stays as it was.
- **Twins** are two products, or two depots, that are the same by name, as an older or hand-edited
  catalog can have. Both are kept, with their own marks, stock and swaps, and each can be edited, renamed
  or deleted. A file whose row or heading could mean either is refused, naming the twin.
- **A catalog with no ids left,** as a hand-edited backup can be, still opens and can be changed. Adding
  a product or a depot to it is refused with that reason, and changes nothing.

### A spreadsheet of products

- **A row** updates the product with its brand, name and size, or else adds one.
- **A mark's cell** is `required` (or `yes`), `optional`, `no` or `unknown`. A blank one is unknown too,
  but the file is refused if that would withdraw a required mark. A blank cell for stock, packaging,
  weekly orders or a local name changes nothing.
- **Stock at a depot that isn't there** adds that depot, even for a misspelled heading, and the page says
  so. A product that was never counted at a depot has 0 there, even if the file adds that depot.
- **An import asks first** just if it would change a mark or a stock count of a product that's already
  there. The question counts the changes and lists them all, marks first, and a yes imports the whole
  file as one change. Nobody can tell that a file is old, so **a yes still applies an old file,** with any
  mark that has been withdrawn and any stock that has been sent since.

### A file of orders

- **The file** is a CSV with the columns Order, Brand, Name, Size and Packs, and optionally Needs and
  Substitutes. Needs lists marks, between commas or semicolons. Substitutes is yes, no or blank, which is
  yes. A missing or unknown column, no rows or any bad cell refuses the whole file.
- **Rows with the same order and product are one line,** at the first one's place, whichever files they
  came in. A line has 1 to 99 packs in all, and a file that would make it more is refused.
- **A need or a "no" on any row holds for its whole order,** whichever file it came in. So a late row can
  change an earlier line's stand-in, and can't lift a need or a "no".
- **Import orders** replaces the depot's batch, but asks first if that's unsent or shares an order with
  the new file.
- **Add orders** joins a file to an unsent batch, with its new lines at the end of the queue, in the file's
  order. It asks first just if the file names an order that's in the batch, and names the first of those
  in the file. Afterwards the page says how many lines are new, and how many of those that were there got
  more packs.

### A batch

- **Each depot has one batch,** which is saved with the catalog and goes if the depot does.
- **Filling** takes two rounds, each in the file's order. First every line takes what's left of its own
  product, whatever its needs, unless the brand is delisted. Then every line with packs missing gets one
  stand-in at most, unless its shopper said no. That's the first that the pane would give for the missing
  packs, with the order's needs, from the stock now left. Failing that it's for one pack fewer, and so on.
  Its difference in amount and price is from the packs that it covers, and the other packs are short.
- **A short line says why.** It says that other lines took the stock if they took packs of its own product
  that it wanted, or if a stand-in would have covered more of its missing packs from the untouched shelf.
  If no stand-in could have covered more, it names the order's needs that are to blame. If none are, it
  gives the pane's nearest miss for the missing packs.
- **An unsent batch** changes no stock, and follows every change to the catalog. A line keeps its product
  through a rename. If that's deleted, the line is short, and shows the name that it had last.
- **The lists** show an order's lines together, where its first is, and the picks by kind and then by
  brand. A download has its whole list, whatever the screen is filtered by. An order such as 007 gets a '
  before it there, so that a spreadsheet keeps it as it is.
- **Sending** asks first, and takes the pick list that was shown off the stock. From then on the batch
  shows and downloads as it was sent, in any language that the catalog still has.
- **Discarding** asks first. Discarding a sent batch puts no stock back, and forgets its orders.

### Undo

- **The last 50 changes can be undone,** until the page is reloaded or another tab makes a change.
  Importing, adding to, discarding and sending a batch are each one change, for undo and for two tabs.
- **Each undo and redo says which change** it took back or repeated, and an undo's message offers Redo.
- **The question before an undo unsends a batch** names the depot. It's asked too before undoing the
  restoring of a backup, if that would unsend one. A redo never asks.
- **The undo and redo keys** do nothing while a product's form or a dialog is open.

### Saving

- **The catalog is saved in the browser, and shared by its tabs.** A tab that has missed another's save,
  as a frozen one does, refuses its next change and shows the newer catalog. So does a dialog that was
  open while another tab saved.
- **A change survives a crash** of the browser from a moment after it's shown, since each save is also
  copied to a file in the browser's database. Closing the page in that moment asks first. The page puts
  the copy back before it draws a screen, and warns if it couldn't make or read one.
- **If the browser is full,** the page warns, and keeps its changes until a later one can be saved.
  Meanwhile, closing or reloading asks first, and moving between screens doesn't.
- **If another tab saves in that time,** the first says so on every screen, and refuses further changes.
  It offers a backup of what it has, which would erase the other's work if it were restored. It also
  offers to drop its unsaved changes, which asks first and then reloads the page.
- **If the saved catalog can't be read,** the page shows the sample and keeps that text. Settings offers it
  as a download, exactly as it was saved, and a warning points there. Once a change has been saved, the
  warning can be hidden, and the offer stays.

## Limits

**Speed and room,** measured by hand

- The catalog is meant for about 2,000 products. With three depots, ten products to a kind and most in
  stock, the slowest screen takes about 1 s to open. At a depot with no stock, Today takes 2 s.
- Finding gaps grows with the square of the catalog. With all 2,000 of one kind and no stock, Today and
  Gaps take about 4 s, and a preview 5 to 7 s.
- A batch of 2,000 lines on 2,000 products usually opens in about 1 s. With all of one kind, and lines
  of 30 packs that nothing can cover, it has frozen the page for 25 s. A change isn't safe from a crash
  until such a wait is over.
- A sent batch of that size takes about a fifth of the browser's room, since it keeps its own record of
  each product. Discarding it frees that.

**Saving**

- If two tabs save within a few milliseconds, one change can be lost.
- Screens wait for the browser's database, with no time limit. If it never answered, only the top bar would
  show.
- An unreadable catalog of about 2.8 MB or more leaves no room to save anything again, even a good backup,
  and the page has no way to remove it.
- On a phone, the warning that a save failed covers the product search, New and the first brand.
- Today's note to a first visitor goes once anything has been saved, and that includes a batch.

**Names and files**

- Correcting a name in a spreadsheet adds a product, unasked. It has a second count of the same packs, and
  none of the first one's forbidden swaps.
- A non-breaking hyphen isn't one of the dashes that are alike, so it makes another brand, which escapes
  a delisting.
- A stock heading is refused if there's a character that can't be seen in or before "Stock at".
- Two rows with a bare `"` for their order are read as one, and the first row's product is left out.
- A brand with several products can't have its capitals corrected, short of renaming each product twice.
  The same goes for the style of its quotes and dashes.
- An Arabic name splits a size from its unit, in a nearest miss and in a question or a message that gives
  a product's whole name.

**Batches**

- Only a depot's latest batch is kept, so an order from an earlier one is imported or added without a
  question, and can be sent twice.
- If another window chooses a depot while a file of orders is being picked, the file goes to that depot.
- A product that's deleted and made again is another product. Its earlier lines are short, and its packs
  can go to others as stand-ins.
- Changing a product's size changes what an unsent line ordered.
- A need isn't checked against the product that was ordered, and the line doesn't warn.
- Adding orders doesn't say when it has taken an earlier line's stand-in.
- A delisting's preview leaves out unsent batches.
- A sent batch can't be shown in a language once no product in the catalog has a name in it.
- The downloaded lines don't have an order's needs, and neither download names its depot.

## What's proved

These hold for every catalog, depot and order, unless the page crashes or hangs. The claims are in
site/src/rules, planning.stet, wording.stet and app.stet. They share these gaps:

- **Showing and saving are only tested.** The proofs are about the answers that are worked out from one
  tab's catalog. They don't say that the screens draw those answers, or that a change is saved. The page
  may also refuse a change that's allowed below, as it does after another tab has saved.
- **Matching names is only tested.** The proofs take two spellings of a brand, a kind or an order as two
  different ones. So a delisting, a need or a "no" only reaches the names that the page has matched.
- **Undo, redo, restoring a backup and starting over are outside the proofs,** but for undo's question
  below. They replace the whole catalog, so they can remove a product, or send, unsend or remove a batch.

**Stand-ins**

- Every suggestion has the required marks, is whole packs in stock, and is in the order's own measure
  (rules 1, 3 and 4). It's neither forbidden nor delisted, and is within the limits that apply to it. Of
  the numbers of packs allowed, it has the closest to the order, and the larger in a tie.
- No suggestion, approved or not, is more than three times the order in amount or in price.
- A ruling on any other pair of products has no effect on a suggestion, which is rule 2.
- No product that the rules allow is left out. In particular, one of the same kind with the right
  marks and no ruling is suggested if it's listed, and its packs in stock make up the exact amount for
  no more money.
- Each stand-in is listed once, in the order that's given under Ranking.
- Every other product of the same kind is either suggested or turned down, and never both. A pane turns
  down just the products given under The rules, once each and in that order. Which reasons count as ones
  that could be mended is only tested.
- A rejected product couldn't be sent in any number of packs. It has at least one reason, each reason
  is true, and none is left out, except that nothing is said of the packs of a product in another
  measure, or of a limit where the ceiling is passed too. If a pane says that a product is two approvals
  away, it is. The sentences for the reasons are only tested.
- What the swap dialog and Swaps say of an approval, such as "Sends 2 packs.", is what the product's
  pane has for an order of one pack once that approval is saved. Putting the count into words is only
  tested.

**Today, Gaps and Brands**

- The sold-out products are exactly the listed ones with no stock, and the gaps are exactly the listed
  ones whose panes have no stand-in for one pack. Each is there once, with the most ordered first.
  Adding up Today's figures is only tested.
- A delisting's preview has exactly the products and depots that depend on the brand, today or for good,
  divided into popular and less popular, and exactly the approved swaps that send its products. Each is
  there once. No listed product loses its last stand-in for one pack unannounced, whether that's in
  stock or sold out, and delisting changes no other suggestion.

**A batch of orders**

- A batch never sends more packs of a product than the depot has, counting its stand-ins. The pick list
  has exactly the products that are sent, with their totals and what that leaves. Grouping and sorting
  the two lists is only tested.
- Each line gets as many of its own packs as it wants and the earlier lines have left, and none of a
  delisted or deleted product. If a product is anyone's stand-in, every line that ordered it is full. One
  that's deleted and made again counts as another product, which the earlier lines didn't order.
- Every stand-in keeps rules 1, 3 and 4 with its line's needs, is neither forbidden nor delisted, is of
  the same kind unless that very swap is approved, and is within the limits and the ceiling for the packs
  that it covers. A line whose shopper said no gets none. The product that was ordered isn't checked
  against the needs.
- No line is short while one product's leftover packs could have covered more of it than it got, unless
  its shopper said no or its product was deleted.
- The search for a stand-in finds the pane's first, for as many of the missing packs as any could cover.
  That each line is given that one, in the file's order and from the stock that's left, is only tested.
- Each row of a file counts once: an order ends up with the packs that it had, plus those that its rows
  ask for. Every earlier line keeps its place, and no new one repeats another's order and product. Rows
  that were read are only refused if a line would pass 99 packs. Reading the rows, and putting new lines
  in the file's order, are only tested.
- A need or a "no" on any row or earlier line reaches every line of its order, and no other.
- Nothing is added to a sent batch. Adding is refused, changing nothing, just if the batch has been sent
  or discarded or its lines have changed since the file was read, or a new line's product has gone. It
  changes no stock, and keeps the names of deleted products. That a bad or cancelled file changes nothing
  is only tested, and so are the counts of lines that are new or got more packs.
- Sending takes exactly a pick list's packs off that depot's stock, and changes no other stock or batch.
  A sent batch can't be sent again. Sending is refused, changing nothing, just if the batch has been sent
  or discarded, or its lines or a picked product's stock have changed since the list was made. That it's
  the list that was shown, and still fits the catalog's marks, swaps and delistings, is only tested.
- Importing, adding or discarding changes only that depot's batch. Removing a depot takes its own, and no
  other change or spreadsheet alters a sent batch or an unsent one's lines.
- Mark as sent and Discard do nothing until the person has said yes in a dialog, which rests on Stet's
  experimental model of a page. Importing also removes a batch, and when that or adding asks first is only
  tested.
- An undo only goes back to a catalog that lacks a sent batch once the person has said yes in a dialog,
  which rests on that model too. That every way of undoing takes this path, and that the question names
  the right depot, are only tested.

**Changes**

- Each change to a product, a swap, a depot, its stock or a brand does what it says and touches nothing
  else. A deleted product takes only its own stock and swaps. Such a change is only refused if what it
  names has gone, or if it adds something when the catalog has no ids left. The last depot stays.
- A saved swap always joins two different products that exist, and a new product never inherits an old
  one's swaps or stock. Adding a product or a depot can't crash on a backup that has no ids left.
- A refused spreadsheet changes nothing. An accepted one keeps the swaps, the delisted brands and the
  settings, and removes no product or depot. A product that no row names is left as it was, with its
  stock. A mark that has no column stays as it was, and is unknown for a new product. A required mark
  stays required unless the product's row says `optional`, `no` or `unknown` under it.
- The list of what an import would change is empty just if every product that's already there keeps all
  its marks, and its count at every depot. What the list holds, and that the page waits for a yes unless
  it's empty, are only tested.
- No accepted spreadsheet has a row that could mean two products, or a heading that could mean two
  depots. That a sound one is accepted is only tested.
- When a backup or the saved catalog is read, a product whose brand has the same name as a delisted one
  is delisted too. Giving each brand and kind one spelling then loses no product, changes no marks, stock,
  swaps or settings, and lists no product that was delisted. Giving each unsent order one spelling loses
  no line, pack, need or "no", and changes no sent batch. That the right orders are joined, and that a
  sound backup is accepted, are only tested.
- No screen deletes a single product or depot until the person has said yes in a dialog. This one rests
  on Stet's experimental model of a page. That it's the one that was asked about, and that replacing the
  whole catalog asks too, are only tested.

## What's checked as it runs

A backup, or the catalog that the browser has saved, is refused if a size, price, count or setting is out
of range, a swap or a stock count names a missing product, a batch names a missing depot or a product that
it has no record of, or its ids clash. Every change checks that its tab has shown the newest catalog, or,
after a failed save, that no other tab has saved since. Saving a swap checks that its two products differ.

## What's only tested

- **All that the screens draw and do.** Page tests compare Today, Gaps, Swaps, the panes and the preview
  with a slow model on generated catalogs, and with answers for the sample that were worked out
  separately.
- **Why a line is short, the three counts and the two downloads.** Generated batches are compared with a
  slow model that asks the pane for each count, and the ticket's cases are read back from the page. That
  a nearest miss is the pane's first rejection is tested too.
- **Adding a file gives the lines that pasting it below the first would,** on generated files, against a
  slow model.
- **Saving, undo and two tabs at once,** including a tab that has missed another's save, and one whose
  own save has failed. Generated runs of two tabs are compared with a model. Tests also cover asking before
  a reload, offering a catalog that couldn't be read, undo's messages, and its keys in forms and dialogs.
- **Outlasting a crash.** Page tests take the browser's texts back after each kind of change, and
  test/crash.py kills a real Chromium 5 s after a sending, with the sample and with 2,000 more products.
  That runs with `stet test --scripts`, and needs Python 3. A power cut hasn't been tried.
- **The rest of an import:** splitting the file into cells, deciding that two names are the same, saving
  what each cell says, and keeping a named product's other fields. Generated catalogs test those, and
  that a downloaded spreadsheet or backup reads back the same.
- **Reading typed sizes and prices,** and keeping one spelling of each brand and kind.

## The code

site/src/rules has the rules, with no vars or views: start with matching.stet and ranking.stet, and then
filling.stet for a batch. store.stet has the saved catalog and undo, crash_copy.stet the copy that
outlasts a crash, unread.stet any catalog that couldn't be read, wording.stet the explanations,
planning.stet what's shown of a batch, and views/ the screens.

It uses Stet's look, data_table, undo, dialog, toasts, tabs, combobox, menus, tooltips, shortcuts,
uploads and icons. These parts were left:

- **panes:** the look's `split` already puts a list beside an item, and becomes one column on a phone.
- **data_table for a pane's stand-ins:** their order is the answer, so they're a list that can't be
  sorted.
- **data_table's groups for orders:** they need one list that scrolls inside the page, which is awkward on
  a phone. So the lines are in pages, with each order's together.
- **data_table's grid for stock:** it edits a row's own fields, and the depots' columns are made as the
  page runs.
- **`storage.slot`'s area `:unsent`, for outlasting a crash:** a saved catalog would have to move there. If
  a crash undoes the move of a 3 MB one, the two don't fit together, and the newer is dropped unannounced.
- **`storage.records` for the catalog:** the later of two tabs' saves wins there, unchecked.
- **MultiSelect for a shopper's needs:** there are eight marks at most, so toggles show them all.
- **`dialog.confirm` for importing, restoring a backup, or replacing or adding to a batch:** it withdrew
  its question when that came from a file button, so those are an `AlertDialog`.
