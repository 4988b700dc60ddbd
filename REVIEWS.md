# Reviews

Bugs 1, 2 and 6 have since been fixed. So have three of the cases for the owner: an older spreadsheet,
Ctrl+Z unsending a batch, and Undo on a phone. The rest stand, and README.md gives each under Limits.

## 2027-01-09, of 0613b53

### What was tried

All of it was done on the built page in Chromium, starting from the sample unless it says otherwise.

- **90 generated catalogs,** some at the largest sizes, prices and stock, against a model written from
  README.md. Each had a batch imported, added to, downloaded and sent (973 lines, 254 stand-ins), and then
  a pane, Today's figures and a preview's figures read back. Nothing differed.
- **Files:** other separators, line endings and encodings, stray quotes, repeated headings and rows, odd
  names for orders and brands, a file added twice, and backups that were cut short or edited ten ways.
- **Use:** double clicks, undo, editing or deleting an ordered product, starting over and restoring, two
  tabs, a full browser, an unreadable catalog, a phone's width, and 2,000 lines on 2,000 products.

"Oil" below is Casa Lina Extra virgin olive oil, 750 ml, and "small oil" is Atlas's, 250 ml.

### Bugs, worst first

**1. After a failed save, a save in another tab stops the first tab from ever saving again.**

- Input: import 2,000 products with stock at six depots. In tab A, import and send a batch of 2,000 lines
  at each. The sixth sending doesn't fit, and A warns of that. In tab B, open Moulin Clair Plain flour,
  1 kg, and forbid the 500 g bag, which is saved. In A, discard three sent batches to make room. (It also
  happens with a batch of two lines, if other keys fill the storage to within 200 characters.)
- Right: README.md says that a tab "keeps its changes until a later one can be saved", and that one which
  has missed another's save "refuses its next change and shows the newer catalog". Without B's change, the
  first discard saves everything. With it, A should save or refuse, and say that the tabs disagree.
- Seen: A does neither. It announces each discard, but saves none, though its catalog is down from over
  5 MB to 3 MB. Its Today goes on saying to send the forbidden 2 × 500 g. Its warning says only to download
  a backup, and nothing of B. A reload loses the sending and the discards, so the sixth batch is unsent
  again. Restoring the backup brings those back, and erases B's forbidden swap without a word of it.

**2. A Turkish name in capitals is taken as another name, so it escapes a delisting or a shopper's "no".**

- Input: import the spreadsheet below, and delist Pınar. Import it again with its names, brands and kinds
  in capitals (`AYRAN,PINAR,AYRAN` and `AYRAN,POLDER,AYRAN`), and open Polder's Ayran.

      Name,Brand,Kind,Size,Price,Stock at Ixelles
      Ayran,Pınar,Ayran,1 L,1.50,10
      Ayran,Polder,Ayran,1 L,1.50,0

- Right: two products are updated, and nothing can stand in. Names that "differ only in case" are the
  same, PINAR is how Pınar is written in capitals, and Turkish is one of the catalog's languages.
- Seen: "Added 1 product, and updated 1." PINAR is a new, listed brand with a second count of 10, and the
  pane says to send it.
- Orders too: with `Aydın` ordering 1 oil and Substitutes "no", add a file in which `AYDIN` orders 1 Moulin
  Clair Plain flour, 1 kg. It should ask first, and leave that line short. It asks nothing, and sends a
  stand-in. `İPEK` and `ipek` are two orders as well.

**3. A file of orders goes to the wrong depot, if another window chooses a depot while it's being picked.**

- Input: Ixelles and Schaerbeek each have an unsent batch. At Ixelles, press Add orders. While the file
  chooser is open, choose Schaerbeek in a second window. Then pick a file with a new order.
- Right: it's added at Ixelles, where the button was pressed, or it's refused.
- Seen: it's added to Schaerbeek's batch, with no question. Import orders does the same, and replaced
  Schaerbeek's sent batch. The screen and the message do then name Schaerbeek, and undo is offered.

**4. A sent batch loses a language when the catalog does.**

- Input: give Basko Spaghetti, 500 g, the catalog's only Polish name, "Makaron". Choose Polish, import an
  order for it and send that. Then delete the product, and download the order lines.
- Right: "Makaron", as before, since a batch "shows and downloads as it was sent, in any language".
- Seen: "Spaghetti", and Polish can no longer be chosen.

**5. A batch can take over 20 s to open, where README.md says "2 to 3 s at worst".** The input is an
unlikely one.

- Input: 2,000 products of one kind. Half are 100 g at €1, and sold out. Half are 5 kg at €9, with 50 in
  stock. Import 2,000 lines that each order 30 of a small one.
- Right: about 3 s, by the README's limit for that very size.
- Seen: the page is frozen for 25 s, and for 22 s on a reload. With 10 packs to a line it's 9 to 10 s.
  Mixed sizes took about 1 s, whether of one kind or ten to a kind.

### For the owner to decide

Each of these was seen, and could hurt someone, but may be deliberate.

- **A product that's deleted and made again loses its place in a batch.** A orders 12 small oil, and B
  4 oil. Delete small oil, and import it again with its 12 in stock. A is now 12 short, as "It's no longer
  in the catalog", and B gets all 12 as a stand-in. A late row for A's small oil makes a second line, so
  the order can pass 99. Is the new product the one that A ordered, for the batch's rule 2?
- **A need isn't checked against the product that was ordered.** An order that needs Nut-free gets its
  2 Basko Hazelnut spread, marked "As ordered". That's the confirmed rule. Should the line warn?
- **Changing a product's size changes what was ordered.** With 2 × 500 g of Basko Spaghetti in an unsent
  batch, edit its size to 250 ml. The line is then 2 × 250 ml, "As ordered".
- **Ctrl+Z can unsend a batch from another screen, and says nothing.** Send a batch, open a product's form,
  press a mark's button, and press Ctrl+Z to take that back. The mark stays, and the batch is unsent.
- **Add orders doesn't ask about an order that has just been sent.** Send A, import a file with B, and add
  A's file again. A can now be sent twice. README.md gives this limit, but only for importing.
- **Two ditto marks swallow a row.** If two rows in a hand-typed file have a bare `"` for their order, they
  are read as one row, whose order's name holds the first. The file is accepted, without that product.

## 2027-01-09, a second review, of ae7d825

### What was tried

The code is the same as above, so this looked elsewhere, and didn't check the matching or filling again. All
of it was done on the built page in Chromium, starting from the sample unless it says otherwise.

- **Keeping the catalog:** killing and restarting the browser, large unreadable catalogs, blocked storage,
  a frozen tab, coming Back from another page, and an out-of-date spreadsheet.
- **The catalog's screens:** double clicks and taps on rulings and swaps, Back with a dialog open, the
  product form, stock fields, Settings, searching and sorting, Arabic names, and the warnings on a phone.
- **Text and size:** brands with `%`, `#`, `+` or `=` in addresses and downloads, control characters, and
  2,000 products with 6,000 swaps, 800 brands or 12 depots. None of those went wrong.

### Bugs, worst first

**6. A browser crash loses minutes of saved work, and can unsend a batch.**

- Input: in a newly started browser, import 2,000 products with marks, two local names and stock (0.9 MB
  once saved). Import a batch in which A orders 2 oil, and 20 s later mark it as sent. Reload, which shows
  it as sent. Wait 8 minutes, kill the browser's processes, and start it again.
- Right: the batch is sent, and there are 6 small oil. README.md says that the catalog is saved, and that a
  sent batch "can't be sent again". Its only limit on losing a save is for two tabs.
- Seen: the batch is "Not sent yet", and small oil is back at 12. Nothing says that anything was lost.
- The sending was lost after 4 and 8 minutes, and kept after 13. With the sample alone, it was lost after
  15 s and kept after 90 s. Quitting the browser properly kept it.

**7. Once a large catalog can't be read, the page can never save again, even from a good backup.**

- Input: with those 2,000 products, send a batch of 2,000 lines at each of the three depots (3.2 MB in all),
  and download a backup. Damage the saved catalog, here by cutting off its last character, and reload. Do
  as the warning says: download the unreadable text in Settings, and restore the backup.
- Right: the backup is saved, since it fitted before. README.md says that a full browser keeps changes
  "until a later one can be saved", so there has to be some way to get there.
- Seen: "Replaced the catalog with the backup", but it isn't saved. Nor is an empty catalog, or one ruling
  on the sample. Each reload is back at the sample, and the page has no way to remove the unreadable text.
  It happened at 2.8 MB too. At 2.5 MB the backup was saved.

**8. With Arabic names, a product's size is split in two, and can read as another size.**

- Input: give Basko Oat drink, 1 L, the Arabic name `مشروب الشوفان`. Choose Arabic, and open Gaps.
- Right: the nearest miss for Barista oat drink reads as the brand, the name, and then "1 L".
- Seen, from left to right: "Basko 1 ,", the name, and then "L". The same goes for a short line's nearest
  miss, and for the question before deleting. Casa Lina's Tipo 00 flour, as `طحين 00`, is "Casa Lina 1 ,00",
  the word, and then "kg". Product lists and tables' own product cells are right.

**9. On a phone, the warning that a save failed covers controls, and can't be moved or hidden.**

- Input: at 390 px wide, fill the browser's storage and make a change. Open Products, and then Brands.
- Right: the page can still be used, since it "keeps its changes until a later one can be saved".
- Seen: the search box, New and the first brand are under the warning, however the page is scrolled.

**10. A stock heading with an invisible character in or before "Stock at" is refused.**

- Input: a spreadsheet with the heading `Stock at Ixelles`, after a left-to-right mark (U+200E).
- Right: it's accepted, as `Price` is after that mark. Headings ignore "characters that can't be seen".
- Seen: "“Stock at Ixelles” isn't a column that the catalog knows", which gives nothing to correct.

### For the owner to decide

Each of these was seen, and could hurt someone, but may be deliberate.

- **An older spreadsheet puts back a withdrawn mark, and stock that was sent.** Download it. Send a batch
  that takes all 12 small oil, and mark Moulin Clair Plain flour, 500 g, as not nut-free. Correct one other
  price in the file, and import it. The page asks nothing, and says only "updated 42". Today then sends that
  flour for a nut-free one, and the oil that has gone. Should an import say which marks and counts it changes?
- **Correcting a name in the spreadsheet gets round a forbidden swap.** Change Basko's "Olive oil" to "Olive
  oil blend". That adds a product, with a second count of the same bottles, and Today sends it for oil.
- **Adding orders doesn't say that it took an earlier line's stand-in.** A orders 4 oil, and the downloaded
  lines give A 12 small oil. Add B, who orders those 12. The page says that 1 line is new, and A now gets
  nothing. That's the batch's rule 2, but whoever is packing from the download isn't told.
- **On a phone, Undo can't be taken back.** There's no Redo there. One tap on Undo, which is beside
  Settings, removed a late order while Today was showing, and said nothing.
- **A delisting's preview leaves out unsent batches.** With an order for 4 small oil waiting, Atlas's
  preview doesn't mention it. After delisting, that line no longer gets what it ordered.
- **The downloaded lines don't have an order's needs,** though the screen does. Neither download names its
  depot, inside or in the file's name.
- **A non-breaking hyphen makes another brand.** Delist Coca-Cola, and import it again with U+2011, which
  looks the same. It's a new, listed brand, and is suggested. README.md makes only three dashes alike.
- **"The slowest screen takes about 1 s" needs small kinds, and stock.** For 2,000 products of one kind with
  no stock, Today and Gaps take about 4 s, and a preview 5 to 7 s. With ten to a kind, Today takes 2 s at a
  depot with no stock.
