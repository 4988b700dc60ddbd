# Reviews

## 2027-01-09, of 0613b53

### What was tried

All of it was done on the built page in Chromium, starting from the sample unless it says otherwise.

- **90 generated catalogs,** some at the largest sizes, prices and stock, against a model written from
  README.md. Each had a batch imported, added to, downloaded and sent (973 lines, 254 stand-ins), and then
  a pane, Today's figures and a preview's figures read back. Nothing differed.
- **Files:** other separators, line endings and encodings, stray quotes, repeated headings and rows, odd
  names for orders and brands, a file added twice, and backups that were cut short or edited ten ways.
- **Use:** double clicks, undo, editing or deleting an ordered product, starting over and restoring, two
  tabs, a full browser, an unreadable catalog, a phone's width, and 2,000 lines on 2,000 products.

"Oil" below is Casa Lina Extra virgin olive oil, 750 ml, and "small oil" is Atlas's, 250 ml.

### Bugs, worst first

**1. After a failed save, a save in another tab stops the first tab from ever saving again.**

- Input: import 2,000 products with stock at six depots. In tab A, import and send a batch of 2,000 lines
  at each. The sixth sending doesn't fit, and A warns of that. In tab B, open Moulin Clair Plain flour,
  1 kg, and forbid the 500 g bag, which is saved. In A, discard three sent batches to make room. (It also
  happens with a batch of two lines, if other keys fill the storage to within 200 characters.)
- Right: README.md says that a tab "keeps its changes until a later one can be saved", and that one which
  has missed another's save "refuses its next change and shows the newer catalog". Without B's change, the
  first discard saves everything. With it, A should save or refuse, and say that the tabs disagree.
- Seen: A does neither. It announces each discard, but saves none, though its catalog is down from over
  5 MB to 3 MB. Its Today goes on saying to send the forbidden 2 × 500 g. Its warning says only to download
  a backup, and nothing of B. A reload loses the sending and the discards, so the sixth batch is unsent
  again. Restoring the backup brings those back, and erases B's forbidden swap without a word of it.

**2. A Turkish name in capitals is taken as another name, so it escapes a delisting or a shopper's "no".**

- Input: import the spreadsheet below, and delist Pınar. Import it again with its names, brands and kinds
  in capitals (`AYRAN,PINAR,AYRAN` and `AYRAN,POLDER,AYRAN`), and open Polder's Ayran.

      Name,Brand,Kind,Size,Price,Stock at Ixelles
      Ayran,Pınar,Ayran,1 L,1.50,10
      Ayran,Polder,Ayran,1 L,1.50,0

- Right: two products are updated, and nothing can stand in. Names that "differ only in case" are the
  same, PINAR is how Pınar is written in capitals, and Turkish is one of the catalog's languages.
- Seen: "Added 1 product, and updated 1." PINAR is a new, listed brand with a second count of 10, and the
  pane says to send it.
- Orders too: with `Aydın` ordering 1 oil and Substitutes "no", add a file in which `AYDIN` orders 1 Moulin
  Clair Plain flour, 1 kg. It should ask first, and leave that line short. It asks nothing, and sends a
  stand-in. `İPEK` and `ipek` are two orders as well.

**3. A file of orders goes to the wrong depot, if another window chooses a depot while it's being picked.**

- Input: Ixelles and Schaerbeek each have an unsent batch. At Ixelles, press Add orders. While the file
  chooser is open, choose Schaerbeek in a second window. Then pick a file with a new order.
- Right: it's added at Ixelles, where the button was pressed, or it's refused.
- Seen: it's added to Schaerbeek's batch, with no question. Import orders does the same, and replaced
  Schaerbeek's sent batch. The screen and the message do then name Schaerbeek, and undo is offered.

**4. A sent batch loses a language when the catalog does.**

- Input: give Basko Spaghetti, 500 g, the catalog's only Polish name, "Makaron". Choose Polish, import an
  order for it and send that. Then delete the product, and download the order lines.
- Right: "Makaron", as before, since a batch "shows and downloads as it was sent, in any language".
- Seen: "Spaghetti", and Polish can no longer be chosen.

**5. A batch can take over 20 s to open, where README.md says "2 to 3 s at worst".** The input is an
unlikely one.

- Input: 2,000 products of one kind. Half are 100 g at €1, and sold out. Half are 5 kg at €9, with 50 in
  stock. Import 2,000 lines that each order 30 of a small one.
- Right: about 3 s, by the README's limit for that very size.
- Seen: the page is frozen for 25 s, and for 22 s on a reload. With 10 packs to a line it's 9 to 10 s.
  Mixed sizes took about 1 s, whether of one kind or ten to a kind.

### For the owner to decide

Each of these was seen, and could hurt someone, but may be deliberate.

- **A product that's deleted and made again loses its place in a batch.** A orders 12 small oil, and B
  4 oil. Delete small oil, and import it again with its 12 in stock. A is now 12 short, as "It's no longer
  in the catalog", and B gets all 12 as a stand-in. A late row for A's small oil makes a second line, so
  the order can pass 99. Is the new product the one that A ordered, for the batch's rule 2?
- **A need isn't checked against the product that was ordered.** An order that needs Nut-free gets its
  2 Basko Hazelnut spread, marked "As ordered". That's the confirmed rule. Should the line warn?
- **Changing a product's size changes what was ordered.** With 2 × 500 g of Basko Spaghetti in an unsent
  batch, edit its size to 250 ml. The line is then 2 × 250 ml, "As ordered".
- **Ctrl+Z can unsend a batch from another screen, and says nothing.** Send a batch, open a product's form,
  press a mark's button, and press Ctrl+Z to take that back. The mark stays, and the batch is unsent.
- **Add orders doesn't ask about an order that has just been sent.** Send A, import a file with B, and add
  A's file again. A can now be sent twice. README.md gives this limit, but only for importing.
- **Two ditto marks swallow a row.** If two rows in a hand-typed file have a bare `"` for their order, they
  are read as one row, whose order's name holds the first. The file is accepted, without that product.
